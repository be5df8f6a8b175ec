// Smoke, which shows where the air is going. It's only for show, and holds none of the charcoal.
import shading { Vec2, random, vec2 }
import ./clock { tick_seconds }
import ./customer { Order }
import ./fire { Fire }
import ./grill { place_count }
import ./row
import ./wind { Wind }

pub const puff_seconds: F32 = 4.5
const ticks_per_puff = 7
const ticks_per_dark_puff = 4

// `thickness` is about 1 for a grill that's burning well, and `seed` gives each puff its own shape.
// A dark one comes from food that's too hot.
pub data Puff {
  at: Vec2,
  velocity: Vec2 = vec2(0, -0.4),
  age: F32 = 0,
  thickness: F32,
  seed: F32,
  is_dark: Bool = false,
}

pub type Smoke { pub readonly puffs: List<Puff> = [], ticks: Int = 0 }

pub fn Smoke.new() -> Smoke { Smoke {} }

pub fn Smoke.tick(edit self, fire: Fire, wind: Wind) {
  @ticks += 1
  if @ticks % ticks_per_puff == 0 { @rise_from(fire) }

  for edit puff in @puffs {
    drift = wind.at(puff.at).velocity * 0.7 + vec2(0, -0.75 / (1 + puff.age * 0.3))
    puff.velocity = puff.velocity.mix(drift, 3 * tick_seconds)
    puff.at += puff.velocity * tick_seconds
    puff.age += tick_seconds
  }

  @puffs.retain(puff => puff.age < puff_seconds)
}

// The places take turns. One that's warm but hasn't caught smokes more than one that's burning.
fn Smoke.rise_from(edit self, fire: Fire) {
  place = (@ticks / ticks_per_puff).floor_mod(place_count)
  for id, grill in fire.grills {
    thickness = F32(grill.heats[place]) / if grill.state == :burning { 700 } else { 350 }
    if thickness < 0.1 { continue }
    @puffs.push(Puff { at: row.place_center(id, place), thickness, seed: random(@ticks + id) })
  }
}

// Dark smoke rises from each portion that's too hot. Call it on each tick, after supper's own.
pub fn Smoke.rise_from_food(edit self, orders: [Order], fire: Fire) {
  if @ticks % ticks_per_dark_puff != 0 { return }
  for order in orders {
    for place, cooked in order.portions {
      heat = fire.grills[order.grill].heats[place]
      if cooked.is_too_hot(heat) { @scorch(row.place_center(order.grill, place)) }
    }
  }
}

fn Smoke.scorch(edit self, at: Vec2) {
  seed = random(@ticks + @puffs.size)
  @puffs.push(Puff {
    at: at - vec2(0, 0.3),
    velocity: vec2(0, -1.5),
    thickness: 1,
    seed,
    is_dark: true,
  })
}
