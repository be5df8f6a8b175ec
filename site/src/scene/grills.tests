import shading { Camera2d }
import ../ember { Air }
import ../kitchen { burn_to_ash, hold_air }
import ../smoke { Smoke }
import ../wind { Wind }
import ../world { World, hold_fan }

const dusk = Light {
  time: 0,
  view: Camera2d { top_left: vec2(-5, -5), size: vec2(10, 6.4) },
  pixel: 0.01,
  night: 0,
  open_for: 0,
  fires: [0; grill_count],
  lamps: [0; grill_count],
}

test "a grill that has burned out has sunk to a bed of pale ash" {
  var fire = Fire()
  burn_to_ash(edit fire, 0)
  (spent, fresh) = (troughs(fire)[0], troughs(fire)[1])

  (top, vent) = (vec2(0, 0.015), vec2(0.17, 0.21))
  expect spent.color_at(dusk, spent.center + top).a == 0
  expect fresh.color_at(dusk, fresh.center + top).a == 1
  expect spent.color_at(dusk, spent.center + vent).b
    > fresh.color_at(dusk, fresh.center + vent).b * 1.5
}

// The red in a grid of points over the bed, its vents and its flames.
fn Trough.redness(self) -> F32 {
  points = List.filled_by(63, k => vec2(F32(k % 7 - 3) * 0.17, 0.21 - F32(k / 7) * 0.075))
  points.sum(at => @color_at(dusk, @center + at).r)
}

// How much redder the first grill is drawn than it would be with no heat in it.
fn first_glow(fire: Fire) -> F32 {
  trough = troughs(fire)[0]
  trough.redness() - Trough { ..trough, heats: [0; place_count] }.redness()
}

// One tick of a wave over the first grill, once a second and this many meters each way.
fn wave(edit world: World, reach: F32) {
  hold_fan(edit world, vec2(sin(world.time() * 6.2832) * reach, -1.1))
  world.tick()
}

test "a grill that's waved until it burns out still glows, and is plain ash five seconds later" {
  set_time_limit(3m)
  var world = World(1)
  while world.fire.grills[0].state == :burning { wave(edit world, 0.4) }
  expect 350 < world.time() < 450

  for _ in 0..30 { wave(edit world, 0.4) }
  expect first_glow(world.fire) > 5 and brightness(world.fire.grills[0]) > 0.2

  for _ in 30..300 { wave(edit world, 0.4) }
  for _ in 0..300 {
    expect first_glow(world.fire) == 0 and brightness(world.fire.grills[0]) == 0
    wave(edit world, 0.8)
    expect world.smoke.puffs.all(puff => puff.age > 0.02 or puff.at.x > 1)
  }

  // Its lamp and its people go by this.
  expect (world.lit_for(0) else 0) > 2
}

// The first grill keeps enough charcoal for its heat to settle in this air, and is then brought to
// the last tick of its burning.
fn about_to_burn_out(airs: [Air; place_count]) -> Fire {
  var fire = Fire()
  hold_air(edit fire, 0, airs)
  _ = fire.lift(0, 0, fire.grills[0].charcoal - 1)
  fire
}

test "however it's fanned, a grill that burns out dims by small steps, to nothing" (
  before: [Air; place_count],
  after: [Air; place_count],
) {
  set_time_limit(3m)
  var fire = about_to_burn_out(before)
  (full_light, full_red) = (brightness(fire.grills[0]), troughs(fire)[0].redness())
  var light = full_light, red = full_red
  for ticks in 0..=300 {
    fire.tick_grill(0, if ticks == 0 { before } else { after })
    was_light = replace(edit light, brightness(fire.grills[0]))
    was_red = replace(edit red, troughs(fire)[0].redness())
    expect 0 <= was_light - light < full_light / 20 and (was_red - red).abs() < full_red / 20
    if ticks == 30 {
      expect light > full_light / 2 and first_glow(fire) > full_red / 10
    }
  }

  var smoke = Smoke()
  for _ in 0..60 { smoke.tick(fire, Wind(0)) }
  expect light == 0 and first_glow(fire) == 0 and smoke.puffs.is_empty()
}
