// The air over the market: a sea breeze, its eddies, and the gusts that the fan sends out.
import shading { Vec2, cos, sin, smoothstep, vec2 }
import ./clock { tick_seconds }
import ./ember { Air, max_air }

// A gust is a ball of moving air, which spreads and slows as it goes.
pub data Gust { at: Vec2, velocity: Vec2, radius: F32 = 0.7 }

// `stir` is how hard the gusts blow, in meters a second, even where they cancel one another out.
pub data Draft { velocity: Vec2, stir: F32 }

pub fn Draft.air_over_coals(self) -> Air { (@stir * 6.5).to_int_clamped(0, max_air) }

pub type Wind { gusts: List<Gust> = [], time: F32 }

// Winds that begin at different times have different eddies.
pub fn Wind.new(time: F32) -> Wind { Wind { time } }

pub fn Wind.blow(edit self, gust: Gust) { @gusts.push(gust) }

pub fn Wind.tick(edit self) {
  @time += tick_seconds
  for edit gust in @gusts {
    gust.at += gust.velocity * (0.7 * tick_seconds)
    gust.velocity *= 1 - 1.5 * tick_seconds
    gust.radius += 0.5 * tick_seconds
  }

  @gusts.retain(gust => gust.velocity.length() > 0.3)
}

// Gusts that overlap are averaged, so the air never moves faster than the fan did.
pub fn Wind.at(self, place: Vec2) -> Draft {
  var velocity = Vec2.zero(), stir: F32 = 0, total_weight: F32 = 0
  for gust in @gusts {
    nearness = 1 - (place - gust.at).length_squared() / (gust.radius * gust.radius)
    if nearness <= 0 { continue }
    velocity += gust.velocity * nearness
    stir += gust.velocity.length() * nearness
    total_weight += nearness
  }

  share = 1 / max(total_weight, 1)
  Draft { velocity: @breeze(place) + velocity * share, stir: stir * share }
}

// The breeze blows along the row, in slow swells, and is stronger higher up.
fn Wind.breeze(self, place: Vec2) -> Vec2 {
  along = (0.6 + sin(@time * 0.31) * 0.12) * smoothstep(0.5, -2, place.y)
  vec2(along, 0) + eddies(place * 1.3, @time * 0.7) * 0.4 + eddies(place * 3.7, @time * -1.9) * 0.45
}

// A checkerboard of whirls, which drifts and bends as `phase` goes on.
fn eddies(at: Vec2, phase: F32) -> Vec2 {
  (x, y) = (at.x - phase, at.y + phase * 0.6 + sin(at.x * 0.6))
  vec2(sin(x) * cos(y), -cos(x) * sin(y))
}
