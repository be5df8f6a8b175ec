// The grills: iron troughs on legs, heaped with charcoal. `at` is measured from the top of the bed.
import shading { Quad, Rgb, Rgba, Vec2, abs, floor, gray, noise, saturate, sin, smoothstep, vec2 }
import ../ember { glowing_heat }
import ../fire { Fire, charcoal_per_grill, grill_count }
import ../grill { Grill, State, place_count, resting_heat }
import ../row { bed_width, place_width }
import ./light { Light, glow }
import ./outline { box_distance, hash, limb_distance }

const rim_y: F32 = 0.07
const half_width: F32 = bed_width / 2

// `used` is the share of its charcoal that has gone.
pub data Trough { center: Vec2, heats: [F32; place_count], state: State, used: F32 }

pub fn troughs(fire: Fire) -> List<Trough> {
  List.filled_by(grill_count, id => {
    shown = fire.grills[id]
    var heats: [F32; place_count] = [0; place_count]
    for place in 0..place_count { heats[place] = F32(shown.heats[place]) }
    used = saturate(1 - F32(shown.charcoal) / F32(charcoal_per_grill))
    Trough { center: row.bed_center(id), heats, state: shown.state, used }
  })
}

// How much light a grill casts on what's around it.
pub fn brightness(shown: Grill) -> F32 {
  F32(shown.heats.sum()) / F32(place_count * resting_heat)
    * if shown.state == :cold { 0.3 } else { 1 }
}

pub fn Trough.quad(self) -> Quad { Quad.rectangle(@center + vec2(0, 0.2), vec2(1.7, 1.7), 0) }

// The result is premultiplied, so that flames can add light without covering anything.
pub fn Trough.color_at(self, light: Light, place: Vec2) -> Rgba {
  at = place - @center
  heap_top =
    @used * 0.09 - 0.05 + (at.x / half_width).powi(6) * 0.11 + noise(vec2(place.x * 13, 0)) * 0.05
  heap = light.coverage(max(max(heap_top - at.y, at.y - 0.3), abs(at.x) - half_width + 0.04))
  iron = light.coverage(iron_distance(at))

  // The trough's front faces away from its own fire, so only the rim is well lit.
  rim = smoothstep(rim_y + 0.035, rim_y + 0.015, at.y)
  metal = light.shade(gray(0.025 + noise(place * vec2(9, 16)) * 0.025 + rim * 0.14), place)
  behind = @coals(light, place) * heap + @flames(light, place)
  behind.mix(metal, iron).with_alpha(max(heap, iron))
}

// The trough has a vent in front of each place, through which its heat can be seen.
fn iron_distance(at: Vec2) -> F32 {
  side = vec2(abs(at.x), at.y)
  body =
    box_distance(side - vec2(0, rim_y + 0.14), vec2(half_width + 0.02 - at.y * 0.2, 0.12)) - 0.02
  vent_x = place_width * (min(floor(side.x / place_width), 1) + 0.5) * 0.95
  vent = box_distance(side - vec2(vent_x, rim_y + 0.14), vec2(0.08, 0.012)) - 0.03
  leg = limb_distance(side, vec2(0.5, 0.34), vec2(0.62, 0.98), 0.02, 0.016)
  brace = limb_distance(side, vec2(0, 0.74), vec2(0.57, 0.74), 0.011, 0.011)
  handle = abs((side - vec2(half_width + 0.03, 0.16)).length() - 0.055) - 0.009
  min(min(max(body, -vent), handle), min(leg, brace))
}

// The heat is blended between neighboring places.
fn Trough.heat_at(self, x: F32) -> F32 {
  along = (x - @center.x + half_width) / place_width - 0.5
  nearest = along.clamp(0, F32(place_count - 1))
  var heat: F32 = 0
  for place in 0..place_count {
    heat += @heats[place] * smoothstep(1, 0, abs(nearest - F32(place)))
  }

  heat
}

// Each lump has a dark crust, which turns to pale ash, and the heat shows in the cracks between
// them.
fn Trough.coals(self, light: Light, place: Vec2) -> Rgb {
  (crack, lump) = coal_pattern(place * vec2(13, 17))
  breath = sin(light.time * (1 + lump * 2) + lump * 40) * 0.08
  heat = @heat_at(place.x) * (0.42 + crack * 0.7 + lump * 0.3 + breath)
  crust = gray(0.04 + (1 - crack) * lump * 0.3 + @used.powi(2) * 0.6) * light.ambient()
  crust + glow(heat * if @state == :cold { 0.8 } else { 1 })
}

// How near this is to a crack, from 0 to 1, and a random number for the lump that it's on.
fn coal_pattern(at: Vec2) -> (F32, F32) {
  var nearest: F32 = 9, second: F32 = 9, lump: F32 = 0
  for neighbor in 0..9 {
    cell = at.map(floor) + vec2(F32(neighbor % 3 - 1), F32(neighbor / 3 - 1))
    distance = (cell + vec2(hash(cell), hash(cell + 17)) - at).length()
    second = min(second, max(distance, nearest))
    if distance < nearest { (nearest, lump) = (distance, hash(cell + 5)) }
  }

  (smoothstep(0.38, 0, second - nearest), lump)
}

// Charcoal burns with hardly any flame, until it's fanned. Once it has burned out, the flames die
// down with its heat.
fn Trough.flames(self, light: Light, place: Vec2) -> Rgb {
  at = place - @center
  if @state == :cold or at.y > rim_y + 0.02 { return gray(0) }

  heat = @heat_at(place.x)
  life = if @state == :burning { 1 } else { smoothstep(F32(glowing_heat), F32(resting_heat), heat) }
  height = 0.1 + saturate((heat - 520) / 800) * 0.6
  rising = vec2(place.x * 9 + at.y * 3, at.y * 4 + light.time * 4.5)
  lick = noise(rising) * 0.65 + noise(rising * 2.3) * 0.35
  body =
    lick * smoothstep(half_width, half_width - 0.2, abs(at.x)) - 0.33 + (at.y - 0.04) / height * 0.6
  glow(650 + body * 1300) * (smoothstep(0, 0.25, body) * smoothstep(0.06, -0.06, at.y) * 0.6 * life)
}
