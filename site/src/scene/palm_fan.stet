// The fan, which is woven from strips of palm leaf, with a few of them dyed.
import shading {
  Quad, Rgb, Rgba, Vec2, abs, direction, floor, fract, modulo, rgb, smoothstep, vec2,
}
import ../fan { Fan }
import ./light { Light }
import ./outline { limb_distance }

const blade_radius: F32 = 0.25
const wrist = vec2(0, 0.42)

const straw = rgb(0.78, 0.55, 0.24)
const magenta = rgb(0.55, 0.04, 0.16)
const green = rgb(0.04, 0.3, 0.2)

pub fn quad(held: Fan, light: Light) -> Quad { Quad.square(held.at, 0.75 * light.far_scale()) }

pub fn color_at(held: Fan, light: Light, place: Vec2) -> Rgba {
  // The fan swings about the wrist, and grows when the camera draws back, so that it isn't lost.
  at = ((place - held.at) / light.far_scale() - wrist * 0.6).rotate(direction(-held.lean()))
    + wrist * 0.6

  // The blade is round at the bottom, and comes to a blunt point at the top.
  outside = vec2(at.x * (1.08 - at.y * 0.9), at.y * 0.92).length() - blade_radius
  handle = light.coverage(limb_distance(at, vec2(0, 0.08), wrist + vec2(0, 0.08), 0.01, 0.022))
  blade = weave(at).mix(magenta * 0.7, smoothstep(-0.028, -0.02, outside))
  binding = straw * (0.35 + 0.3 * fract(at.y * 36))

  // It has a little light of its own, so that it can be seen in the dark.
  lighting = rgb(0.34, 0.3, 0.32) + light.firelight(place) * 0.6
  (blade.mix(binding, handle) * lighting).with_alpha(max(light.coverage(outside), handle))
}

// The strips cross on the diagonal, over one and under the next.
fn weave(at: Vec2) -> Rgb {
  strips = vec2(abs(at.x) + at.y, abs(at.x) - at.y) * 22
  is_over = modulo(floor(strips.x) + floor(strips.y), 2) < 1
  across = fract(if is_over { strips.x } else { strips.y })
  band = max(abs(floor(strips.x) + 0.5), abs(floor(strips.y) + 0.5))
  dye = if band < 1 {
    magenta
  } else if 2 < band < 3 {
    green
  } else if 4 < band < 5 {
    magenta
  } else {
    straw
  }

  dye * (0.6 + 1.6 * across * (1 - across))
}
