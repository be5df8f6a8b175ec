// The stone quay that the market stands on, and the water in front of it.
import graphics { Texture }
import shading { Rgb, Vec2, exp, floor, fract, noise, rgb, smoothstep, vec2 }
import ../row { waterline_y }
import ./light { Light }
import ./outline { hash }

// From the top down, there's a low wall at the back, the paving, and the face of the quay.
pub const wall_top_y: F32 = -0.62
const paving_back_y: F32 = -0.24
const paving_front_y: F32 = 0.2

pub fn stone(light: Light, at: Vec2) -> Rgb {
  if at.y < paving_back_y {
    coping = smoothstep(wall_top_y + 0.07, wall_top_y + 0.055, at.y)
    blocks = masonry(vec2(at.x * 1.7, (at.y - paving_back_y) * 6.2))
    return light.shade(blocks.mix(rgb(0.5, 0.45, 0.42), coping) * 0.26, at)
  }

  if at.y < paving_front_y {
    // The joints lean toward the middle of the window, which makes the paving lie flat.
    across = light.center() + (at.x - light.center()) / (1 + at.y * 0.3)
    slabs = masonry(vec2(across * 1.5, (at.y - paving_front_y) * 11.4))
    return light.shade(slabs * (0.85 + at.y * 1.3), at - vec2(0, 0.1))
  }

  weed = smoothstep(waterline_y - 0.2, waterline_y, at.y + noise(at * 9) * 0.08)
  blocks = masonry(vec2(at.x * 1.3, (at.y - paving_front_y) * 6.6))
  light.shade(blocks.mix(rgb(0.04, 0.07, 0.05), weed) * 0.4, at)
}

// Courses of pitted coral stone, in which each block is 1 by 1.
fn masonry(at: Vec2) -> Rgb {
  staggered = vec2(at.x + floor(at.y) * 0.37, at.y)
  from_middle = (staggered.map(fract) - 0.5).abs()
  face = smoothstep(0.5, 0.475, from_middle.x) * smoothstep(0.5, 0.38, from_middle.y)
  tone = 0.6 + hash(staggered.map(floor)) * 0.35 + noise(at * vec2(14, 4)) * 0.25
  rgb(0.55, 0.48, 0.42) * (tone * (0.5 + face * 0.5))
}

// The water mirrors the scene above it. The reflection is squashed, so that high sparks show in it.
pub fn water(light: Light, scene: Texture, at: Vec2) -> Rgb {
  depth = at.y - waterline_y
  on_water = vec2(at.x - light.center() * 0.1, 9) * 4 / (depth + 2.2)
  swell = noise(on_water * vec2(0.8, 3.6) + vec2(0.3, 0.7) * light.time) - 0.5
  ripple = noise(on_water * vec2(2.6, 11) - vec2(0.5, 1.1) * light.time) - 0.5
  wobble = vec2(swell * 0.16 + ripple * 0.12, swell * 0.9 + ripple * 0.5) * min(depth * 1.4, 1)
  mirrored = vec2(at.x, waterline_y - depth * 2.3 / light.far_scale()) + wobble

  var sum = rgb(0, 0, 0)
  for tap in -2..=2 {
    smeared = mirrored + vec2(0, F32(tap) * 0.03 * min(depth * 2, 1))
    sum += scene.sample((smeared - light.view.top_left) / light.view.size).rgb()
  }

  sum * rgb(0.085, 0.095, 0.11) * (exp(-depth * 0.3 / light.far_scale()) * (1 + ripple * 0.7))
    + light.ambient() * 0.02
}
