// What film does to the light that falls on it.
import graphics { Frame, Texture }
import shading { Rgb, Vec2, black, direction, exp, smoothstep, transparent, vec2 }

const blur_samples = 20

// Turning by this much each time spreads samples evenly around a point.
const golden_angle: F32 = 2.39996

// Bright things bleed into their surroundings. This gives a tight halo and a wide one.
pub fn halos(edit frame: Frame, scene: Texture) -> (Texture, Texture) {
  highlights = blur(edit frame, scene, 3, 0.004, only_highlights: true)
  tight = blur(edit frame, highlights, 4, 0.016)
  (tight, blur(edit frame, blur(edit frame, tight, 10, 0.05), 12, 0.09))
}

// The result is `shrink` times smaller than the frame, and `radius` is a share of its height.
fn blur(
  edit frame: Frame,
  source: Texture,
  shrink: Int,
  radius: F32,
  only_highlights: Bool = false,
) -> Texture {
  reach = vec2(F32(frame.height) / F32(frame.width), 1) * radius
  (width, height) = (frame.width.ceil_div(shrink), frame.height.ceil_div(shrink))
  frame.render_to_texture(width, height, transparent, (edit pass) => pass.fill(pixel => {
    var sum = black
    for k in 0..blur_samples {
      offset = direction(F32(k) * golden_angle) * reach * ((F32(k) + 0.5) / F32(blur_samples))
      color = source.sample(pixel.uv + offset).rgb()
      sum += color * if only_highlights { smoothstep(0.6, 2.2, color.r) } else { 1 }
    }

    sum / F32(blur_samples)
  }))
}

// Shadows deepen, bright colors fade gently toward white, and the corners are darker.
pub fn develop(color: Rgb, uv: Vec2) -> Rgb {
  exposure = 1.55 - (uv - 0.5).length_squared() * 0.9
  color.map(amount => max(1 - exp(-amount * exposure), 0).pow(1.25))
}
