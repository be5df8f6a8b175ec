// The puffs of smoke, which spread as they age and are lit from below by the grills.
import shading { Quad, Rgba, Vec2, noise, rgb, smoothstep, vec2 }
import ../smoke { Puff, puff_seconds }
import ./light { Light }

pub fn quad(puff: Puff) -> Quad {
  width = 0.4 + puff.age * 0.36
  Quad.rectangle(puff.at, vec2(width, width), puff.seed * 40 + puff.age * (puff.seed - 0.5))
}

pub fn color_at(puff: Puff, light: Light, at: Vec2, uv: Vec2) -> Rgba? {
  nearness = smoothstep(0.5, 0.05, (uv - 0.5).length())
  if nearness == 0 { return none }

  within = uv * 3 + puff.seed * 50
  wisps = noise(within + noise(within * 2.2 + puff.age * 0.5) * 0.9)

  // Dark smoke is a warning, so it shows at once and soon clears.
  if puff.is_dark {
    density = nearness * wisps * smoothstep(2, 0.4, puff.age) * puff.thickness * 1.8
    return rgb(0.04, 0.034, 0.032).with_alpha(min(density, 1))
  }

  life = smoothstep(0, 0.35, puff.age) * (1 - puff.age / puff_seconds).powi(2)
  color = light.ambient() * rgb(1, 1.15, 1)
    + rgb(0.04, 0.03, 0.03)
    + light.firelight(at * vec2(1, 0.75)) * 0.35
  color.with_alpha(min(nearness * wisps * wisps * life * puff.thickness * 0.6, 1))
}
