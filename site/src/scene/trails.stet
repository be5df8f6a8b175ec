// The strokes of the long exposure. Their ends are square, so that they join without bright beads.
import shading { Quad, Rgba, Vec2, exp, rgb, saturate, sin, smoothstep }
import ../exposure { Stroke, fading_seconds, stroke_seconds }
import ./light { Light, glow }

const gilding = rgb(1, 1.55, 1)

// A line is never drawn thinner than a pixel or so. It's made fainter instead.
fn radius(stroke: Stroke, light: Light) -> F32 { max(true_radius(stroke), light.pixel * 0.75) }

fn true_radius(stroke: Stroke) -> F32 { 0.002 + stroke.size * 0.0035 }

pub fn quad(stroke: Stroke, light: Light) -> Quad {
  half = (stroke.to - stroke.from) / 2
  down = half.normalize_or_zero().perpendicular() * (radius(stroke, light) * 2.2)
  Quad { center: stroke.from + half, across: half, down }
}

fn coverage(stroke: Stroke, light: Light, uv: Vec2) -> F32 {
  exp(-((uv.y - 0.5) * 4.4).powi(2)) * true_radius(stroke) / radius(stroke, light)
}

pub fn fading_color(stroke: Stroke, light: Light, uv: Vec2) -> Rgba {
  age = light.time - stroke.time + (1 - uv.x) * stroke_seconds
  left = saturate(1 - age / fading_seconds)
  glow(stroke.heat * (0.45 + left * 0.3) + 250)
    .with_alpha(coverage(stroke, light, uv) * left.powi(3) * 0.55)
}

// A path flares as its ember lands, and then settles to gold, which a slow shimmer runs along.
pub fn kept_color(stroke: Stroke, light: Light, uv: Vec2) -> Rgba {
  flare = exp((stroke.time - light.time) * 3)
  shimmer = sin(stroke.from.mix(stroke.to, uv.x).x * 1.6 - light.time * 1.2 + stroke.time * 40)
  strength = (0.065 + smoothstep(0.6, 1, shimmer) * 0.07) * light.far_scale() + flare * 0.4
  (glow(stroke.heat * 0.55 + 620 + flare * 200) * gilding).with_alpha(
    coverage(stroke, light, uv) * strength
  )
}
