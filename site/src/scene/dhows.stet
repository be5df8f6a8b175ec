// Dhows that cross the harbor. They have no state, since the time alone says where each one is.
import shading { Quad, Rgba, Vec2, abs, direction, exp, modulo, noise, rgb, sin, smoothstep, vec2 }
import ./light { Light }
import ./outline { limb_distance }
import ./quay
import ./sky

// `at` is the middle of the waterline, and `size` is half the hull's length.
pub data Dhow { at: Vec2, size: F32, roll: F32 }

// Each one starts again once it's well out of sight. The nearer ones are larger and pass sooner.
pub fn fleet(light: Light) -> List<Dhow> {
  starts: [F32; 5] = [-3.9, 9.5, -0.9, -9, -2.9]
  List.filled_by(starts.size, k => {
    nearness = F32(k + 1) / F32(starts.size)
    x = modulo(starts[k] + light.time * (0.012 + nearness * 0.035) + 14, 32) - 14
    Dhow {
      at: light.from_far(vec2(x, 0.02 + nearness.powi(2) * 0.26), 0.25 + nearness * 0.15),
      size: (0.1 + nearness.powi(2) * 0.5) * light.far_scale(),
      roll: sin(light.time * 0.8 + F32(k) * 2) * 0.025,
    }
  })
}

pub fn Dhow.quad(self) -> Quad { Quad.square(@at - vec2(0, @size * 0.9), @size * 1.5) }

pub fn Dhow.color_at(self, light: Light, place: Vec2) -> Rgba? {
  if place.y > quay.wall_top_y { return none }

  // Below the waterline, this draws the boat again, as its reflection.
  offset = (place - @at) / @size
  is_mirrored = offset.y > 0
  ripple = noise(vec2(place.x * 4, place.y * 80 - light.time)) - 0.5
  at = (if is_mirrored { vec2(offset.x + ripple * 0.3, offset.y * -1.6) } else { offset }).rotate(
    direction(@roll)
  )

  wood = light.coverage(min(hull(at), spars(at)) * @size)
  cloth = light.coverage(sail(at) * @size)
  lantern = exp(-(at - vec2(-0.86, -0.44)).length() * 30)

  // The sail is thin enough for the afterglow to shine through it.
  air = sky.haze(light, vec2(light.to_far(place, 0).x, 0.5))
  seams = 1 + sin(at.x * 34 + at.y * 5) * 0.07
  canvas = (air * rgb(0.5, 0.42, 0.3) + rgb(0.014, 0.013, 0.024))
    * (seams * (0.55 - at.y * 0.22 - at.x * 0.2))
  color = canvas.mix(air * 0.1, wood) + rgb(9, 4, 1) * lantern
  color.with_alpha(
    min(max(wood, cloth) + lantern, 1)
      * if is_mirrored { smoothstep(0.6, 0, offset.y) * 0.7 } else { 1 }
  )
}

// The bow rakes far forward, and the stern is high and square.
fn hull(at: Vec2) -> F32 {
  sheer = -0.16 - (at.x + 0.05).powi(2) * 0.15
  max(sheer - at.y, max((at.x - 0.62) * 0.6 + at.y * 0.8, -at.x - 0.84 + at.y * 0.3))
}

const tack = vec2(0.98, -0.42)
const peak = vec2(-0.6, -2.25)
const clew = vec2(-0.78, -0.48)

fn spars(at: Vec2) -> F32 {
  mast = limb_distance(at, vec2(0, -0.1), vec2(0.17, -1.5), 0.022, 0.014)
  min(mast, abs(beyond(at, peak, tack, 0.09)) - 0.014 + max(abs(at.x - 0.19) - 0.84, 0))
}

// A lateen sail is a triangle, which hangs from a long, bent yard.
fn sail(at: Vec2) -> F32 {
  max(
    beyond(at, peak, tack, 0.09),
    max(beyond(at, tack, clew, -0.08), beyond(at, clew, peak, -0.12)),
  )
}

// How far a point is outside one edge of a clockwise shape, if the edge bulges by this much.
fn beyond(at: Vec2, from: Vec2, to: Vec2, bulge: F32) -> F32 {
  along = (at - from).dot(to - from) / (to - from).length_squared()
  (at - from).cross((to - from).normalize_or_zero()) - bulge * 4 * along * (1 - along)
}
