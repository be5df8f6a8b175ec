// The sign over a waiting customer. It has a gauge for each portion, which fills as that cooks, and
// a bar that shortens as their time runs out. The origin is in the middle of its bottom edge.
import shading { Vec2, gray, rgb, vec2 }
import ../customer { Order, patience_ticks }
import ../grill { Grill }
import ../portion { Portion }
import ../row
import ./customers
import ./food
import ./shapes { Sketch, glowing }

const board = glowing(rgb(0.008, 0.009, 0.022))
const frame = glowing(rgb(0.5, 0.42, 0.3))
const empty = glowing(rgb(0.09, 0.095, 0.14))
const white = glowing(gray(1.6))
const amber = glowing(rgb(2, 0.55, 0.06))
const red = glowing(rgb(1.3, 0.05, 0.04))
const green = glowing(rgb(0.12, 1.2, 0.25))

const gauge_radius: F32 = 0.18
const gauge_height: F32 = 0.56

// A sign grows with `far_scale` as the camera draws back, until it nearly touches the next.
pub fn draw(edit sketch: Sketch, order: Order, bed: Grill, now: Int, far_scale: F32) {
  origin = vec2(row.grill_xs[order.grill] - 0.15, -2.1)
  sketch.start(vec2(customers.spot_at(order.grill).x, origin.y))
  sketch.slab(vec2(0.1, -0.05), vec2(0.03, 0.45), 0.16, 0.005, frame)

  sketch.start(origin, (far_scale * 0.6).clamp(1, 1.45))
  sketch.slab(Vec2.zero(), vec2(0, -1.1), 1, 1, frame)
  sketch.slab(vec2(0, -0.03), vec2(0, -1.07), 0.97, 0.97, board)
  for place, shown in order.portions {
    foot = vec2((F32(place) - 1.5) * 0.45, -0.39)
    draw_gauge(edit sketch, foot, shown, shown.is_too_hot(bed.heats[place]))
  }

  left = 1 - F32(now - order.placed_at) / F32(patience_ticks)
  (from, to) = (vec2(-0.855, -0.21), vec2(0.855, -0.21))
  sketch.slab(from, to, 0.08, 0.08, empty)
  sketch.slab(from, from.mix(to, left), 0.08, 0.08, if left < 0.25 { red } else { white })
}

// One that's done has a check mark instead, and one that's burnt has a cross.
fn draw_gauge(edit sketch: Sketch, foot: Vec2, shown: Portion, is_too_hot: Bool) {
  top = foot - vec2(0, gauge_height)
  match shown {
    :done => for tip in [vec2(-0.15, -0.26), vec2(0.14, -0.48)] {
      sketch.rod(foot + vec2(-0.04, -0.08), foot + tip, 0.05, 0.05, green)
    }
    :burnt(_) => for side in [F32(-0.13), 0.13] {
      sketch.rod(foot + vec2(side, -0.1), top + vec2(-side, 0.1), 0.05, 0.05, red)
    }
    :cooking(points, _) => {
      // The red is wider than the filling, so that it shows when the gauge is nearly full.
      (rim, paint) = if is_too_hot { (F32(0.04), red) } else { (F32(0), empty) }
      radius = gauge_radius + rim
      sketch.slab(foot + vec2(0, rim), top - vec2(0, rim), radius, radius, paint)
      if points > 0 {
        sketch.slab(
          foot,
          foot.mix(top, food.cooked_share(shown)),
          gauge_radius,
          gauge_radius,
          amber,
        )
      }
    }
  }
}
