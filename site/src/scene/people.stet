// A person, seen from the side. The origin is between the feet, and a grown-up is 1.65 high.
import shading { Vec2, abs, gray, random, rgb, sin, vec2 }
import ./shapes { Paint, Sketch, plain }
import ./stalls { kangas }

// A kanzu is a long pale robe, which is worn with an embroidered cap.
pub type Dress = kanzu | kanga | shirt

pub data Looks { dress: Dress, cloth: Paint, headwear: Paint, skin: Paint }

// `stride` goes from -1 to 1 as the legs swing. Each hand is a place, which the arm bends to reach.
pub data Pose {
  stride: F32 = 0,
  is_seated: Bool = false,
  near_hand: Vec2 = vec2(0.03, -0.76),
  far_hand: Vec2 = vec2(0.06, -0.77),
  nod: F32 = 0,
}

const shoulder = vec2(0, -1.29)
const hip = vec2(0, -0.85)
const arm_bone: F32 = 0.28
const trousers = plain(rgb(0.05, 0.055, 0.08))

// In radians. A grown-up's legs go through their cycle about once a meter.
const stride_per_meter: F32 = 6.2

// Someone who's seated has their hips this far above the origin.
pub const seat_height: F32 = 0.78

pub fn looks_of(number: Int) -> Looks {
  skin = plain(rgb(0.17, 0.075, 0.04) * (0.7 + random(number) * 0.9))
  (print, other) = (kangas[(number / 3).floor_mod(6)], kangas[(number / 2 + 2).floor_mod(6)])
  match number.floor_mod(3) {
    0 => Looks {
      dress: :kanzu,
      cloth: plain(rgb(0.62, 0.58, 0.5)),
      headwear: Paint { ..other, color: gray(0.6) },
      skin,
    }
    1 => Looks { dress: :kanga, cloth: print, headwear: plain(other.color), skin }
    else => Looks {
      dress: :shirt,
      cloth: plain(print.color.mix(gray(0.3), 0.3)),
      headwear: plain(gray(0.012)),
      skin,
    }
  }
}

pub fn draw(edit sketch: Sketch, looks: Looks, pose: Pose) {
  draw_arm(edit sketch, looks, pose.far_hand, 0.55)
  if pose.is_seated {
    draw_lap(edit sketch, looks, pose.stride)
  } else {
    draw_legs(edit sketch, looks, pose.stride)
  }

  sketch.rod(shoulder + vec2(0, 0.06), hip - vec2(0, 0.06), 0.135, 0.125, looks.cloth)
  draw_head(edit sketch, looks, vec2(0.02 + pose.nod * 0.04, -1.52 + abs(pose.nod) * 0.015))
  draw_arm(edit sketch, looks, pose.near_hand, 0.8)
}

fn draw_legs(edit sketch: Sketch, looks: Looks, stride: F32) {
  for side in [F32(-1), 1] {
    ankle = vec2(side * (stride * 0.22 + 0.035), -0.04)
    knee = hip.mix(ankle, 0.5) + vec2(0.025 + abs(stride) * 0.02, 0)
    sketch.rod(hip, knee, 0.1, 0.062, trousers)
    sketch.rod(knee, ankle, 0.06, 0.035, trousers)
    sketch.rod(ankle + vec2(0, 0.015), ankle + vec2(0.11, 0.025), 0.03, 0.018, looks.skin)
  }

  if looks.dress != :shirt {
    sketch.slab(
      hip - vec2(0, 0.1),
      vec2(0.005, -0.13),
      0.127,
      0.17 + abs(stride) * 0.09,
      looks.cloth,
    )
  }
}

// The shins hang over an edge, and swing.
fn draw_lap(edit sketch: Sketch, looks: Looks, swing: F32) {
  covering = if looks.dress == :shirt { trousers } else { looks.cloth }
  for side in [F32(1), -1] {
    knee = hip + vec2(0.3 + side * 0.03, 0.07)
    ankle = knee + vec2(side * swing * 0.09, 0.31)
    sketch.rod(ankle, ankle + vec2(0.09, 0.03), 0.03, 0.018, looks.skin)
    sketch.rod(knee, ankle - vec2(0, 0.04), 0.068, 0.042, covering)
    sketch.rod(hip, knee, 0.11, 0.07, covering)
  }
}

fn draw_head(edit sketch: Sketch, looks: Looks, center: Vec2) {
  sketch.rod(shoulder, center, 0.048, 0.042, looks.skin)
  match looks.dress {
    :kanga => sketch.rod(
      center - vec2(0.012, 0.005),
      shoulder + vec2(-0.015, 0.04),
      0.11,
      0.14,
      looks.headwear,
    )
    :shirt => sketch.ball(center - vec2(0.012, 0.015), 0.097, looks.headwear)
    :kanzu => sketch.ball(center, 0.088, looks.skin)
  }

  sketch.rod(center + vec2(0.035, 0), center + vec2(0.048, 0.055), 0.066, 0.046, looks.skin)
  sketch.rod(center + vec2(0.085, -0.005), center + vec2(0.1, 0.025), 0.012, 0.016, looks.skin)
  if looks.dress == :kanzu {
    sketch.slab(
      center + vec2(0, -0.035),
      center + vec2(-0.015, -0.125),
      0.094,
      0.086,
      looks.headwear,
    )
  }
}

// `shade` darkens the sleeve, so that it stands out from the body.
fn draw_arm(edit sketch: Sketch, looks: Looks, hand: Vec2, shade: F32) {
  reach = hand - shoulder
  bend = max(arm_bone * arm_bone - reach.length_squared() / 4, 0).sqrt()
  elbow = shoulder + reach / 2 + reach.normalize_or_zero().perpendicular() * bend
  sleeve = plain(looks.cloth.color * shade)
  sketch.rod(elbow, hand, 0.036, 0.028, looks.skin)
  sketch.rod(shoulder, elbow, 0.056, 0.045, sleeve)
  if looks.dress == :kanzu {
    sketch.rod(elbow, elbow.mix(hand, 0.7), 0.045, 0.038, sleeve)
  }
}

// The pose of someone who has walked this far. A smaller person takes shorter steps.
pub fn walking(meters: F32, size: F32 = 1) -> Pose {
  phase = meters * stride_per_meter / size
  swing = vec2(sin(phase) * 0.16, 0)
  Pose {
    stride: sin(phase),
    near_hand: vec2(0.04, -0.76) - swing,
    far_hand: vec2(0.04, -0.76) + swing,
  }
}
