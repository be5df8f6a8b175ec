// One piece of each dish. They're propped up, so that their outlines tell them apart from far off.
// The origin is under the piece, which is about 0.3 wide and at most 0.5 high.
import shading { Rgb, direction, rgb, vec2 }
import ../menu { Dish }
import ./shapes { Paint, Sketch }

pub table raw_color(dish: Dish) -> Rgb {
  :skewers  => rgb(0.8, 0.17, 0.17)
  :corn     => rgb(0.9, 0.75, 0.12)
  :octopus  => rgb(0.7, 0.28, 0.55)
  :cassava  => rgb(0.9, 0.85, 0.65)
  :prawns   => rgb(0.95, 0.45, 0.35)
  :kingfish => rgb(0.45, 0.6, 0.75)
}

// The color of its stick, its husk, its peel, its tail or its eyes.
pub table trim_color(dish: Dish) -> Rgb {
  :skewers              => rgb(0.7, 0.55, 0.3)
  :corn                 => rgb(0.18, 0.45, 0.08)
  :cassava              => rgb(0.25, 0.12, 0.06)
  :prawns               => rgb(0.8, 0.14, 0.05)
  :octopus or :kingfish => rgb(0.02, 0.02, 0.03)
}

pub fn draw(edit sketch: Sketch, dish: Dish, flesh: Paint, trim: Paint) {
  match dish {
    :skewers => draw_skewer(edit sketch, flesh, trim)
    :corn => draw_cob(edit sketch, flesh, trim)
    :octopus => draw_octopus(edit sketch, flesh, trim)
    :cassava => draw_cassava(edit sketch, flesh, trim)
    :prawns => draw_prawn(edit sketch, flesh, trim)
    :kingfish => draw_fish(edit sketch, flesh, trim)
  }
}

fn draw_skewer(edit sketch: Sketch, flesh: Paint, trim: Paint) {
  (foot, tip) = (vec2(-0.13, 0), vec2(0.14, -0.5))
  sketch.rod(foot, tip, 0.012, 0.008, trim)
  for along in [F32(0.15), 0.42, 0.69] {
    sketch.slab(foot.mix(tip, along), foot.mix(tip, along + 0.18), 0.06, 0.06, flesh)
  }
}

fn draw_cob(edit sketch: Sketch, flesh: Paint, trim: Paint) {
  sketch.rod(vec2(-0.03, -0.13), vec2(0.08, -0.4), 0.075, 0.052, flesh)
  for tip in [vec2(-0.15, -0.24), vec2(0.14, -0.11)] {
    sketch.rod(vec2(-0.06, -0.04), tip, 0.04, 0.01, trim)
  }
}

fn draw_octopus(edit sketch: Sketch, flesh: Paint, trim: Paint) {
  sketch.rod(vec2(0, -0.33), vec2(0, -0.23), 0.1, 0.06, flesh)
  for side in [F32(-1), 1] {
    bend = vec2(side * 0.115, -0.08)
    sketch.rod(vec2(side * 0.02, -0.2), vec2(side * 0.045, -0.01), 0.026, 0.014, flesh)
    sketch.rod(vec2(side * 0.03, -0.21), bend, 0.028, 0.018, flesh)
    sketch.rod(bend, vec2(side * 0.15, -0.17), 0.018, 0.01, flesh)
    sketch.ball(vec2(side * 0.036, -0.27), 0.016, trim)
  }
}

// Two lengths of root, one across the other.
fn draw_cassava(edit sketch: Sketch, flesh: Paint, trim: Paint) {
  for side in [F32(-1), 1] {
    (foot, tip) = (vec2(side * 0.1, -0.025), vec2(side * -0.11, -0.36))
    sketch.slab(foot, tip, 0.058, 0.045, trim)
    sketch.slab(foot, tip, 0.045, 0.032, flesh)
  }
}

fn draw_prawn(edit sketch: Sketch, flesh: Paint, trim: Paint) {
  joints = List.filled_by(6, k => vec2(0, -0.2) + direction(-0.9 - F32(k) * 0.8) * vec2(0.1, 0.14))
  for k in 0..5 {
    sketch.rod(joints[k], joints[k + 1], 0.064 - F32(k) * 0.008, 0.056 - F32(k) * 0.008, flesh)
  }

  for lift in [F32(-0.05), 0.02] {
    sketch.slab(joints[5], joints[5] + vec2(0.11, lift), 0.014, 0.03, trim)
  }

  sketch.rod(joints[0] + vec2(0.04, -0.03), vec2(0.15, -0.45), 0.008, 0.005, trim)
}

fn draw_fish(edit sketch: Sketch, flesh: Paint, trim: Paint) {
  (nose, belly, wrist) = (vec2(-0.09, -0.02), vec2(-0.035, -0.15), vec2(0.055, -0.36))
  sketch.rod(nose, belly, 0.022, 0.082, flesh)
  sketch.rod(belly, wrist, 0.082, 0.02, flesh)
  for tip in [vec2(0, -0.49), vec2(0.18, -0.41)] { sketch.rod(wrist, tip, 0.03, 0.012, flesh) }
  sketch.ball(vec2(-0.075, -0.09), 0.017, trim)
}
