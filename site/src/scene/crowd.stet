// The cooks, the strollers, the children who eat on the quay, and the cats. None of them has any
// state, since the time and how long each grill has been lit say what they're doing. Supper's
// customers are in customers.stet.
import shading { abs, direction, gray, modulo, random, rgb, sin, smoothstep, vec2 }
import ../fire { GrillId }
import ../row
import ./people { Pose }
import ./quay
import ./shapes { Sketch, plain }

const grown_up: F32 = 0.92

// A cook waits with folded arms, cheers when the grill catches, and then gets to work with tongs.
pub fn draw_cook(edit sketch: Sketch, id: GrillId, lit_for: F32?, time: F32) {
  since = lit_for else 0
  (cheering, working) = (smoothstep(0, 0.35, since), smoothstep(2.4, 3.2, since))
  sway = sin(time * 0.9 + F32(id) * 2)
  raised = vec2(0.14 + sin(time * 9) * 0.07, -1.8)
  turning = vec2(0.33 + sin(time * 2.1 + F32(id)) * 0.07, -1.13 + sin(time * 4.2) * 0.025)
  pose = Pose {
    near_hand: vec2(0.15, -1.1).mix(raised, cheering).mix(turning, working),
    far_hand: vec2(0.17, -1.07)
      .mix(raised + vec2(0.12, 0.03), cheering)
      .mix(vec2(0.14, -0.88), working),
    nod: sway * 0.3 + working * 0.6,
  }

  hop = abs(sin(since * 7)) * 0.07 * (cheering - working)
  sketch.start(vec2(row.grill_xs[id] + 1.02, -0.03 - hop), grown_up, facing: -1)
  people.draw(edit sketch, people.looks_of(id * 4), pose)
  if working > 0.5 {
    for jaw in [F32(0.06), 0.1] {
      sketch.rod(pose.near_hand, pose.near_hand + vec2(0.27, jaw), 0.007, 0.005, plain(gray(0.2)))
    }
  }
}

// Each lit stall draws a few people out for a stroll, up and down the part of the quay behind it.
pub fn draw_strollers(edit sketch: Sketch, id: GrillId, lit_for: F32) {
  for k in 0..2 {
    number = 100 + id * 2 + k
    (length, pace) = (4.5 + random(number) * 2, 0.36 + random(number + 50) * 0.16)
    walked = max(lit_for - 4 - F32(k) * 7, 0) * pace
    leg = modulo(walked, length * 2) - length
    x = row.grill_xs[id] - 1.2 - abs(leg)
    size = if number % 5 == 0 { 0.6 } else { 0.8 + random(number + 9) * 0.08 }
    sketch.start(
      vec2(x, -0.17),
      size,
      facing: if leg < 0 { 1 } else { -1 },
      opacity: smoothstep(0, 0.4, walked),
    )
    people.draw(edit sketch, people.looks_of(number), people.walking(walked, size))
  }
}

// Once there's food, two children sit down on the edge of the quay to eat it.
pub fn draw_diners(edit sketch: Sketch, id: GrillId, lit_for: F32, time: F32) {
  for k in 0..2 {
    number = 200 + id * 5 + k
    facing = F32(1 - k * 2)
    size = 0.62 + random(number) * 0.12
    x = row.grill_xs[id] - 1.75 - facing * 0.42 + random(id) * 0.5
    bite = smoothstep(0.4, 0.9, sin(time * 0.8 + F32(number) * 2.3))
    hand = vec2(0.3, -1.05).mix(vec2(0.2, -1.38), bite)
    opacity = smoothstep(0, 1, lit_for - 9 - F32(k))
    sketch.start(vec2(x, 0.17 + people.seat_height * size), size, facing, opacity)
    pose = Pose {
      is_seated: true,
      stride: sin(time * 1.7 + F32(number)),
      near_hand: hand,
      far_hand: vec2(0.25, -0.9),
      nod: bite,
    }

    people.draw(edit sketch, people.looks_of(number), pose)
    sketch.rod(hand, hand + vec2(-0.04, -0.16), 0.008, 0.022, plain(rgb(0.4, 0.14, 0.05)))
  }
}

const cat_xs: [F32; _] = [-2.25, 4.45, 11.3, 18.7]

// The cats sit on the wall, with their tails hanging down.
pub fn draw_cats(edit sketch: Sketch, time: F32) {
  for k, x in cat_xs {
    fur = plain(if k % 2 == 0 { gray(0.03) } else { rgb(0.5, 0.24, 0.08) })
    sketch.start(vec2(x, quay.wall_top_y), facing: if k < 2 { 1 } else { -1 })
    head = vec2(0.055 + sin(time * 0.5 + x) * 0.012, -0.26)
    sketch.rod(vec2(-0.02, -0.07), vec2(0.04, -0.17), 0.08, 0.05, fur)
    sketch.rod(vec2(0.06, -0.15), vec2(0.075, -0.005), 0.024, 0.017, fur)
    sketch.ball(head, 0.05, fur)
    for ear in [F32(-0.027), 0.027] {
      sketch.slab(head + vec2(ear, -0.025), head + vec2(ear * 1.5, -0.088), 0.022, 0.001, fur)
    }

    var joint = vec2(-0.07, -0.02)
    for bone in 0..6 {
      next =
        joint + direction(1.8 + sin(time * 1.6 + x - F32(bone) * 0.5) * F32(bone) * 0.22) * 0.05
      sketch.rod(joint, next, 0.014, 0.014, fur)
      joint = next
    }
  }
}
