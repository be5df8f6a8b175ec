// Coconut palms, which grow behind the wall and lean with the breeze.
import math { tau }
import shading { Vec2, direction, mix, random, rgb, sin, vec2 }
import ./light { Light }
import ./shapes { Paint, Sketch, plain }

const trunk_segments = 10
const frond_count = 13
const leaflet_pairs = 17

const bark = Paint { color: rgb(0.13, 0.1, 0.08), pattern: :ringed, accent: rgb(0.06, 0.045, 0.04) }
const leaf = plain(rgb(0.03, 0.065, 0.04))

data Palm { x: F32, crown: Vec2 }

const grove: [Palm; _] = [
  Palm { x: -7.2, crown: vec2(-6.6, -3.6) },
  Palm { x: -3.55, crown: vec2(-2.9, -3.75) },
  Palm { x: 8, crown: vec2(8.35, -4.25) },
  Palm { x: 19.4, crown: vec2(19.7, -4.3) },
  Palm { x: 19.9, crown: vec2(21, -3.2) },
  Palm { x: 24.5, crown: vec2(24, -3.9) },
]

pub fn draw(edit sketch: Sketch, light: Light) {
  sketch.start(Vec2.zero())
  for number, palm in grove {
    if not light.shows(palm.x, 2.5) { continue }
    crown = palm.crown + vec2(sin(light.time * 0.5 + palm.x) * 0.035, 0)
    draw_trunk(edit sketch, vec2(palm.x, -0.22), crown)
    for k in 0..frond_count {
      draw_frond(edit sketch, crown, k, random(number * 50 + k), light.time)
    }
  }
}

// The trunk leans at the foot, and straightens as it rises.
fn draw_trunk(edit sketch: Sketch, foot: Vec2, crown: Vec2) {
  var below = foot
  for segment in 1..=trunk_segments {
    height = F32(segment) / F32(trunk_segments)
    above = vec2(mix(foot.x, crown.x, height * (2 - height)), mix(foot.y, crown.y, height))
    sketch.rod(below, above, 0.098 - height * 0.045, 0.0935 - height * 0.045, bark)
    below = above
  }

  sketch.slab(foot - vec2(0, 0.2), foot + vec2(0, 0.1), 0.26, 0.22, plain(rgb(0.4, 0.3, 0.25)))
  for nut in 0..3 {
    sketch.ball(crown + vec2(F32(nut - 1) * 0.09, 0.12), 0.065, leaf)
  }
}

// A frond arches under its own weight, and its leaflets hang from both sides of the rib.
fn draw_frond(edit sketch: Sketch, crown: Vec2, k: Int, quirk: F32, time: F32) {
  angle = (F32(k) + quirk * 0.7) / F32(frond_count) * 4.5 - 2.25 - tau / 4
  var heading = direction(angle + sin(time * 0.9 + quirk * 20) * 0.035), joint = crown
  for pair in 0..leaflet_pairs {
    out = F32(pair) / F32(leaflet_pairs)
    next = joint + heading * (0.058 + quirk * 0.018)
    sketch.rod(joint, next, 0.012 - out * 0.008, 0.012 - out * 0.008, leaf)

    length = 0.1 + sin(out * 2.8) * 0.24
    flutter = sin(time * 2.3 + out * 7 + quirk * 30) * 0.08
    for side in [F32(-0.8), 0.8] {
      hanging = (heading.rotate(direction(side + flutter)) + vec2(0.1, 0.55)).normalize_or_zero()
      sketch.rod(next, next + hanging * length, 0.015, 0.002, leaf)
    }

    (joint, heading) = (next, (heading + vec2(0.008, 0.04 + out * 0.11)).normalize_or_zero())
  }
}
