// The lumps of a scoop, which tumble into the grill from the cook's side and sink into its bed.
// They're only for show, and hold none of the charcoal.
import shading { Vec2, direction, gray, mix, random, rgb, smoothstep, vec2 }
import ../row
import ../scoops { Tipped }
import ./shapes { Sketch, glowing }

// A lump is black against the flames, and its ashen side shows against the night.
const coal = glowing(gray(0.008))
const ash = glowing(rgb(0.16, 0.13, 0.12))

const milligrams_per_lump = 35_000

// From the middle of the bed. It's just under a customer's sign.
const poured_from = vec2(0.6, -1.1)

// In seconds.
const between_lumps: F32 = 0.06
const falling: F32 = 0.6
const sinking: F32 = 0.4

// The lumps grow with `far_scale` as the camera draws back, so that they can still be seen.
pub fn draw(edit sketch: Sketch, tipped: Tipped, time: F32, far_scale: F32) {
  for k in 0..tipped.scoop.charcoal.ceil_div(milligrams_per_lump) {
    age = time - tipped.time() - F32(k) * between_lumps
    if age < 0 or age >= falling + sinking { continue }

    seed = tipped.number * 100 + k * 3
    fallen = min(age / falling, 1)
    landing_x = (random(seed) - 0.5) * row.bed_width * 0.8
    offset = vec2(mix(poured_from.x, landing_x, fallen), poured_from.y * (1 - fallen * fallen))
    sketch.start(
      row.bed_center(tipped.scoop.grill) + offset,
      mix(0.8, 1.25, random(seed + 1)) * (far_scale * 0.7).clamp(1, 1.8),
      opacity: smoothstep(falling + sinking, falling, age),
    )
    draw_lump(edit sketch, random(seed + 2) * 6 - fallen * 7)
  }
}

fn draw_lump(edit sketch: Sketch, angle: F32) {
  (long, short) = (direction(angle) * 0.065, direction(angle + 1) * 0.05)
  glint = vec2(-0.012, -0.012)
  for (shift, paint) in [(glint, ash), (Vec2.zero(), coal)] {
    sketch.slab(shift - long, shift + long, 0.05, 0.03, paint)
    sketch.slab(shift - short, shift + short, 0.03, 0.045, paint)
  }
}
