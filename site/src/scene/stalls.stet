// Each grill's table, with its cloth, its food and its lamp, and the bulbs along the quay's edge.
import shading { Rgb, Vec2, gray, rgb, sin, smoothstep, vec2 }
import ../fire { GrillId }
import ../menu { Dish }
import ../row
import ./dishes
import ./light { Light, lamp_at }
import ./shapes { Paint, Sketch, plain }

const table_top_y: F32 = -0.66
const wood = plain(rgb(0.16, 0.09, 0.05))
const tin = plain(rgb(0.25, 0.25, 0.27))

pub const kangas: [Paint; _] = [
  Paint { color: rgb(0.6, 0.04, 0.05), pattern: :kanga, accent: rgb(0.9, 0.65, 0.1) },
  Paint { color: rgb(0.02, 0.35, 0.45), pattern: :kanga, accent: rgb(0.8, 0.8, 0.7) },
  Paint { color: rgb(0.85, 0.55, 0.04), pattern: :kanga, accent: rgb(0.04, 0.03, 0.08) },
  Paint { color: rgb(0.4, 0.05, 0.45), pattern: :kanga, accent: rgb(0.9, 0.4, 0.1) },
  Paint { color: rgb(0.04, 0.4, 0.14), pattern: :kanga, accent: rgb(0.85, 0.75, 0.2) },
  Paint { color: rgb(0.06, 0.14, 0.65), pattern: :kanga, accent: rgb(0.85, 0.8, 0.75) },
]

pub fn draw(edit sketch: Sketch, id: GrillId, light: Light) {
  sketch.start(vec2(lamp_at(id).x + 0.22, 0))
  for x in [F32(-0.33), 0.33] { sketch.slab(vec2(x, -0.3), vec2(x, 0), 0.02, 0.016, wood) }
  sketch.slab(vec2(0, table_top_y), vec2(0, -0.17), 0.4, 0.42, kangas[id])
  sketch.rod(
    vec2(-0.41, table_top_y),
    vec2(0.41, table_top_y),
    0.014,
    0.014,
    plain(kangas[id].accent),
  )
  draw_platter(edit sketch, vec2(lamp_at(id).x + 0.36, table_top_y - 0.015), menu.dish_at(id))
  sketch.start(lamp_at(id))
  draw_lamp(edit sketch, light.lamps[id])
}

// Two pieces of the stall's dish stand on a tray, with a lime between them.
fn draw_platter(edit sketch: Sketch, at: Vec2, dish: Dish) {
  for x in [F32(-0.13), 0.13] {
    sketch.start(at + vec2(x, -0.03), 0.8)
    dishes.draw(edit sketch, dish, plain(dishes.raw_color(dish)), plain(dishes.trim_color(dish)))
    sketch.add_edge(0.014)
  }

  sketch.start(at)
  sketch.ball(vec2(0, -0.055), 0.028, plain(rgb(0.25, 0.6, 0.05)))
  sketch.slab(vec2(0, -0.035), Vec2.zero(), 0.26, 0.21, tin)
}

// A hurricane lamp, whose flame is at the origin.
fn draw_lamp(edit sketch: Sketch, brightness: F32) {
  glass = rgb(0.02, 0.022, 0.04) + rgb(3.2, 1.9, 0.6) * brightness
  sketch.rod(vec2(0, -0.03), vec2(0, 0.025), 0.034, 0.048, Paint {
    color: glass,
    pattern: :glowing,
  })

  sketch.slab(vec2(0, 0.065), vec2(0, 0.125), 0.045, 0.07, tin)
  sketch.slab(vec2(0, -0.11), vec2(0, -0.055), 0.018, 0.048, tin)
  for side in [F32(-1), 1] {
    sketch.rod(vec2(side * 0.064, 0.09), vec2(side * 0.06, -0.07), 0.005, 0.005, tin)
    sketch.rod(vec2(side * 0.06, -0.07), vec2(0, -0.17), 0.004, 0.004, tin)
  }
}

const bulb_colors: [Rgb; _] = [
  rgb(4, 2.2, 0.6), rgb(4, 0.35, 0.3), rgb(4, 2.2, 0.6), rgb(0.7, 2.6, 1.5),
]

const bulbs_per_swag = 5
const bulb_spacing: F32 = 0.27

// The bulbs come on, one after another, as their nearest stall's lamp is turned up.
pub fn draw_bulbs(edit sketch: Sketch, light: Light) {
  sketch.start(Vec2.zero())
  for k in -35..100 {
    at = bulb_at(k)
    id = row.nearest_grill(at.x)
    is_on = smoothstep(0, 0.1, light.lamps[id] - 0.45 - min(at.x - row.grill_xs[id], 2) * 0.15)
    twinkle = 0.8 + sin(light.time * 2 - F32(k) * 0.9) * 0.2
    color = bulb_colors[k.floor_mod(bulb_colors.size)] * (0.004 + is_on * twinkle)
    sketch.rod(at, bulb_at(k + 1), 0.004, 0.004, plain(gray(0.02)))
    sketch.ball(at + vec2(0, 0.025), 0.02, Paint { color, pattern: :glowing })
  }
}

fn bulb_at(k: Int) -> Vec2 {
  along = F32(k.floor_mod(bulbs_per_swag)) / F32(bulbs_per_swag)
  vec2(F32(k) * bulb_spacing, 0.21 + along * (1 - along) * 0.5)
}
