// The portions of an order. They have their own light, so that their colors show how far they've
// cooked, and not how hard the coals are fanned.
import shading { Rgb, Vec2, fract, gray, random, rgb, vec2 }
import ../customer { Order }
import ../grill { Grill }
import ../menu { Dish }
import ../portion { Portion, points_to_cook }
import ../row
import ./dishes
import ./shapes { Sketch, glowing }

const roasted = rgb(0.3, 0.115, 0.03)
const charred = gray(0.012)
pub const china = glowing(rgb(0.9, 0.85, 0.75))

// A portion that's done is set on a plate below its place, on the brace between the grill's legs.
const to_plate = vec2(0, 0.72)

pub fn cooked_share(shown: Portion) -> F32 {
  if shown is :cooking(points, _) { F32(points) / F32(points_to_cook) } else { 1 }
}

fn browned(raw: Rgb, shown: Portion) -> Rgb {
  if shown is :burnt(_) { charred } else { raw.mix(roasted, cooked_share(shown) * 0.92) }
}

// It's drawn at the sketch's origin.
pub fn draw_portion(edit sketch: Sketch, dish: Dish, shown: Portion) {
  (flesh, trim) = (browned(dishes.raw_color(dish), shown), browned(dishes.trim_color(dish), shown))
  dishes.draw(edit sketch, dish, glowing(flesh), glowing(trim * 0.7))
  sketch.add_edge(0.018)
}

pub fn draw_order(edit sketch: Sketch, order: Order, bed: Grill, time: F32) {
  for place, shown in order.portions {
    at = row.place_center(order.grill, place)
    if shown == :done {
      sketch.start(at + to_plate, 0.8)
      sketch.slab(Vec2.zero(), vec2(0, 0.06), 0.2, 0.12, china)
    } else {
      sketch.start(at + vec2(0, 0.03))
    }

    draw_portion(edit sketch, menu.dish_at(order.grill), shown)
    if shown.is_too_hot(bed.heats[place]) { draw_spitting(edit sketch, time + F32(place) * 0.37) }
  }
}

// Drops of fat leap out and fall back. They're white, so as not to be taken for embers.
fn draw_spitting(edit sketch: Sketch, time: F32) {
  for k in 0..7 {
    flown = fract(time * 2.6 + random(k))
    leap = vec2(F32(k - 3) * 0.12, flown * 0.9 - 1 - random(k + 9) * 0.5)
    sketch.ball(vec2(0, -0.25) + leap * flown, 0.034 - flown * 0.016, glowing(gray(3)))
  }
}
