// Supper's customers, who wait between a stall's table and its grill, and then walk off.
import shading { Vec2, sin, smoothstep, vec2 }
import ../clock
import ../customer { Order }
import ../fire { GrillId, grill_count }
import ../menu
import ../row
import ../supper { CustomerId, Supper, customer_count }
import ./food
import ./people { Pose }
import ./shapes { Sketch }

const leaving_seconds: F32 = 3.5

// In meters a second.
const pace: F32 = 0.6

pub fn spot_at(id: GrillId) -> Vec2 { vec2(row.grill_xs[id] - 0.82, 0.1) }

pub fn draw(edit sketch: Sketch, meal: Supper) {
  for id in 0..customer_count {
    match meal.customers[id] {
      :waiting(order) => draw_waiting(edit sketch, id, order.grill, meal.ticks - order.placed_at)
      :served(order, at) => draw_leaving(edit sketch, id, order.grill, meal.ticks - at, order)
      :left_hungry(some(from), at) => draw_leaving(edit sketch, id, from, meal.ticks - at, none)
      // One who found no grill walks on past, but one who never came isn't seen.
      :left_hungry(none, at) => if at == supper.comes_at(id) {
        draw_leaving(edit sketch, id, id % grill_count, meal.ticks - at, none)
      }
      :to_come => {}
    }
  }
}

fn draw_person(edit sketch: Sketch, id: CustomerId, pose: Pose) {
  people.draw(edit sketch, people.looks_of(300 + id), pose)
  sketch.add_edge(0.018)
}

fn draw_waiting(edit sketch: Sketch, id: CustomerId, grill: GrillId, ticks: Int) {
  seconds = clock.seconds(ticks)
  to_go = smoothstep(0.8, 0, seconds) * 0.5
  sketch.start(spot_at(grill) - vec2(to_go, 0), opacity: smoothstep(0, 0.3, seconds))
  draw_person(edit sketch, id, Pose { ..people.walking(to_go), nod: sin(seconds * 1.3) * 0.4 })
}

// With no `plate`, they hang their head and hold their stomach.
fn draw_leaving(
  edit sketch: Sketch,
  id: CustomerId,
  from: GrillId,
  ticks: Int,
  plate: read Order?,
) {
  seconds = clock.seconds(ticks)
  if seconds >= leaving_seconds { return }

  at = spot_at(from) - vec2(seconds * pace, 0)
  opacity = smoothstep(leaving_seconds, leaving_seconds - 0.7, seconds)
  walking = people.walking(seconds * pace)
  sketch.start(at, facing: -1, opacity: opacity)
  order = plate else {
    draw_person(edit sketch, id, Pose { ..walking, near_hand: vec2(0.13, -0.98), nod: 3.5 })
    return
  }

  draw_person(edit sketch, id, Pose {
    ..walking,
    near_hand: vec2(0.42, -1.1),
    far_hand: vec2(0.5, -1.12),
  })

  middle = at + vec2(-0.55, -1.17)
  for k, shown in order.portions {
    sketch.start(
      middle + vec2(F32(k * 2 + 1 - order.portions.size) * 0.08, 0),
      0.7,
      opacity: opacity,
    )
    food.draw_portion(edit sketch, menu.dish_at(from), shown)
  }

  sketch.start(middle, opacity: opacity)
  sketch.slab(Vec2.zero(), vec2(0, 0.07), 0.38, 0.25, food.china)
  sketch.add_edge(0.018)
}
