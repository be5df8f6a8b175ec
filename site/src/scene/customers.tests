import ../kitchen { burn_out, hold_air, lit_row, pass_ticks }
import ./shapes { Shape }

fn shapes_of(meal: Supper) -> List<Shape> {
  var sketch = Sketch()
  draw(edit sketch, meal)
  sketch.shapes
}

test "a customer stands at their stall, and walks off with a plate only if they were served" {
  is_served = each(true, false)
  var fire = lit_row(), meal = Supper(1, 0)
  expect shapes_of(meal).is_empty()

  pass_ticks(edit meal, fire, 240)
  id = meal.orders()[0].grill
  hold_air(edit fire, id, [if is_served { 13 } else { 0 }; 4])
  pass_ticks(edit meal, fire, 215)
  expect shapes_of(meal).size > 10
  expect shapes_of(meal)
    .all(it => -1.1 < it.from.x - row.grill_xs[id] < -0.6 and it.paint != food.china)

  for out in 0..6 { burn_out(edit fire, out) }
  pass_ticks(edit meal, fire, 120)
  expect meal.counts().served == if is_served { 1 } else { 0 }
  expect shapes_of(meal).size > 10
    and shapes_of(meal).all(it => -3.2 < it.from.x - row.grill_xs[id] < -1.6)
  expect shapes_of(meal).any(it => it.paint == food.china) == is_served

  pass_ticks(edit meal, fire, 120)
  expect shapes_of(meal).is_empty()
}

test "one who finds no grill walks left from the corn stall with no plate, for 210 ticks" {
  var fire = lit_row(), meal = Supper(1, 0)
  for id in 1..6 { burn_out(edit fire, id) }
  pass_ticks(edit meal, fire, 479)

  // The first customer is drawn first, and waits at the mishkaki grill throughout.
  first = shapes_of(meal).size
  for (tick, x) in [(480, F32(2.18)), (480 + 209, 0.09)] {
    pass_ticks(edit meal, fire, tick - meal.ticks)
    second = shapes_of(meal)[first..]
    expect second.size > 10
    expect second.all(it => (it.from.x - x).abs() < 0.35 and it.paint != food.china)
  }

  meal.tick(fire)
  expect shapes_of(meal).size == first and meal.counts().waiting == 1
}
