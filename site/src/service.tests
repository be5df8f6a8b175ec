import ./kitchen { burn_out, hold_air, lit_row, pass_ticks }

test "the advice names the dish of whoever has waited longest, and then the next one's" (
  seed: u16,
) {
  fire = lit_row()
  var meal = Supper(seed, 0)
  expect of(meal, fire).advice() is none and of(meal, fire).marks_in_words() == ""

  pass_ticks(edit meal, fire, 20 * 60)
  for id in 0..3 {
    order = meal.customers[id].order() else panic("they're still waiting")
    dish = ["mishkaki", "corn", "octopus", "cassava", "prawn", "kingfish"][order.grill]
    expect of(meal, fire).advice() == "The {dish} order has waited longest. Fan it steadily."
    expect of(meal, fire).marks_in_words().starts_with(". Orders waiting: {dish}, ")
    pass_ticks(edit meal, fire, 4 * 60)
  }
}

test "it says to ease off while anyone's portion is too hot, and for half a second after" {
  var fire = lit_row(), meal = Supper(1, 0)
  pass_ticks(edit meal, fire, 12 * 60)
  hot = meal.orders()[each(0..3)].grill
  hold_air(edit fire, hot, [20, 0, 0, 0])
  meal.tick(fire)
  expect of(meal, fire).advice()?.ends_with("longest. Ease off the {menu.dish_at(hot).title}!")
    == true

  hold_air(edit fire, hot, [0; 4])
  pass_ticks(edit meal, fire, 29)
  expect of(meal, fire).too_hot == hot
  meal.tick(fire)
  expect of(meal, fire).too_hot is none
}

test "a hot place is no reason to ease off if its portion is burnt, or it has none" (seed: u16) {
  var fire = lit_row(), meal = Supper(seed, 0)
  pass_ticks(edit meal, fire, 4 * 60)
  order = meal.orders()[0]
  hold_air(edit fire, order.grill, [0, 0, 20, 0])
  meal.tick(fire)
  expect of(meal, fire).too_hot == if order.portions.size >= 3 { some(order.grill) } else { none }

  pass_ticks(edit meal, fire, 100)
  expect of(meal, fire).too_hot is none
}

test "the result comes when supper ends, and stays as it is while the grills burn on" {
  var fire = lit_row(), meal = Supper(1, 7559)
  for id in 0..6 { hold_air(edit fire, id, [20, 0, 0, 0]) }
  pass_ticks(edit meal, fire, 140 * 60 - 1)
  expect of(meal, fire).outcome is none

  // Each customer's first portion burns after 1, 4, 7, 10, 13, 16 and 19 seconds.
  meal.tick(fire)
  outcome = Outcome { served: 0, burnt: 210, lighting_seconds: 125, spent: report.of(fire).spent }
  expect of(meal, fire).outcome == outcome and outcome.lighting_time() == "2:05"

  hold_air(edit fire, 0, [20; 4])
  for id in 0..6 { burn_out(edit fire, id) }
  pass_ticks(edit meal, fire, 60)
  expect of(meal, fire).outcome == outcome and report.of(fire).spent > outcome.spent
}
