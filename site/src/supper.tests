import ./kitchen { burn_out, hold_air, lit_row, pass_ticks }
import ./portion { Portion, raw }

fn Supper.tally(self) -> (Int, Int, Int, Int) {
  (@counts().served, @counts().waiting, @counts().left_hungry, @counts().to_come)
}

// A supper whose first customer has just come, and has these portions on the first grill.
fn with_first_order(portions: List<Portion>) -> Supper {
  var meal = Supper(1, 0)
  pass_ticks(edit meal, lit_row(), 240)
  meal.customers[0] = :waiting(Order { grill: 0, portions, placed_at: 240 })
  meal
}

test "customers come every 4 seconds and leave after 20, until supper ends at 140" (seed: u16) {
  fire = lit_row()
  var meal = Supper(seed, 0)
  for (tick, tally) in [
    (239, (0, 0, 0, 30)),
    (240, (0, 1, 0, 29)),
    (600, (0, 2, 0, 28)),
    (1439, (0, 5, 0, 25)),
    (1440, (0, 5, 1, 24)),
    (8399, (0, 1, 29, 0)),
    (8400, (0, 0, 30, 0)),
  ] {
    pass_ticks(edit meal, fire, tick - meal.ticks)
    expect meal.tally() == tally and meal.has_ended() == (tick == 8400)
  }
}

fn first_order(seed: Int, fire: Fire) -> Order {
  var meal = Supper(seed, 0)
  pass_ticks(edit meal, fire, 240)
  meal.orders()[0]
}

test "the evening's number picks any grill and one to four portions, about equally often" {
  fire = lit_row()
  orders = List.filled_by(1200, seed => first_order(seed, fire))
  expect first_order(7, fire) == orders[7]
  for id in 0..6 {
    for size in 1..=4 {
      expect 25 < orders.count(order => order.grill == id and order.portions.size == size) < 75
    }
  }
}

test "each portion cooks over its own place, and the customer waits for the last" {
  var fire = lit_row(), meal = with_first_order([raw, raw, raw])
  hold_air(edit fire, 0, [20, 0, 10, 20])
  expect fire.grills[0].heats == [1545, 560, 1045, 1545]
  pass_ticks(edit meal, fire, 60)
  expect meal.orders()[0].portions == [:burnt(0), :cooking(3600, 0), :cooking(32_700, 0)]

  // The burnt one is replaced after 120 ticks, and the new one needs 276.
  hold_air(edit fire, 0, [0; 4])
  hold_air(edit fire, 0, [10; 4])
  pass_ticks(edit meal, fire, 395)
  expect meal.orders()[0].portions == [:cooking(149_875, 0), :done, :done]
  meal.tick(fire)
  expect meal.customers[0] is :served(order, 696) and order.portions == [:done, :done, :done]
  expect meal.burnt == 1
}

test "serving wins a tie with running out of patience" {
  (points, outcome) = each((Int(78_000), (1, 5, 0, 24)), (77_999, (0, 5, 1, 24)))
  var meal = with_first_order([:cooking(points, 0)])
  pass_ticks(edit meal, lit_row(), 1200)
  expect meal.tally() == outcome
}

test "serving wins a tie with the grill burning out" {
  (points, outcome) = each((Int(149_940), (1, 0, 0, 29)), (149_939, (0, 0, 1, 29)))
  var fire = lit_row(), meal = with_first_order([:cooking(points, 0)])
  burn_out(edit fire, 0, air: 0)
  meal.tick(fire)
  expect meal.tally() == outcome
}

test "with two of three portions done as the grill burns out, they leave, and nobody picks it again" {
  var fire = lit_row(), meal = with_first_order([:done, :done, raw])
  burn_out(edit fire, 0)
  while not meal.has_ended() {
    meal.tick(fire)
    expect meal.customers[0] == :left_hungry(0, 241)
    expect meal.orders().all(order => order.grill != 0)
  }
}

test "with one grill burning, whoever finds it taken leaves at once, until the tick that it's left" {
  var fire = lit_row(), meal = Supper(1, 0)
  for id in 0..5 { burn_out(edit fire, id) }
  pass_ticks(edit meal, fire, 480)
  expect meal.tally() == (0, 1, 1, 28) and meal.customers[1] == :left_hungry(none, 480)

  pass_ticks(edit meal, fire, 960)
  expect meal.tally() == (0, 1, 5, 24) and meal.customers[5].order()?.grill == 5
}

test "if the last grill burns out with 6 served, supper ends with 24 left hungry" {
  var fire = lit_row(), meal = Supper(1, 0)
  for id in 0..6 { hold_air(edit fire, id, [10; 4]) }
  while meal.counts().served < 6 { meal.tick(fire) }
  for id in 0..6 { burn_out(edit fire, id) }
  meal.tick(fire)
  expect meal.tally() == (6, 0, 24, 0) and meal.spent_by_end == fire.spent
}
