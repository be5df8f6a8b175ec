import ./ember { Air }
import ./fire { Fire }
import ./kitchen { burn_out, hold_air, lit_row, pass_ticks }
import ./menu
import ./words { cooking_advice }

test "it says to ease off while anyone's portion is too hot, and for half a second after" {
  var fire = lit_row(), meal = Supper(1, 0)
  pass_ticks(edit meal, fire, 12 * 60)
  hot = meal.orders()[each(0..3)].grill
  hold_air(edit fire, hot, [20, 0, 0, 0])
  meal.tick(fire)
  expect cooking_advice(of(meal))?.ends_with("longest. Ease off the {menu.dish_at(hot).title}!")
    == true

  hold_air(edit fire, hot, [0; 4])
  pass_ticks(edit meal, fire, 29)
  expect of(meal).too_hot == hot
  meal.tick(fire)
  expect of(meal).too_hot is none
}

// A spell of one fire lasts some ticks, or until raw food is next put on a grill.
type Length = ticks(u8) | until_raw_food
data Spell { hot_grills: [Bool; 6], hot_places: [Bool; 4], length: Length }
type Spells = List<Spell> where it.size <= 12

fn Spell.fire(self) -> Fire {
  var fire = lit_row(), airs: [Air; 4] = [0; 4]
  for place, is_hot in @hot_places {
    if is_hot { airs[place] = 20 }
  }

  for id, is_hot in @hot_grills {
    if is_hot { hold_air(edit fire, id, airs) }
  }

  fire
}

fn has_food_over_1200(order: Order, fire: Fire) -> Bool {
  any place, food in order.portions {
    food is :cooking(_, _) and fire.grills[order.grill].heats[place] > 1200
  }
}

test "however the heat comes and goes, the earliest order that was too hot lately is warned of" (
  seed: u16,
  spells: Spells,
) {
  var meal = Supper(seed, 0), warned_until = List.filled(30, 0)
  for spell in spells {
    fire = spell.fire()
    for _ in 0..if spell.length is :ticks(count) { Int(count) } else { 240 } {
      before = copy meal.customers
      meal.tick(fire)

      var wanted: GrillId? = none, has_raw_food = false
      for id, who in meal.customers {
        order = who.order() else continue
        if has_food_over_1200(order, fire)
            or (before[id] is :waiting(was) and has_food_over_1200(was, fire)) {
          warned_until[id] = meal.ticks + 30
        }

        if wanted is none and meal.ticks < warned_until[id] { wanted = order.grill }
        if order.portions.has(:cooking(0, 0)) { has_raw_food = true }
      }

      expect of(meal).too_hot == wanted
      if spell.length == :until_raw_food and has_raw_food { break }
    }
  }
}

test "a hot place is no reason to ease off if its portion is burnt, or it has none" (seed: u16) {
  var fire = lit_row(), meal = Supper(seed, 0)
  pass_ticks(edit meal, fire, 4 * 60)
  order = meal.orders()[0]
  hold_air(edit fire, order.grill, [0, 0, 20, 0])
  meal.tick(fire)
  expect of(meal).too_hot == if order.portions.size >= 3 { some(order.grill) } else { none }

  pass_ticks(edit meal, fire, 100)
  expect of(meal).too_hot is none
}

test "the result comes when supper ends, and stays as it is while the grills burn on" {
  var fire = lit_row(), meal = Supper(1, 7559)
  for id in 0..6 { hold_air(edit fire, id, [20, 0, 0, 0]) }
  pass_ticks(edit meal, fire, 140 * 60 - 1)
  expect of(meal).outcome is none

  // Each customer's first portion burns after 1, 4, 7, 10, 13, 16 and 19 seconds.
  meal.tick(fire)
  outcome = Outcome { served: 0, burnt: 210, lighting_seconds: 125, spent: report.of(fire).spent }
  expect of(meal).outcome == outcome and outcome.lighting_time() == "2:05"

  hold_air(edit fire, 0, [20; 4])
  for id in 0..6 { burn_out(edit fire, id) }
  pass_ticks(edit meal, fire, 60)
  expect of(meal).outcome == outcome and report.of(fire).spent > outcome.spent
}
