import ./kitchen { burn_out, land_embers, lift_ember, light, lit_row, pass_ticks }
import ./supper { Supper }

pub fn headline_for(fire: Fire) -> Text { headline(report.of(fire)) }

pub fn advice_for(fire: Fire) -> Text { advice(report.of(fire), none) }

fn flames_for(fire: Fire, meal: Supper) -> Text {
  flames(report.of(fire).states, service.of(meal).waited_at)
}

// The first grill is never cold.
fn fire_with(states: [State; 6]) -> Fire {
  var fire = Fire()
  for id, state in states {
    if state != :cold { light(edit fire, id) }
  }

  for id, state in states {
    if state == :burned_out { burn_out(edit fire, id) }
  }

  expect report.of(fire).states == states
  fire
}

test "the headline follows the fire along the row" {
  var fire = Fire()
  land_embers(edit fire, 1, 5)
  expect headline_for(fire) == "Light the corn grill" and report.of(fire).warmth == 28

  // A grill that's lit out of turn is skipped, and the one before it is still wanted.
  light(edit fire, 2)
  expect report.of(fire).progress == :passing(0, 1)
  light(edit fire, 1)
  expect report.of(fire).progress == :passing(2, 3)
    and headline_for(fire) == "Light the cassava grill"

  for id in 3..6 { light(edit fire, id) }
  expect headline_for(fire) == "Karibu! The market is open"
}

test "the headline says when the fire is out" {
  var fire = Fire()
  burn_out(edit fire, 0)
  expect headline_for(fire) == "The fire has gone out"
}

test "the fire isn't said to be out while its last embers can still light a grill" {
  var fire = Fire()
  last = List.filled_by(18, _ => lift_ember(edit fire))
  burn_out(edit fire, 0)
  expect headline_for(fire) == "The last embers are in the air"

  for id in last { fire.land(id, 1, 0) }
  expect headline_for(fire) == "Light the octopus grill"
}

test "the first advice is to wave briskly" {
  expect advice_for(Fire()).starts_with("Wave the fan briskly over the coals")
}

test "a grill with no fire beside it is called far, but keeps its gauge and can still catch" {
  var fire = fire_with([:burning, :burning, :burning, :burned_out, :cold, :cold])
  land_embers(edit fire, 4, 5)
  expect headline_for(fire) == "Light the prawn grill" and report.of(fire).warmth == 28
  expect advice_for(fire) == "The prawn grill is far from any fire. Try a new evening."

  light(edit fire, 4)
  expect headline_for(fire) == "Light the kingfish grill"
  expect advice_for(fire) == "The heat has to gather in one place. Watch the four vents."

  burn_out(edit fire, 4)
  expect advice_for(fire) == "The kingfish grill is far from any fire. Try a new evening."
}

test "a fire on either side of the next grill keeps the usual advice" {
  fire = fire_with(
    each(
      [:burning, :burning, :burning, :burned_out, :cold, :burning],
      [:burned_out, :burned_out, :burned_out, :burning, :cold, :cold],
    )
  )

  expect headline_for(fire) == "Light the prawn grill"
  expect advice_for(fire) == "Sweep the fan through falling embers to carry them farther."
}

test "the advice names the dish of whoever has waited longest, and then the next one's" (
  seed: u16,
) {
  fire = lit_row()
  var meal = Supper(seed, 0)
  expect cooking_advice(service.of(meal)) is none and flames_for(fire, meal) == "6 of 6 grills lit"
  expect advice(report.of(fire), service.of(meal)).ends_with("Fan any grill you like.")

  pass_ticks(edit meal, fire, 20 * 60)
  for id in 0..3 {
    order = meal.customers[id].order() else panic("they're still waiting")
    dish = ["mishkaki", "corn", "octopus", "cassava", "prawn", "kingfish"][order.grill]
    expect advice(report.of(fire), service.of(meal))
      == "The {dish} order has waited longest. Fan it steadily."
    expect flames_for(fire, meal).starts_with("6 of 6 grills lit. Orders waiting: {dish}, ")
    pass_ticks(edit meal, fire, 4 * 60)
  }
}

test "a screen reader isn't told that a grill is lit once the fire has gone out" {
  var fire = Fire()
  expect flames(report.of(fire).states, []) == "1 of 6 grills lit"

  burn_out(edit fire, 0)
  expect flames(report.of(fire).states, []) == "0 of 6 grills lit, and 1 burned out"
}

test "whenever a flame changes, so do the words for the row" (
  states: [State; 6],
  id: GrillId,
  state: State,
) {
  var changed = states
  changed[id] = state
  expect (flames(changed, []) == flames(states, [])) == (changed == states)
}

test scoop {
  Scoop { grill: 1, charcoal: 500_000 } => "500 g for the corn grill"
  Scoop { grill: 0, charcoal: 499_999 } => "499 g for the mishkaki grill"
  Scoop { grill: 4, charcoal: 1000 }    => "1 g for the prawn grill"
  Scoop { grill: 5, charcoal: 999 }     => "999 mg for the kingfish grill"
}
