import ./kitchen { burn_out, land_embers, lift_ember, light }

test "the report follows the fire along the row" {
  var fire = Fire()
  land_embers(edit fire, 1, 5)
  expect of(fire).headline() == "Light the corn grill" and of(fire).warmth == 28

  // A grill that's lit out of turn is skipped, and the one before it is still wanted.
  light(edit fire, 2)
  expect of(fire).progress == :passing(0, 1)
  light(edit fire, 1)
  expect of(fire).progress == :passing(2, 3) and of(fire).headline() == "Light the cassava grill"

  for id in 3..6 { light(edit fire, id) }
  expect of(fire).headline() == "Karibu! The market is open"
}

test "the weights are in kilograms, and the report says when the fire is out" {
  var fire = Fire()
  for _ in 0..12_345 { fire.tick_grill(0, [0; 4]) }
  expect "{of(fire).unburned} {of(fire).spent}" == "88.77 1.23"

  burn_out(edit fire, 0)
  expect "{of(fire).unburned} {of(fire).spent}" == "75.00 15.00"
  expect of(fire).headline() == "The fire has gone out"
}

test "a screen reader isn't told that a grill is lit once the fire has gone out" {
  var fire = Fire()
  expect flames_in_words(of(fire).states) == "1 of 6 grills lit"

  burn_out(edit fire, 0)
  expect flames_in_words(of(fire).states) == "0 of 6 grills lit, and 1 burned out"
}

test "whenever a flame changes, so do the words for the row" (
  states: [State; 6],
  id: GrillId,
  state: State,
) {
  var changed = states
  changed[id] = state
  expect (flames_in_words(changed) == flames_in_words(states)) == (changed == states)
}

test "the fire isn't said to be out while its last embers can still light a grill" {
  var fire = Fire()
  last = List.filled_by(18, _ => lift_ember(edit fire))
  burn_out(edit fire, 0)
  expect of(fire).headline() == "The last embers are in the air"

  for id in last { fire.land(id, 1, 0) }
  expect of(fire).headline() == "Light the octopus grill"
}

test "the gauge shows the hottest place of the next grill, and not their sum" {
  var fire = Fire()
  land_embers(edit fire, 1, 2)
  land_embers(edit fire, 1, 5, place: 3)
  expect of(fire).warmth == 28
}

test "the first advice is to wave briskly" {
  expect of(Fire()).advice().starts_with("Wave the fan briskly over the coals")
}

// The first grill is never cold.
fn fire_with(states: [State; 6]) -> Fire {
  var fire = Fire()
  for id, state in states {
    if state != :cold { light(edit fire, id) }
  }

  for id, state in states {
    if state == :burned_out { burn_out(edit fire, id) }
  }

  expect of(fire).states == states
  fire
}

test "a grill with no fire beside it is called far, but keeps its gauge and can still catch" {
  var fire = fire_with([:burning, :burning, :burning, :burned_out, :cold, :cold])
  land_embers(edit fire, 4, 5)
  expect of(fire).headline() == "Light the prawn grill" and of(fire).warmth == 28
  expect of(fire).advice() == "The prawn grill is far from any fire. Try a new evening."

  light(edit fire, 4)
  expect of(fire).headline() == "Light the kingfish grill"
  expect of(fire).advice() == "The heat has to gather in one place. Watch the four vents."

  burn_out(edit fire, 4)
  expect of(fire).advice() == "The kingfish grill is far from any fire. Try a new evening."
}

test "a fire on either side of the next grill keeps the usual advice" {
  fire = fire_with(
    each(
      [:burning, :burning, :burning, :burned_out, :cold, :burning],
      [:burned_out, :burned_out, :burned_out, :burning, :cold, :cold],
    )
  )

  expect of(fire).headline() == "Light the prawn grill"
  expect of(fire).advice() == "Sweep the fan through falling embers to carry them farther."
}

test scoop_in_words {
  Scoop { grill: 1, charcoal: 500_000 } => "500 g for the corn grill"
  Scoop { grill: 0, charcoal: 499_999 } => "499 g for the mishkaki grill"
  Scoop { grill: 4, charcoal: 1000 }    => "1 g for the prawn grill"
  Scoop { grill: 5, charcoal: 999 }     => "999 mg for the kingfish grill"
}
