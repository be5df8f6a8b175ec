fn lift_ember(edit fire: Fire, charcoal: Milligrams) -> EmberId {
  fire.lift(0, 0, charcoal) else panic("the first grill is lit")
}

test "an evening begins with 90 kg, and only the first grill gives embers" {
  var fire = Fire()
  expect fire.unburned() == 90_000_000
  expect fire.lift(1, 0, 1000) is none
  expect fire.lift(0, 0, 1000) is not none
}

test "both pieces of a split ember burn, and all of it ends up spent" {
  var fire = Fire()
  whole = lift_ember(edit fire, 1000)
  chip = fire.split(whole, 300) else panic("it's large enough")
  for _ in 0..100 {
    fire.tick_ember(whole, 10)
    fire.tick_ember(chip, 10)
  }

  expect fire.embers.size == 0
  expect (fire.spent, fire.fallen) == (1000, 0)
}

test "a dead ember can't be fanned, split or landed back to life" {
  var fire = Fire()
  id = lift_ember(edit fire, 1000)
  while fire.embers.has(id) { fire.tick_ember(id, 0) }
  expect fire.fallen > 900

  before = copy fire
  fire.tick_ember(id, 20)
  expect fire.split(id, 10) is none
  fire.land(id, 1, 0)
  expect fire == before
}

test "eighteen embers from a resting grill light another, if they land together" {
  var fire = Fire()
  for _ in 0..18 {
    expect fire.grills[1].state == :cold
    fire.land(lift_ember(edit fire, 1000), 1, 3)
  }

  expect fire.grills[1].state == :burning
  expect fire.grills[1].charcoal == charcoal_per_grill + 18_000
}

test "a grill that has burned out stays out, and keeps what lands in it unburned" {
  var fire = Fire()
  for _ in 0..18 { fire.land(lift_ember(edit fire, 1000), 1, 0) }
  while fire.grills[1].state == :burning { fire.tick_grill(1, [20; place_count]) }

  spent = fire.spent
  for _ in 0..30 {
    fire.land(lift_ember(edit fire, 1000), 1, 0)
    fire.tick_grill(1, [20; place_count])
  }

  expect fire.grills[1].state == :burned_out and fire.lift(1, 0, 1000) is none
  expect (fire.grills[1].charcoal, fire.spent) == (30_000, spent)
}

test "a grill that has burned out and gone dark doesn't glow again" {
  var fire = Fire()
  for _ in 0..18 { fire.land(lift_ember(edit fire, 1000), 1, 0) }
  while fire.grills[1].peak_heat() > 0 { fire.tick_grill(1, [20; place_count]) }

  for _ in 0..30 { fire.land(lift_ember(edit fire, 1000), 1, 0) }
  expect fire.grills[1].peak_heat() == 0
}
