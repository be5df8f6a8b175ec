import ./kitchen { burn_out, burn_to_ash, land_embers, lift_ember, light, weights }

fn Fire.spill(edit self, charcoal: Milligrams) { @drop(lift_ember(edit self, charcoal)) }

// The rest goes up as one ember, which stays in the air.
fn Fire.leave_only(edit self, id: GrillId, charcoal: Milligrams) {
  _ = lift_ember(edit self, charcoal: @grills[id].charcoal - charcoal, from: id)
}

fn Fire.ticks_to_burn_out(edit self, id: GrillId) -> Int {
  var ticks = 0
  while @grills[id].state == :burning {
    @tick_grill(id, [0; place_count])
    ticks += 1
  }

  ticks
}

test "an evening begins with 90 kg, and only the first grill gives embers" {
  var fire = Fire()
  expect fire.unburned() == 90_000_000
  expect fire.lift(1, 0, 1000) is none
  expect fire.lift(0, 0, 1000) is not none
}

test "both pieces of a split ember burn, and all of it ends up spent" {
  var fire = Fire()
  whole = lift_ember(edit fire, charcoal: 1000)
  chip = fire.split(whole, 300) else panic("it's large enough")
  for _ in 0..100 {
    fire.tick_ember(whole, 10)
    fire.tick_ember(chip, 10)
  }

  expect fire.embers.size == 0
  expect (fire.spent, fire.fallen) == (1000, 0)
}

test "a dead ember can't be fanned, split or landed back to life" {
  var fire = Fire()
  id = lift_ember(edit fire, charcoal: 1000)
  while fire.embers.has(id) { fire.tick_ember(id, 0) }
  expect fire.fallen > 900

  before = copy fire
  fire.tick_ember(id, 20)
  expect fire.split(id, 10) is none
  fire.land(id, 1, 0)
  expect fire == before
}

test "eighteen embers from a resting grill light another, if they land together" {
  var fire = Fire()
  for _ in 0..18 {
    expect fire.grills[1].state == :cold
    land_embers(edit fire, 1, 1, place: 3)
  }

  expect fire.grills[1].state == :burning
  expect fire.grills[1].charcoal == charcoal_per_grill + 18_000
}

test "a grill that has burned out stays out, and keeps what lands in it unburned" {
  var fire = Fire()
  light(edit fire, 1)
  burn_out(edit fire, 1)

  spent = fire.spent
  for _ in 0..30 {
    land_embers(edit fire, 1, 1)
    fire.tick_grill(1, [20; place_count])
  }

  expect fire.grills[1].state == :burned_out and fire.lift(1, 0, 1000) is none
  expect (fire.grills[1].charcoal, fire.spent) == (30_000, spent)
}

test "a grill that has burned out and gone dark doesn't glow again" {
  var fire = Fire()
  light(edit fire, 1)
  burn_to_ash(edit fire, 1)

  land_embers(edit fire, 1, 30)
  expect fire.grills[1].peak_heat() == 0
}

test "a scoop goes to the burning grill that has least, and the leftmost wins a tie" {
  var fire = Fire()
  for id in [1, 2] {
    light(edit fire, id)
    fire.leave_only(id, 4_000_000)
  }

  fire.spill(2_000_000)
  burn_out(edit fire, 0)
  for (id, corn, octopus) in [(1, 4500, 4000), (2, 4500, 4500), (1, 5000, 4500)] {
    expect fire.scoop() == Scoop { grill: id, charcoal: 500_000 }
    expect weights(fire) == [0, corn, octopus, 15_000, 15_000, 15_000].map(grams => grams * 1000)
  }

  expect fire.fallen == 500_000
}

test "a cold grill gets no scoop, even when it has less than the burning one" {
  var fire = Fire()
  light(edit fire, 3)
  fire.spill(1_000_000)
  burn_out(edit fire, 0)
  expect fire.grills[3].charcoal > fire.grills[1].charcoal and fire.scoop()?.grill == 3
}

test "a scoop burns like the rest of the bed, and so lasts 5,000 ticks in still air" {
  var fire = Fire()
  fire.spill(1_000_000)
  fire.leave_only(0, 1000)
  var scooped = copy fire
  _ = scooped.scoop()
  expect fire.ticks_to_burn_out(0) == 10 and scooped.ticks_to_burn_out(0) == 5010
}

test "a fire that has gone out gets no scoop" {
  var fire = Fire()
  fire.spill(1_900_000)
  burn_out(edit fire, 0)
  before = copy fire
  expect fire.scoop() is none and fire == before
}

test "a scoop takes no more than has fallen, and there's none when nothing has" {
  (fallen, taken) = each((1, 1), (499_999, 499_999), (500_000, 500_000), (500_001, 500_000))
  var fire = Fire()
  expect fire.scoop() is none and fire == Fire()

  fire.spill(fallen)
  expect fire.scoop()?.charcoal == taken and fire.fallen == fallen - taken
  expect (fire.scoop() is none) == (fallen == taken)
  expect fire.fallen == 0 and fire.grills[0].charcoal == 15_000_000
}
