fn ticks_alive(charcoal: Milligrams, air: Air) -> Int {
  var ember = Ember { charcoal, heat: 1000 }, ticks = 0
  while ember.is_alive() {
    ember = ember.after_tick(air)
    ticks += 1
  }

  ticks
}

test "a gale uses an ember up sooner than a breeze does" {
  expect ticks_alive(1200, 4) == 200
  expect ticks_alive(1200, 18) == 60
}

test "a light ember dies before a heavy one" {
  expect ticks_alive(400, 6) == 50
  expect ticks_alive(4000, 6) == 500
}

test "in still air even a heavy ember goes dark within a second" {
  expect ticks_alive(4000, 0) < 60
}

test "a crumb brings less heat than a lump, and a dead ember brings none" {
  expect Ember { charcoal: 2000, heat: 800 }.warmth() == 80
  expect Ember { charcoal: 20, heat: 800 }.warmth() == 11
  expect Ember { charcoal: 2000, heat: 299 }.warmth() == 0
}
