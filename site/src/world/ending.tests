import ../kitchen { burn_out, light }

test "an evening that's over fades into a new one, with fresh charcoal" {
  var world = gone_out_world()
  world.run_for(40)
  expect world.progress() == :gone_out and world.brightness() == 1

  for _ in 0..30 { world.tick() }
  expect world.brightness() < 0.5

  for _ in 0..15 { world.tick() }
  expect world.progress() == :passing(0, 1) and world.brightness() < 0.05
  expect world.fire.spent == 100 and world.sparks.exposure.kept.is_empty()

  world.run_for(1)
  expect world.brightness() == 1
}

test "a lit row that's left alone gives way to a different evening, in the same window" {
  set_time_limit(3m)
  var world = lit_world(1)
  world.resize(0.5)
  world.finish_supper()
  world.run_for(40)
  expect world.progress() == :all_lit and world.brightness() == 1

  world.run_for(1)
  expect world.progress() == :passing(0, 1) and world.lit_for(1) is none
  expect world.seed == 2 and world.view().size.x == world.view().size.y * 0.5
}

test "an evening whose six grills have all burned out fades as any other does" {
  set_time_limit(3m)
  var world = World(1)
  for id in 1..6 { light(edit world.fire, id, from: id - 1) }
  for id in 0..6 { burn_out(edit world.fire, id) }
  world.run_for(40)
  expect world.seed == 1 and world.brightness() == 1
  world.run_for(1)
  expect world.seed == 2
}

test "an evening doesn't close while someone is playing" {
  set_time_limit(3m)
  var world = gone_out_world()
  world.wave_fan(vec2(3, -2), 320)
  expect world.progress() == :gone_out
}

test "an evening that nobody touched is lit at 96 seconds, and fades 40 seconds after supper" {
  set_time_limit(3m)
  var world = lit_world(1)
  expect world.time().floor() == 96 and world.seconds_lingered() == 40
}

test "one touch keeps an evening for five minutes, and the next for only 40 seconds" {
  set_time_limit(3m)
  var world = World(1)
  for _ in 0..30 { world.tick() }
  hold_fan(edit world, vec2(3, -4))
  expect world.seconds_lingered() == 300 and world.seed == 1

  world.run_for(1)
  expect world.seed == 2 and world.seconds_lingered() == 40
}

test "taking the fan when the evening is over starts five minutes afresh, once it's let go" {
  set_time_limit(3m)
  var world = gone_out_world()
  for wait in [35, 290] {
    world.run_for(wait)
    world.nudge_hand(vec2(1, 0), is_fluttering: false)
  }

  expect world.seconds_lingered() == 8 + 300 and world.seed == 1
}

test "an evening that begins with the fan in the player's hand has been played" {
  set_time_limit(3m)
  var world = World(1)
  hold_fan(edit world, vec2(3, -4))
  world.close()
  world.run_for(1)
  expect world.seed == 2 and world.seconds_lingered() == 300
}

test "asking for the whole row or resizing the window isn't having the fan" {
  var world = gone_out_world()
  world.show_whole_row(true)
  world.resize(0.5)
  expect world.seconds_lingered() == 40
}

test "asking again during the fade neither puts off the new evening nor ends it" {
  var world = World(1)
  world.run_for(10)
  world.close()
  for _ in 0..30 { world.tick() }
  world.close()
  for _ in 30..44 { world.tick() }
  expect world.seed == 1
  world.tick()
  expect world.seed == 2

  world.run_for(5)
  expect world.seed == 2 and world.time() > 5 and world.brightness() == 1
}

test "a player who's fluttering the fan still has it when a new evening begins" {
  var world = World(1)
  hold_fan(edit world, vec2(3, -4), is_fluttering: true)
  world.close()
  world.run_for(3)
  expect world.time() < 3 and (world.fan.at - vec2(3, -4)).length() < 0.01
}

test "a hand that's still as a new evening begins doesn't fan its first grill" {
  var world = World(1)
  hold_fan(edit world, vec2(0.6, -1.1))
  world.close()
  for _ in 0..70 { world.tick() }
  expect world.seed == 2 and world.fire.grills[0].peak_heat() == grill.resting_heat
}
