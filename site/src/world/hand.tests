test "waving the fan over the coals brightens them, and spends more charcoal" {
  var near = World(1), far = World(1)
  near.wave_fan(vec2(0, -1.1), 2)
  far.wave_fan(vec2(0, -4), 2)
  expect near.fire.grills[0].peak_heat() > 1100
  expect far.fire.grills[0].peak_heat() == grill.resting_heat
  expect near.fire.spent > far.fire.spent * 3
}

test "a fan at one end of a bed brightens that end" {
  var world = World(1)
  for _ in 0..120 {
    hold_fan(edit world, vec2(0.8, -0.92), is_fluttering: true)
    world.tick()
  }

  heats = world.fire.grills[0].heats
  expect heats[3] > heats[0] + 300
}

test "taking the fan from afar makes no gust on the way" {
  var world = World(1)
  hold_fan(edit world, vec2(3, -1.1))
  for _ in 0..10 {
    world.tick()
    expect world.wind.at(world.fan.at).stir == 0
  }
}

test "the keys can't carry the fan out of the window" {
  (heading, corner) = each((vec2(-1, -1), vec2(0, 0)), (vec2(1, 1), vec2(1, 1)))
  var world = World(1)
  for _ in 0..240 {
    world.nudge_hand(heading, is_fluttering: false)
    world.tick()
  }

  expect (world.fan.at - world.view().top_left - corner * world.view().size).length() < 0.05
}

test "a fan that's held still does nothing, until it's fluttered" {
  var world = World(1)
  for is_fluttering in [false, true] {
    for _ in 0..120 {
      hold_fan(edit world, vec2(-0.8, -1), is_fluttering)
      world.tick()
    }

    expect (world.fire.grills[0].peak_heat() > 900) == is_fluttering
  }
}

test "waving over the first grill lights the second, and waving at the sky doesn't" {
  var near = World(1), far = World(1)
  near.wave_fan(vec2(0, -1.1), 20)
  far.wave_fan(vec2(0, -4.4), 20)
  expect near.fire.grills[1].state == :burning
  expect far.fire.grills[1].state == :cold
}

test "however the fan moves, each live ember is in the air exactly once" (
  moves: List<(u8, u8, Bool)>,
) {
  var world = World(1)
  for (x, y, is_fluttering) in moves {
    world.move_hand(Hand { at: vec2(F32(x), F32(y)) / 255, is_fluttering })
    for _ in 0..10 { world.tick() }
    flying = world.sparks.flying
    expect flying.map(spark => spark.id).sorted() == world.fire.embers.keys().sorted()
    expect flying.all(spark => spark.at.is_finite())
  }
}

test "the fan stays with the player until they've kept still for eight seconds" {
  var world = World(1)
  hold_fan(edit world, vec2(3, -4))
  world.run_for(8)
  expect (world.fan.at - vec2(3, -4)).length() < 0.01

  for _ in 0..15 { world.tick() }
  expect (world.fan.at - vec2(3, -4)).length() > 0.3

  world.run_for(4)
  expect (world.fan.at - row.bed_center(0)).length() < 1.5
}

test "the idle fan leaves the first cold grill alone for ten seconds" {
  var world = World(each(1, 2, 3))
  world.run_for(10)
  expect world.lit_count() == 1 and not world.sparks.exposure.kept.is_empty()
}
