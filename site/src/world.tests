fn World.hold_fan(edit self, at: Vec2, is_fluttering: Bool = false) {
  @move_hand(Hand { at: (at - @view().top_left) / @view().size, is_fluttering })
}

// Waves the fan from side to side, twice a second.
fn World.wave_fan(edit self, center: Vec2, seconds: Int) {
  for tick in 0..seconds * 60 {
    @hold_fan(center + vec2((F32(tick) * 0.21).sin() * 0.6, 0))
    @tick()
  }
}

test "waving the fan over the coals brightens them, and spends more charcoal" {
  var near = World(), far = World()
  near.wave_fan(vec2(0, -1.1), 2)
  far.wave_fan(vec2(0, -4), 2)
  expect near.fire.grills[0].peak_heat() > 1100
  expect far.fire.grills[0].peak_heat() == grill.resting_heat
  expect near.fire.spent > far.fire.spent * 3
}

test "a fan that's held still does nothing, until it's fluttered" {
  var world = World()
  for is_fluttering in [false, true] {
    for _ in 0..120 {
      world.hold_fan(vec2(-0.8, -1), is_fluttering)
      world.tick()
    }

    expect (world.fire.grills[0].peak_heat() > 900) == is_fluttering
  }
}

test "waving over the first grill lights the second, and waving at the sky doesn't" {
  var near = World(), far = World()
  near.wave_fan(vec2(0, -1.1), 20)
  far.wave_fan(vec2(0, -4.4), 20)
  expect near.fire.grills[1].state == :burning
  expect far.fire.grills[1].state == :cold
}

test "however the fan moves, each live ember is in the air exactly once" (
  moves: List<(u8, u8, Bool)>,
) {
  var world = World()
  for (x, y, is_fluttering) in moves {
    world.move_hand(Hand { at: vec2(F32(x), F32(y)) / 255, is_fluttering })
    for _ in 0..10 { world.tick() }
    flying = world.sparks.flying
    expect flying.map(spark => spark.id).sorted() == world.fire.embers.keys().sorted()
    expect flying.all(spark => spark.at.is_finite())
  }
}
