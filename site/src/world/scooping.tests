import ../kitchen { burn_out, lift_ember, weights }
import ../service

fn World.scooped_grills(self) -> List<GrillId> { @recent_scoops().map(it => it.scoop.grill) }

test "two minutes in, scoops go to the prawns and then the corn, and show for two seconds" {
  set_time_limit(3m)
  var world = World(1)
  world.run_for(120)
  before = copy world
  expect weights(world.fire)
    == [13_204_138, 12_322_059, 12_763_534, 12_909_473, 12_040_406, 14_422_966]
  world.scoop()
  expect weights(world.fire)
    == [13_204_138, 12_322_059, 12_763_534, 12_909_473, 12_540_406, 14_422_966]
  world.scoop()
  expect weights(world.fire)
    == [13_204_138, 12_822_059, 12_763_534, 12_909_473, 12_540_406, 14_422_966]
  expect world.fire.grills.map(bed => bed.heats) == before.fire.grills.map(bed => bed.heats)
  expect world.meal().orders() == before.meal().orders() and world.meal().orders().size == 5

  for _ in 0..119 { world.tick() }
  expect world.scooped_grills() == [4, 1]
  world.tick()
  expect world.scooped_grills().is_empty()
}

test "once the fire has gone out, asking for a scoop changes nothing and shows nothing" {
  var world = World(1)
  world.fire.drop(lift_ember(edit world.fire, charcoal: 1_900_000))
  burn_out(edit world.fire, 0)
  before = copy world.fire
  world.scoop()
  expect world.fire == before
    and world.fire.fallen == 1_900_000
    and world.recent_scoops().is_empty()
}

test "a scoop after supper leaves the result, the idle fan and the 40 seconds as they were" {
  set_time_limit(3m)
  var world = lit_world(1)
  world.finish_supper()
  outcome = service.of(world.meal()).outcome
  world.run_for(5)
  var untouched = copy world
  world.scoop()
  expect weights(world.fire).sum() == weights(untouched.fire).sum() + 500_000

  world.run_for(35)
  untouched.run_for(35)
  expect world.fan == untouched.fan and world.view() == untouched.view()
  expect outcome is not none and service.of(world.meal()).outcome == outcome
  expect world.ending.closing is none
  world.tick()
  expect world.ending.closing is not none
}

test "a scoop works while the row is being lit, and the next evening has no trace of it" {
  var world = World(1)
  world.run_for(10)
  world.close()
  world.scoop()
  expect world.scooped_grills() == [0] and world.fire.fallen == 0

  for _ in 0..45 { world.tick() }
  var fresh = World(2)
  fresh.tick()
  expect world.seed == 2 and world.fire == fresh.fire and world.recent_scoops().is_empty()
}
