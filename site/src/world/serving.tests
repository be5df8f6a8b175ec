import ../kitchen { burn_out, hold_air, light }
import ../service { Outcome }
import ../supper { Counts }
import ../words { cooking_advice, headline_for }

// Waves 10 cm over the middle of the grill of whoever has waited longest, all through supper.
fn supper_by_hand(seed: u16, waves_per_second: F32, reach: F32) -> Supper {
  var world = lit_world(seed), tended: GrillId = 4
  world.resize(960 / F32(600))
  while not world.meal().has_ended() {
    tended = world.meal().orders().first()?.grill else tended
    swing = (world.time() * waves_per_second * 6.2832).sin() * reach
    hold_fan(edit world, row.bed_center(tended) + vec2(swing, -0.1))
    world.tick()
  }

  world.meal()
}

// Evening 1 is left alone, and this is its advice on each of those ticks.
fn advice_on_ticks(first: Int, last: Int) -> List<Text> {
  var world = World(1), said = List<Text>()
  while world.ticks < last {
    world.tick()
    if world.ticks >= first { said.push(cooking_advice(service.of(world.meal())) else "") }
  }

  said
}

test "supper begins when the last cold grill catches, even if another has burned out by then" {
  var world = World(1)
  for id in 1..5 { light(edit world.fire, id, from: id - 1) }
  burn_out(edit world.fire, 0)
  world.tick()
  expect world.supper is none

  light(edit world.fire, 5, from: 4)
  world.tick()
  expect world.meal().counts().to_come == 30
}

test "a fire that goes out before the row is lit has no supper" {
  var world = gone_out_world()
  world.run_for(10)
  expect world.supper is none
}

test "a new evening has none of the last one's supper" {
  set_time_limit(3m)
  var world = lit_world(1)
  world.hold_fan_aloft(12 * 60)
  expect world.meal().counts().waiting == 3

  world.close()
  world.run_for(1)
  expect world.supper is none and world.fire.unburned() + world.fire.spent == 90_000_000
}

test "left alone, evening 1 ends as README.md says, and evening 2 then serves 17" {
  set_time_limit(3m)
  var world = lit_world(1)
  world.finish_supper()
  expect world.ticks == 14_117
  expect service.of(world.meal()).outcome
    == Outcome { served: 16, burnt: 3, lighting_seconds: 60 + 36, spent: 20.58 }

  while world.seed == 1 or world.supper is none { world.tick() }
  world.finish_supper()
  expect service.of(world.meal()).outcome
    == Outcome { served: 17, burnt: 3, lighting_seconds: 120 + 27, spent: 23.81 }
}

test "untouched evenings light the row on the ticks that they always have, and serve 10 to 25" {
  set_time_limit(5m)
  seed = each(1..13)
  tick = [5802, 8871, 7263, 9609, 8857, 7989, 7901, 10_546, 6154, 6786, 7929, 8924][seed - 1]
  var world = lit_world(u16(seed))
  expect world.ticks == tick and world.meal().lighting_ticks == tick and world.meal().ticks == 0

  world.finish_supper()
  expect 10 <= world.meal().counts().served <= 25 and world.seconds_lingered() == 40
}

test "with the fan kept in the sky nobody is served, and supper ends at 140 seconds" {
  set_time_limit(3m)
  var world = lit_world(1)
  world.hold_fan_aloft(10 * 60)
  expect world.meal().counts() == Counts { served: 0, waiting: 2, left_hungry: 0, to_come: 28 }
  world.hold_fan_aloft(16 * 60)
  expect world.meal().counts() == Counts { served: 0, waiting: 5, left_hungry: 1, to_come: 24 }
  world.hold_fan_aloft(114 * 60 - 1)
  expect not world.meal().has_ended()

  world.hold_fan_aloft(1)
  spent = world.fire.spent
  expect world.meal().counts() == Counts { served: 0, waiting: 0, left_hungry: 30, to_come: 0 }
  expect world.meal().burnt == 0 and world.meal().spent_by_end == spent

  world.hold_fan_aloft(60 * 60)
  expect world.fire.spent > spent and world.meal().spent_by_end == spent
}

test "a steady wave serves nearly everyone, and a frantic one serves fewer and burns the food" {
  set_time_limit(5m)
  seed = each(u16(1), 2)
  (steady, frantic) = (supper_by_hand(seed, 1, 0.8), supper_by_hand(seed, 2, 0.6))
  expect steady.counts().served >= 27 and steady.burnt <= 5
  expect frantic.counts().served < steady.counts().served and frantic.burnt >= 20
}

test "when the last grill burns out in supper, the panel says so and has the result" {
  set_time_limit(3m)
  var world = lit_world(1)
  while world.meal().counts().served < 6 { world.tick() }
  for id in 0..6 { burn_out(edit world.fire, id) }
  world.tick()

  shown = service.of(world.meal())
  expect headline_for(world.fire) == "The last grill has burned out"
  expect shown.counts == Counts { served: 6, waiting: 0, left_hungry: 24, to_come: 0 }
  expect shown.outcome?.served == 6
    and cooking_advice(shown) is none
    and world.seconds_lingered() == 40
}

test "dark smoke rises from a portion while it's too hot, and from no other" {
  var world = hurried_to_supper(1, 1.6)
  world.hold_fan_aloft(5 * 60)
  expect world.smoke.puffs.all(puff => not puff.is_dark)

  id = world.meal().orders()[0].grill
  for is_burnt in [false, true] {
    for _ in 0..60 {
      hold_air(edit world.fire, id, [20, 0, 0, 0])
      world.hold_fan_aloft(1)
    }

    fresh = world.smoke.puffs.filter(puff => puff.is_dark and puff.age < 0.2)
    expect fresh.is_empty() == is_burnt
    expect fresh.all(puff => (puff.at.x - row.place_center(id, 0).x).abs() < 0.15)
  }
}

test "the kingfish's warning stays without a break until half a second after it's last too hot" {
  set_time_limit(3m)
  said = advice_on_ticks(8681, 8727)
  expect said[0].ends_with("Fan it steadily.") and said[46].ends_with("Fan it steadily.")
  expect said.count(words => words.ends_with("Ease off the kingfish!")) == 45
}

test "the prawn's warning goes when its customer does" {
  set_time_limit(3m)
  said = advice_on_ticks(8358, 8366)
  expect said[0] == "The prawn order has waited longest. Fan it steadily."
  expect said[1..8].all(words => words.ends_with("Ease off the prawn!"))
  expect said[8] == "The kingfish order has waited longest. Fan it steadily."
}
