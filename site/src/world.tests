// The helpers that the parts' tests share, and then the tests of the fire through a whole evening.
import ./fire { GrillId }
import ./kitchen { burn_out, hold_air, lift_ember, light, weights }
import ./report
import ./service { Outcome }
import ./supper { Counts }

// `at` is a place on the quay, in meters.
pub fn hold_fan(edit world: World, at: Vec2, is_fluttering: Bool = false) {
  world.move_hand(Hand { at: world.to_window(at), is_fluttering })
}

// Waves the fan from side to side, twice a second.
fn World.wave_fan(edit self, center: Vec2, seconds: Int) {
  for tick in 0..seconds * 60 {
    hold_fan(edit self, center + vec2((F32(tick) * 0.21).sin() * 0.6, 0))
    @tick()
  }
}

fn World.hold_fan_aloft(edit self, ticks: Int) {
  for _ in 0..ticks {
    @move_hand(Hand { at: vec2(0.5, 0.05) })
    @tick()
  }
}

fn World.run_for(edit self, seconds: Int) {
  for _ in 0..seconds * 60 { @tick() }
}

fn lit_world(seed: u16) -> World {
  var world = World(seed)
  while world.progress() is :passing(_, _) and world.time() < 300 { world.tick() }
  expect world.progress() == :all_lit
  world
}

fn gone_out_world() -> World {
  var world = World(1)
  burn_out(edit world.fire, 0)
  world
}

// Supper has just begun, and the camera is still at the far end of the row.
fn hurried_to_supper(seed: u16, aspect: F32) -> World {
  var world = World { ..World(seed), camera: Camera(camera.shot_of(4, 5)), aspect }
  for id in 1..6 { light(edit world.fire, id, from: id - 1) }
  world.tick()
  world
}

fn World.meal(self) -> Supper { @supper else panic("supper has begun") }

fn World.finish_supper(edit self) {
  while @supper?.has_ended() == false { @tick() }
}

// Runs until the evening is over, and then returns the whole seconds until it begins to fade.
fn World.seconds_lingered(edit self) -> Int {
  while @progress() is :passing(_, _) | :last_embers { @tick() }
  @finish_supper()
  var ticks = 0
  while @closing is none {
    @tick()
    ticks += 1
  }

  ticks / 60
}

fn World.shows(self, id: GrillId) -> Bool {
  left = row.grill_xs[id] - @view().top_left.x
  0.7 < left < @view().size.x - 0.7
}

test "left alone, the fan lights the whole row, night falls and the camera draws back" {
  set_time_limit(3m)
  var world = World(each(1, 2, 3))
  while world.progress() is :passing(_, _) { world.run_for(1) }
  expect world.progress() == :all_lit and 40 < world.time() < 240

  world.run_for(10)
  expect world.night > 0.9 and world.shows(0) and world.shows(5)
}

// README.md promises these times, so change it if they change.
test "the idle fan usually lights the row in one and a half to three minutes" {
  set_time_limit(10m)
  times = List.filled_by(24, k => lit_world(u16(k + 1)).time())
  expect times.all(seconds => 75 < seconds < 240)
  expect times.count(seconds => 90 <= seconds <= 180) >= 21
}

test "over a whole evening, each kept arc leaves a grill and ends in one that wasn't lit at first" {
  set_time_limit(3m)
  kept = lit_world(1).sparks.exposure.kept
  var arcs_into = [0; grill_count]
  for k, stroke in kept {
    if k == 0 or kept[k - 1].to != stroke.from {
      expect (stroke.from.y - row.bed_y).abs() < 0.03 and row.place_under(stroke.from.x) is not none
    }

    if kept.get(k + 1)?.from != stroke.to {
      expect row.bed_y <= stroke.to.y < row.bed_y + 0.2 and stroke.from.y < stroke.to.y
      (id, _) = row.place_under(stroke.to.x) else panic("an arc ends beside the grills")
      arcs_into[id] += 1
    }
  }

  // An ember brings at most 160 of the 1,000 degrees.
  expect arcs_into[0] == 0 and arcs_into[1..].all(arcs => arcs >= 7)
}

test "a fire that's never passed on goes out, and all of its grill's charcoal is spent" {
  world = gone_out_world()
  expect world.progress() == :gone_out and world.fire.spent == 15_000_000
}

test "a grill flares up as it catches, and then settles" {
  var world = World(1)
  while world.lit_count() < 2 { world.tick() }
  hold_fan(edit world, vec2(0, -4.4))
  world.run_for(1)
  expect world.fire.grills[1].heats.all(heat => heat > 1300)

  world.run_for(4)

  // Some of its embers fall back in and warm a place for a moment, so this looks at the coolest.
  expect world.fire.grills[1].heats.min() == grill.resting_heat
}

fn World.fan_until_out(edit self, id: GrillId) {
  while @fire.grills[id].state == :burning {
    hold_fan(edit self, row.bed_center(id) + vec2(-0.4, -0.2), is_fluttering: true)
    @tick()
  }
}

test "the market is open until its last grill burns out, and then the panel says so" {
  set_time_limit(3m)
  var world = lit_world(1)
  arcs = copy world.sparks.exposure.kept
  for id in 0..5 { world.fan_until_out(id) }
  open = report.of(world.fire)
  expect open.states.count(state => state == :burning) == 1
  expect open.headline() == "Karibu! The market is open"
  expect open.advice().ends_with("Fan any grill you like.")

  world.fan_until_out(5)
  closed = report.of(world.fire)
  expect closed.headline() == "The last grill has burned out"
  expect closed.advice() == "Begin a new evening for fresh charcoal."
  expect closed.unburned + closed.spent == 90 and world.sparks.exposure.kept == arcs
}

test "once the newest fire burns out, the next grill is called far, and the evening waits" {
  set_time_limit(3m)
  var world = World(1)
  for id in 1..4 { light(edit world.fire, id, from: id - 1) }
  world.fan_until_out(3)
  world.run_for(6 * 60)
  shown = report.of(world.fire)
  expect shown.states == [:burning, :burning, :burning, :burned_out, :cold, :cold]
  expect shown.advice() == "The prawn grill is far from any fire. Try a new evening."
  expect world.seed == 1 and world.closing is none and world.lingered == 0
}

test "untouched evenings light the row on the ticks that they always have, and serve 10 to 25" {
  set_time_limit(5m)
  seed = each(1..13)
  tick = [5802, 8871, 7263, 9609, 8857, 7989, 7901, 10_546, 6154, 6786, 7929, 8924][seed - 1]
  var world = lit_world(u16(seed))
  expect world.ticks == tick and world.meal().lighting_ticks == tick and world.meal().ticks == 0

  world.finish_supper()
  expect 10 <= world.meal().counts().served <= 25 and world.seconds_lingered() == 40
}

test "with the fan kept in the sky nobody is served, and supper ends at 140 seconds" {
  set_time_limit(3m)
  var world = lit_world(1)
  world.hold_fan_aloft(10 * 60)
  expect world.meal().counts() == Counts { served: 0, waiting: 2, left_hungry: 0, to_come: 28 }
  world.hold_fan_aloft(16 * 60)
  expect world.meal().counts() == Counts { served: 0, waiting: 5, left_hungry: 1, to_come: 24 }
  world.hold_fan_aloft(114 * 60 - 1)
  expect not world.meal().has_ended()

  world.hold_fan_aloft(1)
  spent = world.fire.spent
  expect world.meal().counts() == Counts { served: 0, waiting: 0, left_hungry: 30, to_come: 0 }
  expect world.meal().burnt == 0 and world.meal().spent_by_end == spent

  world.hold_fan_aloft(60 * 60)
  expect world.fire.spent > spent and world.meal().spent_by_end == spent
}

// Waves 10 cm over the middle of the grill of whoever has waited longest, all through supper.
fn supper_by_hand(seed: u16, waves_per_second: F32, reach: F32) -> Supper {
  var world = lit_world(seed), tended: GrillId = 4
  world.resize(960 / F32(600))
  while not world.meal().has_ended() {
    tended = world.meal().orders().first()?.grill else tended
    swing = (world.time() * waves_per_second * 6.2832).sin() * reach
    hold_fan(edit world, row.bed_center(tended) + vec2(swing, -0.1))
    world.tick()
  }

  world.meal()
}

test "a steady wave serves nearly everyone, and a frantic one serves fewer and burns the food" {
  set_time_limit(5m)
  seed = each(u16(1), 2)
  (steady, frantic) = (supper_by_hand(seed, 1, 0.8), supper_by_hand(seed, 2, 0.6))
  expect steady.counts().served >= 27 and steady.burnt <= 5
  expect frantic.counts().served < steady.counts().served and frantic.burnt >= 20
}

test "a fire that goes out before the row is lit has no supper" {
  var world = gone_out_world()
  world.run_for(10)
  expect world.supper is none
}

test "supper begins when the last cold grill catches, even if another has burned out by then" {
  var world = World(1)
  for id in 1..5 { light(edit world.fire, id, from: id - 1) }
  burn_out(edit world.fire, 0)
  world.tick()
  expect world.supper is none

  light(edit world.fire, 5, from: 4)
  world.tick()
  expect world.meal().counts().to_come == 30
}

test "a new evening has none of the last one's supper" {
  set_time_limit(3m)
  var world = lit_world(1)
  world.hold_fan_aloft(12 * 60)
  expect world.meal().counts().waiting == 3

  world.close()
  world.run_for(1)
  expect world.supper is none and world.fire.unburned() + world.fire.spent == 90_000_000
}

test "dark smoke rises from a portion while it's too hot, and from no other" {
  var world = hurried_to_supper(1, 1.6)
  world.hold_fan_aloft(5 * 60)
  expect world.smoke.puffs.all(puff => not puff.is_dark)

  id = world.meal().orders()[0].grill
  for is_burnt in [false, true] {
    for _ in 0..60 {
      hold_air(edit world.fire, id, [20, 0, 0, 0])
      world.hold_fan_aloft(1)
    }

    fresh = world.smoke.puffs.filter(puff => puff.is_dark and puff.age < 0.2)
    expect fresh.is_empty() == is_burnt
    expect fresh.all(puff => (puff.at.x - row.place_center(id, 0).x).abs() < 0.15)
  }
}

test "when the last grill burns out in supper, the panel says so and has the result" {
  set_time_limit(3m)
  var world = lit_world(1)
  while world.meal().counts().served < 6 { world.tick() }
  for id in 0..6 { burn_out(edit world.fire, id) }
  world.tick()

  shown = service.of(world.meal())
  expect report.of(world.fire).headline() == "The last grill has burned out"
  expect shown.counts == Counts { served: 6, waiting: 0, left_hungry: 24, to_come: 0 }
  expect shown.outcome?.served == 6 and shown.advice() is none and world.seconds_lingered() == 40
}

// Evening 1 is left alone, and this is its advice on each of those ticks.
fn advice_on_ticks(first: Int, last: Int) -> List<Text> {
  var world = World(1), said = List<Text>()
  while world.ticks < last {
    world.tick()
    if world.ticks >= first { said.push(service.of(world.meal()).advice() else "") }
  }

  said
}

test "the kingfish's warning stays without a break until half a second after it's last too hot" {
  set_time_limit(3m)
  said = advice_on_ticks(8681, 8727)
  expect said[0].ends_with("Fan it steadily.") and said[46].ends_with("Fan it steadily.")
  expect said.count(words => words.ends_with("Ease off the kingfish!")) == 45
}

test "the prawn's warning goes when its customer does" {
  set_time_limit(3m)
  said = advice_on_ticks(8358, 8366)
  expect said[0] == "The prawn order has waited longest. Fan it steadily."
  expect said[1..8].all(words => words.ends_with("Ease off the prawn!"))
  expect said[8] == "The kingfish order has waited longest. Fan it steadily."
}

fn World.scooped_grills(self) -> List<GrillId> { @recent_scoops().map(it => it.scoop.grill) }

test "two minutes in, scoops go to the prawns and then the corn, and show for two seconds" {
  set_time_limit(3m)
  var world = World(1)
  world.run_for(120)
  before = copy world
  expect weights(world.fire)
    == [13_204_138, 12_322_059, 12_763_534, 12_909_473, 12_040_406, 14_422_966]
  world.scoop()
  expect weights(world.fire)
    == [13_204_138, 12_322_059, 12_763_534, 12_909_473, 12_540_406, 14_422_966]
  world.scoop()
  expect weights(world.fire)
    == [13_204_138, 12_822_059, 12_763_534, 12_909_473, 12_540_406, 14_422_966]
  expect world.fire.grills.map(bed => bed.heats) == before.fire.grills.map(bed => bed.heats)
  expect world.meal().orders() == before.meal().orders() and world.meal().orders().size == 5

  for _ in 0..119 { world.tick() }
  expect world.scooped_grills() == [4, 1]
  world.tick()
  expect world.scooped_grills().is_empty()
}

test "once the fire has gone out, asking for a scoop changes nothing and shows nothing" {
  var world = World(1)
  world.fire.drop(lift_ember(edit world.fire, charcoal: 1_900_000))
  burn_out(edit world.fire, 0)
  before = copy world.fire
  world.scoop()
  expect world.fire == before
    and world.fire.fallen == 1_900_000
    and world.recent_scoops().is_empty()
}

test "a scoop after supper leaves the result, the idle fan and the 40 seconds as they were" {
  set_time_limit(3m)
  var world = lit_world(1)
  world.finish_supper()
  outcome = service.of(world.meal()).outcome
  world.run_for(5)
  var untouched = copy world
  world.scoop()
  expect weights(world.fire).sum() == weights(untouched.fire).sum() + 500_000

  world.run_for(35)
  untouched.run_for(35)
  expect world.fan == untouched.fan and world.view() == untouched.view()
  expect outcome is not none and service.of(world.meal()).outcome == outcome
  expect world.closing is none
  world.tick()
  expect world.closing is not none
}

test "a scoop works while the row is being lit, and the next evening has no trace of it" {
  var world = World(1)
  world.run_for(10)
  world.close()
  world.scoop()
  expect world.scooped_grills() == [0] and world.fire.fallen == 0

  for _ in 0..45 { world.tick() }
  var fresh = World(2)
  fresh.tick()
  expect world.seed == 2 and world.fire == fresh.fire and world.recent_scoops().is_empty()
}

test "left alone, evenings 1 and 2 end with the results that README.md gives" {
  set_time_limit(3m)
  var world = lit_world(1)
  world.finish_supper()
  expect world.ticks == 14_117
  expect service.of(world.meal()).outcome
    == Outcome { served: 16, burnt: 3, lighting_seconds: 60 + 36, spent: 20.58 }

  while world.seed == 1 or world.supper is none { world.tick() }
  world.finish_supper()
  expect service.of(world.meal()).outcome
    == Outcome { served: 17, burnt: 3, lighting_seconds: 120 + 27, spent: 23.81 }
}

test "thirty seconds into evening 1, the panel asks for the cassava grill and for short bouts" {
  var world = World(1)
  world.run_for(30)
  expect report.of(world.fire).headline() == "Light the cassava grill"
  expect report.of(world.fire).advice() == "Your wrist tires, so flutter in short bouts."
}
