// The helpers that the parts' tests share, and then the tests of the fire through a whole evening.
import ./fire { GrillId }
import ./kitchen { burn_out, light }
import ./report
import ./words { advice_for, headline_for }

// `at` is a place on the quay, in meters.
pub fn hold_fan(edit world: World, at: Vec2, is_fluttering: Bool = false) {
  world.move_hand(Hand { at: world.to_window(at), is_fluttering })
}

// Waves the fan from side to side, twice a second.
fn World.wave_fan(edit self, center: Vec2, seconds: Int) {
  for tick in 0..seconds * 60 {
    hold_fan(edit self, center + vec2((F32(tick) * 0.21).sin() * 0.6, 0))
    @tick()
  }
}

fn World.hold_fan_aloft(edit self, ticks: Int) {
  for _ in 0..ticks {
    @move_hand(Hand { at: vec2(0.5, 0.05) })
    @tick()
  }
}

fn World.fan_until_out(edit self, id: GrillId) {
  while @fire.grills[id].state == :burning {
    hold_fan(edit self, row.bed_center(id) + vec2(-0.4, -0.2), is_fluttering: true)
    @tick()
  }
}

fn World.run_for(edit self, seconds: Int) {
  for _ in 0..seconds * 60 { @tick() }
}

fn lit_world(seed: u16) -> World {
  var world = World(seed)
  while world.progress() is :passing(_, _) and world.time() < 300 { world.tick() }
  expect world.progress() == :all_lit
  world
}

fn gone_out_world() -> World {
  var world = World(1)
  burn_out(edit world.fire, 0)
  world
}

// Supper has just begun, and the camera is still at the far end of the row.
fn hurried_to_supper(seed: u16, aspect: F32) -> World {
  var world = World { ..World(seed), camera: Camera(camera.shot_of(4, 5)), aspect }
  for id in 1..6 { light(edit world.fire, id, from: id - 1) }
  world.tick()
  world
}

fn World.meal(self) -> Supper { @supper else panic("supper has begun") }

fn World.finish_supper(edit self) {
  while @supper?.has_ended() == false { @tick() }
}

// Runs until the evening is over, and then returns the whole seconds until it begins to fade.
fn World.seconds_lingered(edit self) -> Int {
  while @progress() is :passing(_, _) | :last_embers { @tick() }
  @finish_supper()
  var ticks = 0
  while @ending.closing is none {
    @tick()
    ticks += 1
  }

  ticks / 60
}

fn World.shows(self, id: GrillId) -> Bool {
  left = row.grill_xs[id] - @view().top_left.x
  0.7 < left < @view().size.x - 0.7
}

test "left alone, the fan lights the whole row, night falls and the camera draws back" {
  set_time_limit(3m)
  var world = World(each(1, 2, 3))
  while world.progress() is :passing(_, _) { world.run_for(1) }
  expect world.progress() == :all_lit and 40 < world.time() < 240

  world.run_for(10)
  expect world.night > 0.9 and world.shows(0) and world.shows(5)
}

// README.md promises these times, so change it if they change.
test "the idle fan usually lights the row in one and a half to three minutes" {
  set_time_limit(10m)
  times = List.filled_by(24, k => lit_world(u16(k + 1)).time())
  expect times.all(seconds => 75 < seconds < 240)
  expect times.count(seconds => 90 <= seconds <= 180) >= 21
}

test "over a whole evening, each kept arc leaves a grill and ends in one that wasn't lit at first" {
  set_time_limit(3m)
  kept = lit_world(1).sparks.exposure.kept
  var arcs_into = [0; grill_count]
  for k, stroke in kept {
    if k == 0 or kept[k - 1].to != stroke.from {
      expect (stroke.from.y - row.bed_y).abs() < 0.03 and row.place_under(stroke.from.x) is not none
    }

    if kept.get(k + 1)?.from != stroke.to {
      expect row.bed_y <= stroke.to.y < row.bed_y + 0.2 and stroke.from.y < stroke.to.y
      (id, _) = row.place_under(stroke.to.x) else panic("an arc ends beside the grills")
      arcs_into[id] += 1
    }
  }

  // An ember brings at most 160 of the 1,000 degrees.
  expect arcs_into[0] == 0 and arcs_into[1..].all(arcs => arcs >= 7)
}

test "a fire that's never passed on goes out, and all of its grill's charcoal is spent" {
  world = gone_out_world()
  expect world.progress() == :gone_out and world.fire.spent == 15_000_000
}

test "a grill flares up as it catches, and then settles" {
  var world = World(1)
  while world.lit_count() < 2 { world.tick() }
  hold_fan(edit world, vec2(0, -4.4))
  world.run_for(1)
  expect world.fire.grills[1].heats.all(heat => heat > 1300)

  world.run_for(4)

  // Some of its embers fall back in and warm a place for a moment, so this looks at the coolest.
  expect world.fire.grills[1].heats.min() == grill.resting_heat
}

test "the market is open until its last grill burns out, and then the panel says so" {
  set_time_limit(3m)
  var world = lit_world(1)
  arcs = copy world.sparks.exposure.kept
  for id in 0..5 { world.fan_until_out(id) }
  open = report.of(world.fire)
  expect open.states.count(state => state == :burning) == 1
  expect headline_for(world.fire) == "Karibu! The market is open"
  expect advice_for(world.fire).ends_with("Fan any grill you like.")

  world.fan_until_out(5)
  closed = report.of(world.fire)
  expect headline_for(world.fire) == "The last grill has burned out"
  expect advice_for(world.fire) == "Begin a new evening for fresh charcoal."
  expect closed.unburned + closed.spent == 90 and world.sparks.exposure.kept == arcs
}

test "once the newest fire burns out, the next grill is called far, and the evening waits" {
  set_time_limit(3m)
  var world = World(1)
  for id in 1..4 { light(edit world.fire, id, from: id - 1) }
  world.fan_until_out(3)
  world.run_for(6 * 60)
  shown = report.of(world.fire)
  expect shown.states == [:burning, :burning, :burning, :burned_out, :cold, :cold]
  expect advice_for(world.fire) == "The prawn grill is far from any fire. Try a new evening."
  expect world.seed == 1 and world.ending.closing is none and world.ending.lingered == 0
}

test "thirty seconds into evening 1, the panel asks for the cassava grill and for short bouts" {
  var world = World(1)
  world.run_for(30)
  expect headline_for(world.fire) == "Light the cassava grill"
  expect advice_for(world.fire) == "Your wrist tires, so flutter in short bouts."
}
