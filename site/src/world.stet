// One evening at the market. Nothing here needs a GPU, and scene/picture.stet draws it.
import shading { Camera2d, Vec2, mix, saturate, vec2 }
import ./camera { Camera, Shot }
import ./clock { tick_seconds, ticks_per_second }
import ./ember { Air }
import ./fan { Fan, Hand }
import ./fire { Fire, GrillId, grill_count }
import ./grill { place_count }
import ./idle_hand
import ./progress { Progress }
import ./row
import ./scoops { Scoops, Tipped }
import ./smoke { Smoke }
import ./sparks { Sparks }
import ./supper { Supper }
import ./wind { Wind }

part world/ending, world/hand, world/scooping, world/serving, world/view

// The first grill counts as lit a minute before the evening began. So its flare is long over, and
// its lamp and its people are there from the first frame.
const first_caught_at: F32 = -60

// A flare starts with more air than a bed can take, and loses some each second. So it roars at full
// strength for most of a second, and is over after one and a half.
const flare_air: F32 = 45
const flare_loss_per_second: F32 = 30

// `player` is the player's hand, whose place runs from (0, 0) to (1, 1) across the window.
// `caught_at` has the time at which each grill caught. There's a `supper` from the moment that the
// row is lit, which stays once it has ended.
pub type World {
  pub readonly fire: Fire = Fire(),
  pub readonly fan: Fan = Fan { at: vec2(-0.85, -1.17) },
  pub readonly sparks: Sparks,
  pub readonly smoke: Smoke = Smoke(),
  pub readonly supper: Supper? = none,
  scoops: Scoops = Scoops(),
  caught_at: [F32?; grill_count] = [first_caught_at, none, none, none, none, none],
  pub readonly night: F32 = 0,
  wind: Wind,
  player: Hand? = none,
  still_ticks: Int = 0,
  ticks: Int = 0,
  camera: Camera = Camera(camera.shot_of(0, 1)),
  aspect: F32 = 1.6,
  shows_whole_row: Bool = false,
  ending: Ending = Ending {},
  seed: u16,
}
  // Every live ember is in the air exactly once. That each is moved once a tick is only tested.
  claim sparks.are_embers_of(@sparks.flying, @fire)
  // A stall's lamp and its people go by `caught_at`, so they never come before its grill catches.
  claim every id, grill in @fire.grills { @caught_at[id] is none or grill.state != :cold }
  // Until an evening begins to fade, nothing swaps its fire for a fresh one or wipes its sky.
  claim every method {
    if old @ending.closing is none {
      @fire.comes_after(old @fire) and @sparks.exposure.still_keeps(old @sparks.exposure)
    }
  }
  // An evening never closes by itself while someone is playing, or there's a grill to light.
  claim every method except [close] {
    if old @ending.closing is none
        and (old @player is not none or (old self).progress() is :passing(_, _) | :last_embers) {
      @ending.closing is none
    }
  }
  // Once the player has had the fan, the evening doesn't close by itself until it has lingered for
  // five minutes.
  claim @player is none or @ending.was_played
  claim every method except [tick, tick_wait] { @ending.lingered == old @ending.lingered }
  claim every method except [close] {
    if old @ending.closing is none and old @ending.was_played {
      @ending.was_played and (@ending.closing is none or @ending.lingered > 18_000)
    }
  }
  // Supper comes only once the row is lit. Until the evening fades nothing starts it over, and the
  // evening doesn't close by itself during it.
  claim @supper is none or every grill in @fire.grills { grill.state != :cold }
  claim every method {
    if old @ending.closing is none and old @supper is some(earlier) {
      @supper is some(meal) and meal.comes_after(earlier)
    }
  }
  claim every method except [close] {
    if old @ending.closing is none and old @supper is some(meal) and not meal.has_ended() {
      @ending.closing is none
    }
  }

pub fn World.new(seed: u16) -> World {
  World { sparks: Sparks(seed), wind: Wind(F32(seed % 100) * 7), seed }
}

// The seconds since the evening began.
pub fn World.time(self) -> F32 { clock.seconds(@ticks) }

pub fn World.progress(self) -> Progress { progress.of(@fire) }

pub fn World.lit_count(self) -> Int { @fire.grills.count(grill => grill.state != :cold) }

// The seconds since a grill caught, or none while it's cold.
pub fn World.lit_for(self, id: GrillId) -> F32? { @time() - try @caught_at[id] }

// The seconds for which every grill has been lit, which is 0 until they are.
pub fn World.open_for(self) -> F32 {
  var least = @time()
  for id in 0..grill_count { least = min(least, @lit_for(id) else 0) }
  least
}

pub fn World.tick(edit self) {
  claim every id, grill in @fire.grills { (@caught_at[id] is none) == (grill.state == :cold) }

  // The wait grows by one tick at a time, and starts afresh while the player has the fan.
  claim @ending.lingered == 0
    or (old @player is none and @ending.lingered == old @ending.lingered + 1)

  // Supper begins on the tick that the last grill catches, and the wait only after it has ended.
  claim (@supper is not none) == every grill in @fire.grills { grill.state != :cold }
  claim if old @supper is some(meal) and not meal.has_ended() { @ending.lingered == 0 }

  @tick_wait()
  @ending.tick_fade()
  if @ending.has_faded() { self = @next_evening() }

  @ticks += 1
  @tick_fan()
  @wind.tick()
  @tick_grills()
  @sparks.tick(edit @fire, @wind)
  @smoke.tick(@fire, @wind)
  @note_catches()
  @tick_supper()
  if @supper is some(meal) { @smoke.rise_from_food(meal.orders(), @fire) }
  @tick_camera()

  // Night falls with the clock, and each grill that catches hurries it along.
  darkness = min(@time() / 300 + F32(@lit_count() - 1) * 0.17, 1)
  @night = mix(@night, darkness, 0.2 * tick_seconds)
}

fn World.tick_grills(edit self) {
  claim @fire.comes_after(old @fire) and identical(@sparks.exposure, old @sparks.exposure)
  claim @ending.closing == old @ending.closing and identical(@supper, old @supper)

  for id in 0..grill_count {
    var airs: [Air; place_count] = [0; place_count]
    for place in 0..place_count {
      airs[place] = max(@wind.at(row.place_center(id, place)).air_over_coals(), @flare(id))
      @sparks.throw(edit @fire, id, place, airs[place])
    }

    @fire.tick_grill(id, airs)
  }
}

// A grill that has just caught draws in its own air, and sends up a fountain of embers.
fn World.flare(self, id: GrillId) -> Air {
  seconds = @lit_for(id) else return 0
  (flare_air - seconds * flare_loss_per_second).to_int_clamped(0, ember.max_air)
}

fn World.note_catches(edit self) {
  claim every id, grill in @fire.grills { (@caught_at[id] is none) == (grill.state == :cold) }
  claim identical(self, World { ..old self, caught_at: @caught_at })

  for id, grill in @fire.grills {
    if @caught_at[id] is none and grill.state != :cold { @caught_at[id] = @time() }
  }
}
