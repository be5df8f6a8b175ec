// The embers that are in the air: how they leave the coals, split, and come down.
import math { tau }
import random { Rng }
import shading { Vec2, direction, mix, vec2 }
import ./clock { tick_seconds }
import ./ember { Air, Ember }
import ./exposure { Exposure, ticks_per_stroke }
import ./fire { EmberId, Fire, GrillId }
import ./flight { Spark }
import ./grill { Place }
import ./row
import ./wind { Wind }

// In milligrams. Light embers are more common than heavy ones.
const lightest: F32 = 350
const heaviest: F32 = 6500

// An ember smaller than this is too small to split.
const least_to_split = 500

pub type Sparks {
  pub readonly flying: List<Spark> = [],
  pub readonly exposure: Exposure = Exposure(),
  rng: Rng,
  ticks: Int = 0,
}
  // Every ember's path goes back to a grill without a break, through any splits.
  claim every spark in @flying { spark.has_whole_path() }
  claim every method { @exposure.still_keeps(old @exposure) }

pub fn Sparks.new(seed: Int) -> Sparks {
  claim result.flying.is_empty()

  Sparks { rng: random.new(seed) }
}

// Each of the fire's live embers is among these sparks exactly once, and nothing else is.
pub spec fn are_embers_of(sparks: [Spark], fire: Fire) -> Bool {
  every id: EmberId { copies_in(sparks, id) == live_count(fire, id) }
}

spec fn copies_in(sparks: [Spark], id: EmberId) -> Int { sparks.count(spark => spark.id == id) }

spec fn live_count(fire: Fire, id: EmberId) -> Int {
  if fire.embers.has(id) { 1 } else { 0 }
}

fn Sparks.between(edit self, low: F32, high: F32) -> F32 { mix(low, high, F32(@rng.float())) }

fn Sparks.happens(edit self, per_second: F32) -> Bool { @between(0, 1) < per_second * tick_seconds }

// Gives one place in a grill its chance to throw an ember. Hot coals in a strong draft throw many,
// and throw them high.
pub fn Sparks.throw(edit self, edit fire: Fire, from: GrillId, place: Place, air: Air) {
  claim if are_embers_of(old @flying, old fire) { are_embers_of(@flying, fire) }

  heat = F32(fire.grills[from].heats[place]) / 1000
  if not @happens(heat * (0.6 + F32(air) * 0.62)) { return }

  charcoal = lightest * (heaviest / lightest).pow(@between(0, 1))
  id = fire.lift(from, place, charcoal.to_int_clamped(0, 10_000)) else return
  at = row.point_on_coals(from, place, F32(@rng.float()))
  speed = @between(0.6, 1.3) * (0.9 + heat * 1.75)
  @flying.push(Spark(id, at, direction(@between(-0.3, 0.4) - tau / 4) * speed))
}

pub fn Sparks.tick(edit self, edit fire: Fire, wind: Wind) {
  proved require are_embers_of(@flying, fire)
  claim are_embers_of(@flying, fire) and fire.comes_after(old fire)

  @ticks += 1
  @exposure.fade(@now())
  for done, spark in take replace(edit @flying, []) {
    invariant fire.comes_after(old fire) and @exposure.still_keeps(old @exposure)
    invariant every id: EmberId {
      copies_in(@flying, id) + copies_in((old @flying)[done..], id) == live_count(fire, id)
    }

    @move(spark, edit fire, wind)
  }
}

fn Sparks.now(self) -> F32 { clock.seconds(@ticks) }

// The spark goes back among the flying only if it's still alive and in the air.
fn Sparks.move(edit self, take spark: Spark, edit fire: Fire, wind: Wind) {
  proved require fire.embers.has(spark.id) and spark.has_whole_path()

  spec start = old spark
  spec whole = (old fire.embers).get(start.id) else Ember { charcoal: 0, heat: 0 }
  spec burned = whole.after_tick(start.air_in(wind.at(start.at)))
  spec end = start.next_at(burned, wind.at(start.at))
  spec comes_down = burned.is_alive() and start.at.y < row.bed_y <= end.y
  spec landing = if comes_down { row.place_under(end.x) } else { none }
  spec was_kept = old @exposure.kept

  // It burns for one tick, in the air that it feels where it is.
  claim fire.spent == old fire.spent + whole.charcoal - burned.charcoal

  // It lands exactly when it comes down alive on a bed, and then in the place that's under it.
  claim if landing is some((on, place)) {
    spec before = (old fire.grills)[on]
    spec warmth = if before.state == :burned_out { 0 } else { burned.warmth() }
    fire.grills[on].charcoal == before.charcoal + burned.charcoal
      and fire.grills[on].heats[place] == min(before.heats[place] + warmth, ember.max_heat)
      and fire.keeps_other_grills(old fire, on)
  } else {
    fire.grills == old fire.grills
  }

  // Its path is kept exactly when that grill was cold, and then all the way to where it landed.
  claim if landing is some((on, _)) and (old fire.grills)[on].state == :cold {
    exposure.leads_from_coals(@exposure.kept[was_kept.size..], end)
      and @exposure.kept.size == was_kept.size + start.path.size + 1
  } else {
    identical(@exposure.kept, was_kept)
  }

  // One that's alive and hasn't landed flies on, unless it has reached the paving.
  claim if burned.is_alive() and landing is none and end.y <= 0 { fire.embers.has(start.id) }

  // It and any chip of it are then just where that flight ended, so neither slips through a bed.
  claim if end.y <= 0 {
    every k in (old @flying).size..@flying.size { identical(@flying[k].at, end) }
  }

  // Nothing falls but this ember, and only if it has died or reached the paving. So no chip of it,
  // and no other ember, is put out in mid-air.
  claim fire.fallen == old fire.fallen
    or (fire.fallen == old fire.fallen + burned.charcoal
      and not fire.embers.has(start.id)
      and (not burned.is_alive() or end.y > 0))

  // No ember is lost or doubled.
  claim every id: EmberId {
    copies_in(@flying, id) - live_count(fire, id)
      == copies_in(old @flying + [start], id) - live_count(old fire, id)
  }

  draft = wind.at(spark.at)
  fire.tick_ember(spark.id, spark.air_in(draft))
  burning = copy (fire.embers.get(spark.id) else return)

  was_above_beds = spark.at.y < row.bed_y
  spark.fly(burning, draft)
  bed = if was_above_beds and spark.at.y >= row.bed_y { row.place_under(spark.at.x) } else { none }
  if @ticks % ticks_per_stroke == 0 or bed is not none {
    @exposure.streak(spark.trace(burning, @now()))
  }

  if bed is some((on, place)) {
    if fire.grills[on].state == :cold { @exposure.keep(spark.path, @now()) }
    fire.land(spark.id, on, place)
  } else if spark.at.y > 0 and not spark.bounce() {
    fire.drop(spark.id)
  } else {
    @split_now_and_then(edit fire, edit spark, burning)
    @flying.push(spark)
  }
}

// The hotter an ember is, the likelier it is to crack. The pieces fly apart, the lighter one
// faster.
fn Sparks.split_now_and_then(edit self, edit fire: Fire, edit spark: Spark, whole: Ember) {
  proved require spark.has_whole_path()
  claim every id: EmberId {
    copies_in(@flying, id) - live_count(fire, id)
      == copies_in(old @flying, id) - live_count(old fire, id)
  }

  if whole.charcoal < least_to_split or not @happens((F32(whole.heat) / 1000).powi(2) * 0.9) {
    return
  }

  share = @between(0.06, 0.4)
  id = fire.split(spark.id, (F32(whole.charcoal) * share).to_int_clamped(0, 10_000)) else return
  kick = direction(@between(0, tau)) * @between(1, 2.4)
  @flying.push(Spark { ..spark, id, velocity: spark.velocity + kick * (1 - share) })
  spark.velocity -= kick * share
}
