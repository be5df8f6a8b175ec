import ./ember { Heat, Milligrams }
import ./kitchen { burn_out, lift_ember }
import ./wind { Draft, Gust }

fn Sparks.add(edit self, edit fire: Fire, charcoal: Milligrams, at: Vec2, velocity: Vec2) {
  @flying.push(Spark(lift_ember(edit fire, charcoal), at, velocity))
}

// Throws an ember from the first grill into a steady fanning, and gives the x at which it sinks to
// the height of the beds, or none if it dies first. If it splits, it's thrown again with new luck.
fn reach_of(charcoal: Milligrams, seed: Int = 1) -> F32? {
  var fire = Fire(), sparks = Sparks(seed), wind = Wind(0)
  sparks.add(edit fire, charcoal, row.bed_center(0), vec2(0.1, -3))
  while sparks.flying.size == 1 and sparks.flying[0].at.y <= row.bed_y {
    if sparks.ticks % 13 == 0 {
      wind.blow(Gust { at: vec2(-0.3, -1.1), velocity: vec2(3.7, -1.6) })
    }

    wind.tick()
    sparks.tick(edit fire, wind)
  }

  if sparks.flying.size > 1 { return reach_of(charcoal, seed: seed + 1) }
  if sparks.flying.first() is some(spark) { return spark.at.x }
  sparks.exposure.kept.last()?.to.x
}

test "a heavy ember falls short, a light one dies on the way, and a middling one arrives" {
  heavy = reach_of(6500) else panic("a heavy ember lasts")
  middling = reach_of(3000) else panic("a middling ember lasts")
  expect 0.7 < heavy < 2.3
  expect row.place_under(middling)?.0 == 1
  expect reach_of(600) is none
}

// An ember that's too small to split, after it has hung for a third of a second amid these gusts.
fn ember_amid(gusts: [Gust]) -> Ember {
  var fire = Fire(), sparks = Sparks(1), wind = Wind(0)
  sparks.add(edit fire, 490, vec2(1, -3), Vec2.zero())
  for gust in gusts { wind.blow(gust) }
  for _ in 0..20 { sparks.tick(edit fire, wind) }
  fire.embers.values().first() else panic("it's still alive")
}

test "the fan makes an ember in flight hotter and uses it up sooner, even without moving it" {
  forward = Gust { at: vec2(1, -3), velocity: vec2(4, 0), radius: 3 }
  calm = ember_amid([])
  fanned = ember_amid([forward, Gust { ..forward, velocity: -forward.velocity }])
  expect fanned.heat > calm.heat + 200 and fanned.charcoal < calm.charcoal - 80
}

test "an ember feels the air that rushes past it, and not the wind that it drifts with" {
  spark = Spark(0, Vec2.zero(), vec2(3, 0))
  expect spark.air_in(Draft { velocity: Vec2.zero(), stir: 0 }) == 13
  expect spark.air_in(Draft { velocity: vec2(3, 0), stir: 0 }) == 1
}

test "in still air an ember climbs only if it's both light and hot" {
  for (charcoal, heat, climbs) in [(200, 1200, true), (200, 400, false), (4000, 1200, false)] {
    var spark = Spark(0, Vec2.zero(), Vec2.zero())
    spark.fly(Ember { charcoal, heat }, Draft { velocity: Vec2.zero(), stir: 0 })
    expect (spark.at.y < 0) == climbs
  }
}

test "an ember warms the place that it falls on" {
  (id, place) = (each(1..6), each(0..4))
  var fire = Fire(), sparks = Sparks(1)
  x = row.grill_xs[id] - 0.525 + F32(place) * 0.35
  sparks.add(edit fire, 400, vec2(x, row.bed_y - 0.01), vec2(0, 2))
  sparks.tick(edit fire, Wind(0))
  expect sparks.flying.is_empty()
  expect fire.grills[id].heats[place] == fire.grills[id].heats.sum() > 0
}

test "an ember that falls beside a grill, or passes under it, warms nothing" {
  var fire = Fire(), sparks = Sparks(1)
  sparks.add(edit fire, 4000, vec2(2.1, row.bed_y - 0.01), vec2(0, 2))
  sparks.add(edit fire, 4000, vec2(2.2, -0.5), vec2(2, 1))
  for _ in 0..120 { sparks.tick(edit fire, Wind(0)) }
  expect sparks.flying.is_empty() and fire.grills[1].peak_heat() == 0 and fire.fallen > 6000
}

test "an ember that rises through a bed doesn't land until it comes down again" {
  var fire = Fire(), sparks = Sparks(1)
  sparks.add(edit fire, 490, vec2(3, row.bed_y + 0.01), vec2(0, -1))
  for _ in 0..3 { sparks.tick(edit fire, Wind(0)) }
  expect sparks.flying.first() is some(spark) and spark.at.y < row.bed_y
  expect fire.grills[1].peak_heat() == 0 and sparks.exposure.kept.is_empty()

  sparks.flying[0].velocity = vec2(0, 3)
  for _ in 0..3 { sparks.tick(edit fire, Wind(0)) }
  expect sparks.flying.is_empty() and fire.grills[1].peak_heat() > 0
}

test "embers split as they fly" {
  var fire = Fire(), sparks = Sparks(1)
  for _ in 0..20 { sparks.add(edit fire, 5000, vec2(1, -3), vec2(0, -4)) }
  for _ in 0..40 { sparks.tick(edit fire, Wind(0)) }
  expect sparks.flying.size > 23 and sparks.flying.size == fire.embers.size
}

// Gives an ember one chance after another to split, and returns the chip once it does.
fn split_once(edit sparks: Sparks, edit fire: Fire, edit spark: Spark) -> Spark {
  whole = copy (fire.embers.get(spark.id) else panic("it's alive"))
  while sparks.flying.is_empty() { sparks.split_now_and_then(edit fire, edit spark, whole) }
  sparks.flying.remove(0)
}

test "a chip starts where its ember is, with that ember's path behind it" {
  var fire = Fire(), sparks = Sparks(1)
  sparks.add(edit fire, 5000, row.bed_center(0), vec2(0, -4))
  for _ in 0..10 { sparks.tick(edit fire, Wind(0)) }
  var spark = sparks.flying.remove(0)
  expect spark.path.size == 3 and sparks.flying.is_empty()

  chip = split_once(edit sparks, edit fire, edit spark)
  expect chip.path == spark.path and chip.path[0].from == row.bed_center(0)
  expect chip.at == spark.at and chip.traced_to == spark.traced_to
}

test "the pieces of an ember fly apart, the lighter one faster" (seed: u16) {
  var fire = Fire(), sparks = Sparks(seed)
  sparks.add(edit fire, 5000, vec2(1, -3), Vec2.zero())
  var spark = sparks.flying.remove(0)
  chip = split_once(edit sparks, edit fire, edit spark)

  weight = F32(fire.embers.get(chip.id)?.charcoal else 0) / 5000
  expect chip.velocity.length() > max(spark.velocity.length(), 0.5)
  expect (chip.velocity * weight + spark.velocity * (1 - weight)).length() < 0.01
}

fn splits_in_a_minute(heat: Heat) -> Int {
  var fire = Fire(), sparks = Sparks(1), splits = 0
  for _ in 0..3600 {
    sparks.add(edit fire, 1000, vec2(1, -3), Vec2.zero())
    var spark = sparks.flying.remove(0)
    sparks.split_now_and_then(edit fire, edit spark, Ember { charcoal: 1000, heat })
    splits += replace(edit sparks.flying, []).size
  }

  splits
}

test "a hot ember splits far more often than a cool one" {
  expect splits_in_a_minute(1500) > splits_in_a_minute(500) * 4 > 0
}

test "an ember is thrown upward from its own place, and is as hot as that place" {
  place = each(0..4)
  var fire = Fire(), sparks = Sparks(1), airs: [Air; 4] = [0; 4]
  airs[place] = 20
  for _ in 0..60 { fire.tick_grill(0, airs) }
  for _ in 0..200 { sparks.throw(edit fire, 0, place, 20) }

  expect sparks.flying.size > 30 and fire.embers.all((_, thrown) => thrown.heat > 1500)
  for spark in sparks.flying {
    expect row.place_under(spark.at.x) == (0, place) and spark.velocity.y < 0
  }
}

test "only a path that ends in a cold grill is kept, and it's kept whole" {
  var fire = Fire(), sparks = Sparks(1)
  for x in [F32(0), 1.5, 3] { sparks.add(edit fire, 480, vec2(x, -1.8), vec2(0, 3)) }
  for _ in 0..6 { sparks.tick(edit fire, Wind(0)) }
  expect sparks.exposure.fading.size == 6 and sparks.exposure.kept.is_empty()

  for _ in 0..600 { sparks.tick(edit fire, Wind(0)) }
  expect sparks.exposure.fading.is_empty()

  path = sparks.exposure.kept
  expect path[0].from == vec2(3, -1.8) and path[path.size - 1].to.y >= row.bed_y
  for k in 1..path.size { expect path[k].from == path[k - 1].to }

  // The whole arc flares at once, at the moment of the landing.
  expect path.all(stroke => stroke.time == path[0].time) and 0.2 < path[0].time < 1
}

// Lets an ember fall into the second grill, and gives the number of strokes that this keeps.
fn Sparks.drop_in_second(edit self, edit fire: Fire) -> Int {
  kept_before = @exposure.kept.size
  @add(edit fire, 480, vec2(2.8, row.bed_y - 0.01), vec2(0, 2))
  @tick(edit fire, Wind(0))
  @exposure.kept.size - kept_before
}

test "the ember that lights a grill has its path kept, and no later one does, even once it's out" {
  var fire = Fire(), sparks = Sparks(1)
  while fire.grills[1].state == :cold { expect sparks.drop_in_second(edit fire) == 1 }
  expect sparks.drop_in_second(edit fire) == 0

  burn_out(edit fire, 1)
  expect sparks.drop_in_second(edit fire) == 0 and fire.grills[1].charcoal > 400
}

test "an ember that dies just above a cold grill warms nothing, and its path isn't kept" {
  var fire = Fire(), sparks = Sparks(1)
  sparks.add(edit fire, 2, vec2(3, row.bed_y - 0.01), vec2(0, 2))
  sparks.tick(edit fire, Wind(0))
  expect sparks.flying.is_empty() and sparks.exposure.kept.is_empty()
  expect fire.grills[1].peak_heat() == 0
}

test "a streak lasts a second and a half" {
  var fire = Fire(), sparks = Sparks(1)
  _ = sparks.drop_in_second(edit fire)
  for _ in 0..85 { sparks.tick(edit fire, Wind(0)) }
  expect sparks.exposure.fading.size == 1

  for _ in 0..10 { sparks.tick(edit fire, Wind(0)) }
  expect sparks.exposure.fading.is_empty() and sparks.exposure.kept.size == 1
}

test "an ember skips off the paving before it goes out" {
  var fire = Fire(), sparks = Sparks(1)
  sparks.add(edit fire, 480, vec2(1.5, -0.01), vec2(1, 3))
  for _ in 0..3 { sparks.tick(edit fire, Wind(0)) }
  expect sparks.flying[0].at.y < 0 and sparks.flying[0].velocity.y < 0
}

// Drops an ember from high up, and gives its x half a second later.
fn fall_through(gusts: [Gust]) -> F32 {
  var fire = Fire(), sparks = Sparks(1), wind = Wind(0), x: F32 = 0
  sparks.add(edit fire, 490, vec2(1, -2), vec2(0, 2))
  for gust in gusts { wind.blow(gust) }
  for _ in 0..30 {
    wind.tick()
    sparks.tick(edit fire, wind)
    x = sparks.flying.first()?.at.x else x
  }

  x
}

test "a sweep of the fan carries a falling ember farther" {
  expect fall_through([Gust { at: vec2(0.9, -1.9), velocity: vec2(5, -1) }])
    > fall_through([]) + 0.4
}
