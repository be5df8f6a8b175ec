const still: [Air; place_count] = [0; place_count]

// It brings a tenth of the heat that a grill needs to catch.
const hot_ember = Ember { charcoal: 2000, heat: 1000 }

test "ten hot embers in one place light a grill, and nine don't" {
  var grill = Grill.unlit(1000)
  for _ in 0..9 { grill.receive(2, hot_ember) }
  expect grill.state == :cold and grill.peak_heat() == 900

  grill.receive(2, hot_ember)
  expect grill.state == :burning
}

test "three times as many don't light it if they're spread along the bed" {
  var grill = Grill.unlit(1000)
  for count in 0..30 { grill.receive(count % place_count, hot_ember) }
  expect grill.state == :cold
}

test "embers that come too slowly never light it" {
  var grill = Grill.unlit(1000)
  for _ in 0..50 {
    grill.receive(0, hot_ember)
    for _ in 0..300 { _ = grill.tick(still) }
  }

  expect grill.state == :cold and grill.peak_heat() == 0
}

test "a cold grill loses 20 degrees a second, however it's fanned" (airs: [Air; place_count]) {
  var grill = Grill.unlit(1000)
  for _ in 0..9 { grill.receive(2, hot_ember) }
  for ticks in 1..=600 {
    _ = grill.tick(airs)
    expect grill.heats == [0, 0, 900 - ticks / 3, 0]
  }
}

test "air alone does nothing to a cold grill" {
  var grill = Grill.unlit(1000)
  expect grill.tick([20; place_count]) == 0
  expect grill.give(0, 100) is none
  expect (grill.state, grill.charcoal, grill.peak_heat()) == (:cold, 1000, 0)
}

test "fanning brightens the place that's fanned, and spends more" {
  var fanned = Grill.lit(1_000_000), resting = Grill.lit(1_000_000)
  expect fanned.tick([0, 20, 0, 0]) == 260
  expect resting.tick(still) == 100
  expect fanned.heats == [560, 622, 560, 560]
}

test "a grill burns out with its last charcoal, and then cools" {
  var grill = Grill.lit(150)
  expect grill.tick(still) == 100 and grill.state == :burning
  expect grill.tick(still) == 50 and grill.state == :burned_out
  for _ in 0..60 { expect grill.tick(still) == 0 }
  expect grill.peak_heat() == resting_heat - 360
}
