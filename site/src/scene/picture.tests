// What the picture shows, in Chromium.
import test_tabs { css, wait }
import ../layout { expect_panel_fits }
import ../readout { spent, unburned, wait_for_flames }
import ../viewer {
  Viewer, open_at_two_minutes, look_at_market, open_market, open_supper, quay_share,
}

with test_tabs

// How many of 24 points are black, in the air between a grill's food and its sign.
fn black_over(viewer: Viewer, x: F64) -> Int {
  List
    .filled_by(24, k => viewer.color(x + 0.05 + F64(k % 6) * 0.1, -1.55 - F64(k / 6) * 0.12))
    .count(seen => seen.r < 30 and seen.b < 30)
}

test "the sky is amber at the horizon and blue overhead, and the moon is up" {
  set_time_limit(12m)
  viewer = look_at_market()
  (low, high) = (viewer.color(-1.1, -1.26), viewer.color(3.0, -4.3))
  expect low.r > 180 and low.r > low.b + 50
  expect high.b > high.r + 15 and high.b < 120
  expect viewer.color(4.3, -3.44).g > 180
}

test "the clock tower and a dhow's sail stand dark against the sky" {
  set_time_limit(12m)
  viewer = look_at_market()
  (tower, clock) = (viewer.color(4.27, -2.15), viewer.color(4.27, -2.4))
  expect tower.b < viewer.color(4.7, -2.15).b - 20 and clock.r > tower.r + 60
  expect viewer.color(-2.06, -1.4).b < viewer.color(-2.9, -1.4).b - 30
}

test "the first grill glows, lights the paving and shows in the water, and the second is cold" {
  set_time_limit(12m)
  viewer = look_at_market()
  expect viewer.redness(-0.5, 0.5, -0.89) > 150 and viewer.redness(2.5, 3.5, -0.89) < 60
  expect viewer.redness(-0.3, 0.3, -0.1) > viewer.redness(2.7, 3.3, -0.1) + 40
  expect viewer.redness(-0.5, 0.5, 1.08) > viewer.redness(2.5, 3.5, 1.08) + 15
}

test "only the first stall has its lamp and its bulbs lit" {
  set_time_limit(12m)
  viewer = look_at_market()
  expect viewer.color(-1.5, -0.8).g > 200 and viewer.color(1.5, -0.8).g < 110
  expect viewer.color(0.0, 0.235).g > 150 and viewer.color(4.05, 0.235).g < 60
}

test "the stalls have their cloths, and a palm stands to their left" {
  set_time_limit(12m)
  viewer = look_at_market()
  expect viewer.redness(-1.6, -1.0, -0.5) > viewer.redness(1.4, 2.0, -0.5) + 50
  expect viewer.color(-2.9, -3.65).b < 25 and viewer.color(-1.0, -3.65).b > 60
}

test "a cook stands at each grill, and children sit only by the lit stall" {
  set_time_limit(12m)
  viewer = look_at_market()
  (robe, wall) = (viewer.color(1.02, -0.45), viewer.color(0.8, -0.45))
  expect robe.g > wall.g + 15
  expect viewer.color(4.02, -1.3).g > viewer.color(4.02, -1.3).r

  (child, paving) = (viewer.color(-2.1, -0.15), viewer.color(2.1, -0.02))
  expect child.r > child.g * 2 and paving.r < paving.g * 2
}

test "a stroller walks past the sunset" {
  set_time_limit(12m)
  viewer = look_at_market()
  expect viewer.color(-2.52, -1.5).r > 130
  viewer.look_after(3400ms)
  expect viewer.color(-2.52, -1.5).r < 70
}

test "a cat sits on the wall" {
  set_time_limit(12m)
  viewer = look_at_market()
  expect viewer.color(-2.26, -0.7).b < 25 and viewer.color(-2.6, -0.7).b > 50
}

test "the fan is drawn under the pointer" {
  set_time_limit(12m)
  viewer = look_at_market()
  before = viewer.redness(2.85, 3.15, -3.0)
  viewer.point(3.0, -3.0)
  viewer.look_after(200ms)
  straw = viewer.color(3.15, -2.97)
  expect straw.r > straw.b + 20 and viewer.redness(2.85, 3.15, -3.0) > before + 15
}

test "each high ember is drawn where the world has it, with a streak behind it" {
  set_time_limit(12m)
  viewer = open_market()
  viewer.look_after(700ms)

  // The page plays this same evening, and is 1.7 seconds into it.
  var twin = World(1)
  for _ in 0..102 { twin.tick() }
  high = twin.sparks.flying.filter(spark => spark.at.y < -2.7 and spark.path.size > 8)
  expect high.size >= 3

  for spark in high {
    head = viewer.color(F64(spark.at.x), F64(spark.at.y))
    behind = spark.path[spark.path.size - 4].from
    streak = viewer.color(F64(behind.x), F64(behind.y))
    expect head.r > 200 and streak.r > streak.b + 10
  }
}

test "a few embers make a cold grill glow at its near end, and smoke" {
  set_time_limit(12m)
  viewer = look_at_market()
  town = viewer.color(2.95, -1.3)
  viewer.point(-0.4, -1.1)
  viewer.tab.pointer_down()
  wait(1500ms)
  viewer.tab.pointer_up()
  viewer.look_after(4s)
  expect viewer.redness(2.4, 2.6, -0.71) > viewer.redness(3.4, 3.6, -0.71) + 20
  expect viewer.color(2.95, -1.3).b > town.b + 4
}

test "fanning lights the second grill, and the embers' paths stay in the sky" {
  set_time_limit(12m)
  var viewer = open_market()
  viewer.point(-0.4, -1.1)
  viewer.tab.pointer_down()
  wait(7s)
  viewer.tab.pointer_up()
  viewer.look_after(7s)

  expect viewer.tab.is_visible("Heavy embers fall short, and light ones die on the way.")
  expect viewer.tab.attribute(css(".flames"), "aria-label") == "2 of 6 grills lit"

  viewer.shot = :second_gap
  expect viewer.redness(2.8, 3.5, -0.89) > 150 and viewer.redness(5.7, 6.7, -0.89) < 60
  expect viewer.gold_in_sky(0.0) >= 3 and viewer.gold_in_sky(5.5) == 0
}

test "left alone, the market opens under star trails, with arcs over every gap, on a phone too" {
  set_time_limit(30m)
  var viewer = open_market()
  tab = viewer.tab
  viewer.shrink()
  wait_for_flames(tab, 6, "burning", 4m)
  expect tab.is_visible("Each golden arc is an ember that landed alive. Fan any grill you like.")

  // By now the signs have gone, and the arcs' slow shimmer is over the first gap.
  viewer.resize(512, 320)
  viewer.skip(147s)
  expect tab.is_visible("Each golden arc is an ember that landed alive. Fan any grill you like.")
  viewer.look_after(200ms)

  viewer.shot = :whole_row
  for x in [0.0, 3.0, 6.2, 9.6, 13.2] { expect viewer.gold_in_sky(x + 0.5) >= 3 }
  expect viewer.gold_in_sky(-2.2) == 0
  expect viewer.redness(16.5, 17.5, -0.89) > 120 and viewer.color(15.5, -0.8).g > 150

  // Stars that were only points would seldom be hit by a line of pixels.
  high_sky = List.filled_by(50, k => viewer.color(6.0, -6.0 - F64(k) / 23.3).g)
  expect high_sky.count(green => green > 30) >= 4 and (high_sky.min() else 0) < 15

  // On a phone, "Whole row" shows six lit grills and their arcs, between sky and water.
  viewer.resize(390, 844)
  wait(10s)
  tab.press("w")
  viewer.look_after(10s)
  for x in [0.0, 3.0, 6.2, 9.6, 13.2, 17.0] { expect viewer.redness(x - 0.5, x + 0.5, -0.89) > 120 }
  for x in [0.0, 3.0, 6.2, 9.6, 13.2] { expect viewer.gold_in_sky(x + 0.5) >= 3 }

  (sky, water) = (viewer.color(8.5, -33.0), viewer.color(8.5, 13.0))
  expect sky.b > sky.r + 5 and water.b > water.r
  expect tab.bounding_box(css(".panel")).y > 844.0 * quay_share
}

test "grills that are fanned until they're out go dark under their lamps, and the panel says so" {
  set_time_limit(100m)
  viewer = Viewer { ..open_market(), shot: :whole_row }
  tab = viewer.tab
  tab.press("w")
  wait_for_flames(tab, 6, "burning", 4m)

  tab.key_down("f")
  for done, x in [0.0, 3.0, 6.2, 9.6, 13.2, 17.0] {
    expect tab.has_text(css(".goal"), "Fan any grill you like.")
    viewer.point(x - 0.4, -0.6)
    wait_for_flames(tab, done + 1, "burned_out", 10m)
  }

  // The window is a low one, where most headlines are hidden.
  tab.key_up("f")
  viewer.point(8.5, -6.0)
  expect tab.texts(css("h2")) == ["The last grill has burned out"] and tab.is_visible(css("h2"))
  expect tab.texts(css(".goal p")) == ["Begin a new evening for fresh charcoal."]
  expect tab.is_visible(css(".result"))
  expect unburned(tab) + spent(tab) == 90

  viewer.look_after(500ms)
  expect viewer.redness(16.5, 17.5, -0.86) > 120
  viewer.look_after(4500ms)
  expect viewer.redness(16.5, 17.5, -0.86) < 70 and viewer.color(15.5, -0.8).g > 150

  // With no fire left, nothing but the arcs is red in the night sky.
  for x in [0.0, 3.0, 6.2, 9.6, 13.2] { expect viewer.redness(x + 0.5, x + 1.5, -2.3) > 70 }
  expect viewer.redness(-2.2, -1.2, -2.3) < 30
  expect_panel_fits(viewer, ["h2", ".counts", ".result"])
}

test "on a phone, the first customer, their food and their sign show within 4 seconds, until N" {
  set_time_limit(12m)
  var viewer = Viewer { ..open_supper(390, 844), shot: :nearing_corn_stall }
  viewer.look_after(8s)
  (robe, cob) = (viewer.color(2.18, -0.4), viewer.color(2.5, -1.15))
  expect robe.r > 100 and robe.b > 60 and cob.g > 180 and cob.b < 130

  // The sign hides the arcs. Its gauges have begun to fill, and a fifth of its time has gone.
  (board, filling) = (viewer.color(2.85, -3.1), viewer.color(2.0, -2.62))
  expect board.r < 40 and filling.r > 200 and filling.b < 110 and viewer.color(2.0, -3.0).r < 100
  expect viewer.color(3.2, -2.36).b > 220 and viewer.color(3.75, -2.36).b < 120

  viewer.tab.press("n")
  viewer.look_after(2s)
  viewer.shot = :first_gap
  expect viewer.color(2.5, -1.15).g < 130 and viewer.color(3.2, -2.36).b < 150
}

test "food that's fanned frantically brings a warning, and is then black on the grill" {
  set_time_limit(12m)
  viewer = Viewer { ..open_supper(960, 600), shot: :whole_row }
  tab = viewer.tab
  viewer.look_after(9s)
  expect viewer.color(2.85, -1.15).g > 180

  tab.key_up("f")
  for stroke in 0..16 {
    viewer.point(if stroke % 2 == 0 { 2.4 } else { 3.6 }, -1.0)
    wait(100ms)
    if stroke == 8 { expect tab.has_text(css(".goal"), "Ease off the corn!") }
  }

  viewer.point(3.0, -6.0)
  viewer.look_after(500ms)
  expect viewer.color(2.85, -1.15).r < 40
}

test "a scoop's dark lumps tumble over the prawn grill and no other, and then are gone" {
  set_time_limit(12m)
  viewer = Viewer { ..open_at_two_minutes(960, 600), shot: :whole_row }
  viewer.tab.press("s")
  viewer.look_after(700ms)
  expect black_over(viewer, 13.2) >= 4
  expect black_over(viewer, 3.0) == 0 and black_over(viewer, 9.6) == 0
  viewer.look_after(1300ms)
  expect black_over(viewer, 13.2) == 0
}
