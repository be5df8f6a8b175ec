// What the panel shows, and whether it fits its window. Its last stage, with all six grills out,
// takes over 20 minutes of play to reach, so scene/picture.tests checks that one as it looks.
import test_tabs { BrowserTab, css, wait }
import ./layout { expect_panel_fits, tops_of_blocks }
import ./readout { is_fresh_evening, scoop_words, spent, unburned, wait_for_flames }
import ./viewer { Viewer, open_at_two_minutes, open_market, open_supper }

with test_tabs

// A screen reader is given whatever shows in here.
fn status_lines(tab: BrowserTab) -> List<Text> { tab.texts(css(".goal [role=status] > *")) }

fn marked_flames(tab: BrowserTab) -> List<Int> {
  [0, 1, 2, 3, 4, 5].filter(id => tab.count(css(".waited-at:nth-child({id + 1})")) == 1)
}

test "the panel names the next grill, shows it warming, and accounts for the charcoal" {
  set_time_limit(12m)
  viewer = open_market()
  tab = viewer.tab
  tab.resize(900, 560)
  expect tab.texts(css("h2")) == ["Light the corn grill"]
  expect tab.value(css("progress")) == "0"
  expect tab.texts(css("dt")) == ["Unburned", "Spent"]

  wait(3s)
  expect 89 < unburned(tab) < 90 and unburned(tab) + spent(tab) == 90
  expect 10 < (tab.value(css("progress")).to_int() else 0) < 100
}

test "the panel counts supper's customers, names the longest wait, and keeps the result until N" {
  set_time_limit(40m)
  viewer = open_supper(960, 600)
  tab = viewer.tab
  expect tab.texts(css(".counts dt")) == ["Served", "Waiting", "Left hungry", "To come"]
  expect tab.texts(css(".counts dd")) == ["0", "0", "0", "30"]

  wait(10s)
  expect tab.texts(css(".counts dd")) == ["0", "2", "0", "28"]
  expect tab.texts(css("h2")) == ["Karibu! The market is open"]
  expect tab.texts(css(".goal p")) == ["The corn order has waited longest. Fan it steadily."]
  expect marked_flames(tab) == [1, 5]
  expect tab.attribute(css(".flames"), "aria-label")
    == "6 of 6 grills lit. Orders waiting: corn, kingfish"

  // A screen reader was told of the first customer, and isn't yet told again.
  spoken = css(".sr-only[role=status]")
  expect tab.has_text(spoken, "Fan it steadily. 0 served, 1 waiting, 0 left hungry, 29 to come.")

  wait(3s)
  expect tab.texts(css(".counts dd")) == ["0", "3", "0", "27"]
  wait(13s)
  expect tab.texts(css(".counts dd")) == ["0", "5", "1", "24"]

  viewer.skip(44s)
  expect_panel_fits(viewer, [".counts"])

  viewer.skip(69500ms)
  expect not tab.is_visible(css(".result"))
  wait(500ms)
  figures = tab.texts(css(".result dd"))
  expect tab.texts(css(".result dt"))
    == ["Served", "Portions burnt", "Row lit in", "Charcoal spent"]
  expect figures[..3] == ["0 of 30", "0", "1:36"] and figures[3] == "{spent(tab)} kg"
  expect tab.has_text(spoken, "Supper is over. 0 of 30 served, 0 portions burnt, row lit in 1:36")
  expect_panel_fits(viewer, [".counts", ".result"])

  at_end = spent(tab)
  viewer.skip(1m)
  expect spent(tab) - at_end > 2 and tab.texts(css(".result dd")) == figures

  tab.press("n")
  wait(1s)
  expect not tab.is_visible(css(".result")) and not tab.is_visible(css(".counts"))
}

test "the panel names the last of two scoops for 2 seconds, and N clears it of those who wait" {
  set_time_limit(12m)
  tab = open_at_two_minutes(960, 600).tab

  // Both presses come before the same tick.
  tab.press("s")
  tab.press("s")
  wait(1900ms)
  expect scoop_words(tab) == ["500 g for the corn grill"]
  expect tab.has_text(css(".goal p"), "order has waited longest.")
  wait(100ms)
  expect scoop_words(tab).is_empty()

  // By now 1,196,713 mg have fallen, and a kilogram of that has been taken.
  tab.click("Scoop")
  wait(100ms)
  expect scoop_words(tab) == ["196 g for the prawn grill"]

  expect marked_flames(tab).size >= 3
  tab.press("n")
  wait(800ms)
  expect is_fresh_evening(tab) and marked_flames(tab).is_empty()
}

test "a low window says that the last embers are in the air, and then that the fire has gone out" {
  set_time_limit(30m)
  var viewer = open_market(has_touch_screen: true)
  tab = viewer.tab
  viewer.shrink()
  viewer.point(-1.2, -0.92)
  tab.key_down("f")
  wait(6m)
  expect status_lines(tab)
    == ["Wave the fan briskly over the coals, or press and hold to flutter it."]

  wait_for_flames(tab, 1, "burned_out", 1m)
  viewer.resize(844, 390)
  expect status_lines(tab) == [
    "The last embers are in the air",
    "The charcoal is used up, but they may still light a grill.",
  ]

  expect_panel_fits(viewer, ["h2"])
  wait(10s)
  expect status_lines(tab)
    == ["The fire has gone out", "Its charcoal was used up before the next grill caught."]
  headline = tab.bounding_box(css("h2"))
  expect headline.y + headline.height <= tab.bounding_box(css(".goal p")).y
  expect_panel_fits(viewer, ["h2"])
}

test "any window says that the next grill is far, once the newest fire has been used up" {
  set_time_limit(30m)
  var viewer = Viewer { ..open_market(has_touch_screen: true), shot: :fourth_gap }
  tab = viewer.tab
  viewer.shrink()
  wait_for_flames(tab, 4, "burning", 2m)
  viewer.point(8.4, -0.92)
  tab.key_down("f")
  wait_for_flames(tab, 1, "burned_out", 10m)

  viewer.resize(512, 320)
  advice = "The prawn grill is far from any fire. Try a new evening."
  expect status_lines(tab) == [advice] and tab.is_visible(css("progress"))
  tab.resize(960, 600)
  expect status_lines(tab) == ["Light the prawn grill", advice]
  expect_panel_fits(viewer, ["progress"])
}

// Plays an evening through, with a scoop at each stage, whose words mustn't move any others.
fn expect_evening_fits(viewer: Viewer) {
  wait(4s)
  expect_panel_fits(viewer, ["progress"])

  // These come to 20 seconds, two minutes and just over four.
  stages: List<(Duration, List<Str>)> = [
    (15s, ["progress"]),
    (100s, [".counts"]),
    (2m, [".counts", ".result"]),
  ]
  for (time, parts) in stages {
    viewer.skip(time)
    tops = tops_of_blocks(viewer)
    viewer.tab.press("s")
    wait(100ms)
    expect tops_of_blocks(viewer) == tops
    expect_panel_fits(viewer, parts + [".scoop p"])
  }
}

// These are two tests so that they can run side by side.
test "the panel fits any window at each stage of an evening" {
  set_time_limit(30m)
  expect_evening_fits(open_market())
}

test "the panel fits any touch screen, whose text is larger, at each stage of an evening" {
  set_time_limit(30m)
  expect_evening_fits(open_market(has_touch_screen: true))
}

test "the headline, the buttons' words and the hint about keys each show from a certain size" {
  set_time_limit(12m)
  has_touch_screen = each(false, true)
  tab = open_market(has_touch_screen: has_touch_screen).tab
  for (width, height, headline) in [(960, 481, true), (960, 480, false)] {
    tab.resize(width, height)
    expect tab.is_visible("Light the corn grill") == headline
  }

  // A word that's kept only for a screen reader is one pixel wide.
  for (width, has_words) in [(577, true), (576, false)] {
    tab.resize(width, 600)
    expect tab.bounding_boxes(css("button span")).map(word => word.width > 1) == [has_words; 3]
  }

  for (width, has_hint) in [(833, not has_touch_screen), (832, false)] {
    tab.resize(width, 600)
    expect tab.is_visible("Arrows move the fan, and F flutters it") == has_hint
  }
}
