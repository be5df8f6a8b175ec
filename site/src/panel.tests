// What the panel shows, and whether it fits its window.
import test_tabs { BrowserTab, css, wait }
import ./layout { expect_any_window_fits, flaw_at }
import ./readout { is_fresh_evening, scoop_words, spent, spent_in, unburned, wait_for_flames }
import ./viewer { Viewer, open_at_two_minutes, open_market, open_supper }

with test_tabs

// A screen reader is given whatever shows in here.
fn status_lines(tab: BrowserTab) -> List<Text> { tab.texts(css(".goal [role=status] > *")) }

fn marked_flames(tab: BrowserTab) -> List<Int> {
  [0, 1, 2, 3, 4, 5].filter(id => tab.count(css(".waited-at:nth-child({id + 1})")) == 1)
}

test "the panel names the next grill, shows it warming, and accounts for the charcoal" {
  set_time_limit(12m)
  viewer = open_market()
  tab = viewer.tab
  tab.resize(900, 560)
  expect tab.texts(css("h2")) == ["Light the corn grill"]
  expect tab.value(css("progress")) == "0"
  expect tab.texts(css("dt")) == ["Unburned", "Spent"]

  wait(3s)
  expect 89 < unburned(tab) < 90 and unburned(tab) + spent(tab) == 90
  expect 10 < (tab.value(css("progress")).to_int() else 0) < 100
}

test "the panel counts supper's customers, names the longest wait, and keeps the result" {
  set_time_limit(40m)
  viewer = open_supper(960, 600)
  tab = viewer.tab
  expect tab.texts(css(".counts dt")) == ["Served", "Waiting", "Left hungry", "To come"]
  expect tab.texts(css(".counts dd")) == ["0", "0", "0", "30"]

  wait(10s)
  expect tab.texts(css(".counts dd")) == ["0", "2", "0", "28"]
  expect tab.texts(css("h2")) == ["Karibu! The market is open"]
  expect tab.texts(css(".goal p")) == ["The corn order has waited longest. Fan it steadily."]
  expect marked_flames(tab) == [1, 5]
  expect tab.attribute(css(".flames"), "aria-label")
    == "6 of 6 grills lit. Orders waiting: corn, kingfish"

  // A screen reader was told of the first customer, and isn't yet told again.
  spoken = css(".sr-only[role=status]")
  expect tab.has_text(spoken, "Fan it steadily. 0 served, 1 waiting, 0 left hungry, 29 to come.")

  wait(16s)
  expect tab.texts(css(".counts dd")) == ["0", "5", "1", "24"]

  viewer.skip(113500ms)
  expect not tab.is_visible(css(".result"))
  wait(500ms)
  figures = tab.texts(css(".result dd"))
  expect tab.texts(css(".result dt"))
    == ["Served", "Portions burnt", "Row lit in", "Charcoal spent"]
  expect figures[..3] == ["0 of 30", "0", "1:36"] and figures[3] == "{spent(tab)} kg"
  expect tab.has_text(spoken, "Supper is over. 0 of 30 served, 0 portions burnt, row lit in 1:36")
  expect spent_in(tab, 1m) > 2 and tab.texts(css(".result dd")) == figures
}

test "N clears supper away, with three customers waiting" {
  set_time_limit(12m)
  tab = open_supper(512, 320).tab
  wait(13s)
  expect tab.texts(css(".counts dd")) == ["0", "3", "0", "27"]

  tab.press("n")
  wait(800ms)
  expect is_fresh_evening(tab) and marked_flames(tab).is_empty()
}

test "two presses of S before a tick give two scoops, and the panel names the last for 2 seconds" {
  set_time_limit(12m)
  tab = open_at_two_minutes(960, 600).tab
  tab.press("s")
  tab.press("s")
  wait(1900ms)
  expect scoop_words(tab) == ["500 g for the corn grill"]
  expect tab.has_text(css(".goal p"), "order has waited longest.")
  wait(100ms)
  expect scoop_words(tab).is_empty()

  // By now 1,196,713 mg have fallen, and a kilogram of that has been taken.
  tab.click("Scoop")
  wait(100ms)
  expect scoop_words(tab) == ["196 g for the prawn grill"]
}

test "a low window says that the last embers are in the air, and then that the fire has gone out" {
  set_time_limit(30m)
  var viewer = open_market(has_touch_screen: true)
  tab = viewer.tab
  viewer.shrink()
  viewer.point(-1.2, -0.92)
  tab.key_down("f")
  wait(6m)
  expect status_lines(tab)
    == ["Wave the fan briskly over the coals, or press and hold to flutter it."]

  wait_for_flames(tab, 1, "burned_out", 1m)
  viewer.resize(844, 390)
  expect status_lines(tab) == [
    "The last embers are in the air",
    "The charcoal is used up, but they may still light a grill.",
  ]

  expect_any_window_fits(tab)
  tab.resize(844, 390)
  wait(10s)
  expect status_lines(tab)
    == ["The fire has gone out", "Its charcoal was used up before the next grill caught."]
  headline = tab.bounding_box(css("h2"))
  expect headline.y + headline.height <= tab.bounding_box(css(".goal p")).y
  expect_any_window_fits(tab)
}

test "any window says that the next grill is far, once the newest fire has been used up" {
  set_time_limit(30m)
  var viewer = Viewer { ..open_market(has_touch_screen: true), shot: :fourth_gap }
  tab = viewer.tab
  viewer.shrink()
  wait_for_flames(tab, 4, "burning", 2m)
  viewer.point(8.4, -0.92)
  tab.key_down("f")
  wait_for_flames(tab, 1, "burned_out", 10m)

  viewer.resize(512, 320)
  advice = "The prawn grill is far from any fire. Try a new evening."
  expect status_lines(tab) == [advice] and tab.is_visible(css("progress"))
  tab.resize(960, 600)
  expect status_lines(tab) == ["Light the prawn grill", advice]
  expect_any_window_fits(tab)
}

// `parts` is what should show besides the advice, the flames, the weights and the buttons.
fn expect_panel_fits(tab: BrowserTab, parts: [Str]) {
  expect_any_window_fits(tab)
  for k, (width, height) in [(320, 454), (412, 420), (280, 653), (400, 300), (280, 256)] {
    expect (width, height, flaw_at(tab, width, height)) == (width, height, none)
    expect parts.all(part => tab.is_visible(css(part)))
    expect tab.bounding_boxes(css(".flames svg, button")).size == 6 + 3
    expect tab.texts(css(".ledger dd")).count(weight => weight.ends_with(" kg")) == 2

    // The coals are above the top of the quay, which is 71% of the way down.
    advice = tab.bounding_box(css(".goal p"))
    if k < 3 { expect advice.y > F64(height) * 0.71 }
  }
}

test "the panel fits any window at the start, after a scoop in supper and under the result" {
  set_time_limit(30m)
  viewer = open_market(has_touch_screen: each(false, true))
  tab = viewer.tab
  wait(4s)
  expect_panel_fits(tab, ["progress"])

  viewer.skip(115s)
  tab.press("s")
  wait(100ms)
  expect_panel_fits(tab, [".scoop p", ".counts"])

  viewer.skip(2m)
  expect_panel_fits(tab, [".counts", ".result"])
}

// The arcs all lie above the top of the quay, which is 71% of the way down.
fn expect_tally_fits(tab: BrowserTab, parts: [Text]) {
  for (width, height) in [(390, 844), (320, 568), (844, 390), (512, 320), (840, 500), (960, 600)] {
    tab.resize(width, height)
    others = [".goal", ".flames", ".ledger"].map(part => tab.bounding_box(css(part)))
    if height >= 480 { expect others[0].y > F64(height) * 0.71 }
    for part in parts {
      for end in ["first", "last"] {
        box = tab.bounding_box(css("{part} div:{end}-child"))
        expect box.x >= 0 and box.x + box.width <= F64(width)
        expect box.y > F64(height) * 0.71 and box.y + box.height <= F64(height)
        expect others.all(other => not other.overlaps(box))
      }
    }
  }
}

// The words come and go without moving any others.
fn expect_scoop_fits(tab: BrowserTab) {
  for (width, height) in [(390, 844), (320, 568), (844, 390), (512, 320), (600, 500), (840, 500)] {
    tab.resize(width, height)
    others = css("h1, button, .goal, .tally, .flames, .ledger")
    wait(2s)
    before = tab.bounding_boxes(others)
    tab.press("s")
    wait(100ms)
    boxes = tab.bounding_boxes(others)
    expect boxes.map(box => box.y) == before.map(box => box.y)
    expect tab.count(css("button")) == 3 and not tab.overflows_horizontally(css("h1"))

    all = boxes + [tab.bounding_box(css(".scoop p"))]
    for k, box in all {
      expect box.x >= 0 and box.x + box.width <= F64(width)
      expect box.y >= 0 and box.y + box.height <= F64(height)
      expect all[..k].all(other => not other.overlaps(box))
    }
  }
}

test "the words and buttons fit on a phone" {
  set_time_limit(12m)
  tab = open_market().tab
  tab.resize(360, 740)
  boxes = ["h1", "button:last-child", ".goal", ".flames", ".ledger"].map(
    part => tab.bounding_box(css(part))
  )
  for k, box in boxes {
    expect box.x >= 0 and box.x + box.width <= 360 and box.y + box.height <= 740
    expect boxes[..k].all(other => not other.overlaps(box))
  }
}

test "the counts and then the result fit a phone or a desktop, below the arcs" {
  set_time_limit(40m)
  viewer = open_supper(390, 844)
  tab = viewer.tab
  viewer.skip(70s)
  expect_tally_fits(tab, [".counts"])
  viewer.skip(71s)
  expect_tally_fits(tab, [".counts", ".result"])

  tab.press("n")
  wait(1s)
  expect not tab.is_visible(css(".result")) and not tab.is_visible(css(".counts"))
}

test "the title, three buttons and a scoop's words fit, and cover no advice and no counts" {
  set_time_limit(12m)
  viewer = open_market()
  viewer.skip(each(20s, 119s, 240s))
  expect_scoop_fits(viewer.tab)
}
