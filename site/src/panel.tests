import test_tabs { BrowserTab, becomes_true, css, wait }
import ./layout { expect_any_window_fits, flaw_at }
import ./viewer { Viewer, open_market }

with test_tabs

// A screen reader is given whatever shows in here.
fn status_lines(tab: BrowserTab) -> List<Text> { tab.texts(css(".goal [role=status] > *")) }

test "a low window says that the last embers are in the air, and then that the fire has gone out" {
  set_time_limit(30m)
  viewer = Viewer { ..open_market(has_touch_screen: true), scale: 60.94, origin: (422.0, 276.9) }
  tab = viewer.tab
  tab.set_gpu_drawing(false)
  tab.resize(844, 390)
  viewer.point(-1.2, -0.92)
  tab.key_down("f")
  wait(6m)
  expect status_lines(tab)
    == ["Wave the fan briskly over the coals, or press and hold to flutter it."]

  expect becomes_true(1m, () => tab.count(css(".flame-burned_out")) == 1)
  expect status_lines(tab) == [
    "The last embers are in the air",
    "The charcoal is used up, but they may still light a grill.",
  ]

  expect_any_window_fits(tab)
  tab.resize(844, 390)
  wait(10s)
  expect status_lines(tab)
    == ["The fire has gone out", "Its charcoal was used up before the next grill caught."]
  headline = tab.bounding_box(css("h2"))
  expect headline.y + headline.height <= tab.bounding_box(css(".goal p")).y
  expect_any_window_fits(tab)
}

test "any window says that the next grill is far, once the newest fire has been used up" {
  set_time_limit(30m)
  viewer = Viewer { ..open_market(has_touch_screen: true), center: 11.4 }
  tab = viewer.tab
  tab.set_gpu_drawing(false)
  expect becomes_true(2m, () => tab.count(css(".flame-burning")) == 4)
  viewer.point(8.4, -0.92)
  tab.key_down("f")
  expect becomes_true(10m, () => tab.count(css(".flame-burned_out")) == 1)

  advice = "The prawn grill is far from any fire. Try a new evening."
  expect status_lines(tab) == [advice] and tab.is_visible(css("progress"))
  tab.resize(960, 600)
  expect status_lines(tab) == ["Light the prawn grill", advice]
  expect_any_window_fits(tab)
}

// `parts` is what should show besides the advice, the flames, the weights and the buttons.
fn expect_panel_fits(tab: BrowserTab, parts: [Str]) {
  expect_any_window_fits(tab)
  for k, (width, height) in [(320, 454), (412, 420), (280, 653), (400, 300), (280, 256)] {
    expect (width, height, flaw_at(tab, width, height)) == (width, height, none)
    expect parts.all(part => tab.is_visible(css(part)))
    expect tab.bounding_boxes(css(".flames svg, button")).size == 6 + 3
    expect tab.texts(css(".ledger dd")).count(weight => weight.ends_with(" kg")) == 2

    // The coals are above the top of the quay, which is 71% of the way down.
    advice = tab.bounding_box(css(".goal p"))
    if k < 3 { expect advice.y > F64(height) * 0.71 }
  }
}

test "the panel fits any window at the start, after a scoop in supper and under the result" {
  set_time_limit(30m)
  tab = open_market(has_touch_screen: each(false, true)).tab
  tab.set_gpu_drawing(false)
  wait(4s)
  expect_panel_fits(tab, ["progress"])

  wait(115s)
  tab.press("s")
  wait(100ms)
  expect_panel_fits(tab, [".scoop p", ".counts"])

  wait(2m)
  expect_panel_fits(tab, [".counts", ".result"])
}
