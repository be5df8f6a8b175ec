import test_tabs { BrowserTab, becomes_true, css, wait }
import ./viewer { Viewer, open_market }

with test_tabs

// A screen reader is given whatever shows in here.
fn status_lines(tab: BrowserTab) -> List<Text> { tab.texts(css(".goal [role=status] > *")) }

test "a low window says that the last embers are in the air, and then that the fire has gone out" {
  set_time_limit(30m)
  viewer = Viewer { ..open_market(), scale: 60.94, origin: (422.0, 276.9) }
  tab = viewer.tab
  tab.set_gpu_drawing(false)
  tab.resize(844, 390)
  viewer.point(-1.2, -0.92)
  tab.key_down("f")
  wait(6m)
  expect status_lines(tab)
    == ["Wave the fan briskly over the coals, or press and hold to flutter it."]

  expect becomes_true(1m, () => tab.count(css(".flame-burned_out")) == 1)
  expect status_lines(tab) == [
    "The last embers are in the air",
    "The charcoal is used up, but they may still light a grill.",
  ]

  wait(10s)
  expect status_lines(tab)
    == ["The fire has gone out", "Its charcoal was used up before the next grill caught."]
  headline = tab.bounding_box(css("h2"))
  expect headline.y + headline.height <= tab.bounding_box(css(".goal p")).y
}
