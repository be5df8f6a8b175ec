// The page as its GPU comes and goes. Its other tests are in panel.tests, input.tests, button.tests
// and scene/picture.tests.
import test_tabs { css, open_tab, wait }
import ./readout { spent }
import ./viewer { open_market }

with test_tabs

test "the evening goes on from where it was after the GPU is lost" {
  set_time_limit(12m)
  viewer = open_market()
  wait(2s)
  before = spent(viewer.tab)
  viewer.tab.lose_gpu(missing_for: 1s)
  viewer.look_after(2500ms)
  expect spent(viewer.tab) > before
  expect viewer.redness(-0.5, 0.5, -0.89) > 150
}

test "a browser that has no GPU is told so" {
  tab = open_tab("/")
  wait(50ms)
  expect tab.is_visible("This page needs WebGPU.")

  // The canvas hides the pointer, and there's no fan to stand in for it.
  expect not tab.is_visible(css("canvas"))
}

test "as a GPU goes and comes back, the page shows the canvas or the notice, and never both" {
  set_time_limit(12m)
  tab = open_market().tab
  tab.lose_gpu(missing_for: 3s)

  var notices = List<Bool>()
  for _ in 0..12 {
    wait(500ms)
    has_notice = tab.is_visible("This page needs WebGPU.")
    expect tab.is_visible(css("canvas")) != has_notice
    notices.push(has_notice)
  }

  expect notices.has(true) and notices.last() == false
}
