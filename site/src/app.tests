import test_tabs { BrowserTab, TestColor, css, open_blank_tab, open_tab, wait }

with test_tabs

// The window is 6.4 m high, so a meter is 50 pixels.
fn open_market() -> BrowserTab {
  tab = open_blank_tab()
  tab.add_gpu()
  tab.resize(512, 320)
  tab.visit("/")
  wait(50ms)
  tab
}

// The color at a place in meters, while the camera is where it starts.
fn color(tab: BrowserTab, x: F64, y: F64) -> TestColor {
  tab.color_at(css("canvas"), 186.0 + x * 50.0, 227.0 + y * 50.0)
}

fn point(tab: BrowserTab, x: F64, y: F64) {
  tab.point_at(css("canvas"), 186.0 + x * 50.0, 227.0 + y * 50.0)
}

// Drawing is slow without a real GPU, so only the last moment is drawn.
fn pass_time(tab: BrowserTab, time: Duration) {
  tab.set_gpu_drawing(false)
  wait(time)
  tab.set_gpu_drawing(true)
  wait(100ms)
}

// The mean red of eight points in a row, which evens out lumps and ripples.
fn redness(tab: BrowserTab, from_x: F64, to_x: F64, y: F64) -> Int {
  List.filled_by(8, k => color(tab, from_x + (to_x - from_x) * F64(k) / 7.0, y).r).sum() / 8
}

test "the sky is amber at the horizon and blue overhead, and the moon is up" {
  set_time_limit(3m)
  tab = open_market()
  (low, high, moon) = (color(tab, -1.1, -1.3), color(tab, 1.3, -4.3), color(tab, 4.2, -3.44))
  expect low.r > 180 and low.r > low.b + 50
  expect high.b > high.r + 15 and high.b < 120
  expect moon.g > 180
}

test "the first grill glows, lights the paving and shows in the water, and the second is cold" {
  set_time_limit(3m)
  tab = open_market()
  expect redness(tab, -0.5, 0.5, -0.89) > 150 and redness(tab, 2.5, 3.5, -0.89) < 60
  expect redness(tab, -0.3, 0.3, -0.1) > redness(tab, 2.7, 3.3, -0.1) + 40
  expect redness(tab, -0.5, 0.5, 1.08) > redness(tab, 2.5, 3.5, 1.08) + 15
}

test "the fan is drawn under the pointer" {
  set_time_limit(3m)
  tab = open_market()
  before = redness(tab, 2.85, 3.15, -3.0)
  point(tab, 3.0, -3.0)
  pass_time(tab, 100ms)
  straw = color(tab, 3.15, -2.97)
  expect straw.r > straw.b + 20 and redness(tab, 2.85, 3.15, -3.0) > before + 15
}

test "fanning sends up embers, and the paths of those that land stay in the sky" {
  set_time_limit(3m)
  tab = open_market()
  tab.set_frame_rate(10)
  (clear_sky, cold_bed) = (redness(tab, 0.2, 1.6, -2.3), redness(tab, 2.4, 3.0, -0.89))
  point(tab, -0.4, -1.1)
  tab.pointer_down()
  pass_time(tab, 12s)
  tab.pointer_up()
  pass_time(tab, 6s)
  expect redness(tab, 0.2, 1.6, -2.3) > clear_sky + 20
  expect redness(tab, 2.4, 3.0, -0.89) > cold_bed + 100
}

test "a browser that has no GPU is told so" {
  tab = open_tab("/")
  wait(50ms)
  expect tab.is_visible("This page needs WebGPU.")
}
