// A person at the page, for tests that look at the picture. Places are in meters.
import test_tabs { BrowserTab, TestColor, becomes_true, css, open_blank_tab, wait }

// `center` is where the test expects the camera to be, and `scale` is the pixels in a meter.
// `origin` is the pixel that shows the top of the quay there.
pub data Viewer {
  tab: BrowserTab,
  center: F64 = 1.5,
  scale: F64 = 50.0,
  origin: (F64, F64) = (256.0, 227.0),
}

pub fn open_market(has_touch_screen: Bool = false) -> Viewer {
  tab = open_blank_tab()
  if has_touch_screen { tab.add_touch_screen() }
  tab.add_gpu()
  tab.resize(512, 320)
  tab.set_frame_rate(10)
  tab.visit("/")
  viewer = Viewer { tab }
  viewer.pass_time(1s)
  viewer
}

// The first evening has just lit itself, and the fan is fluttering high in the sky.
pub fn open_supper(width: Int, height: Int) -> BrowserTab {
  tab = open_market().tab
  tab.set_gpu_drawing(false)
  wait(95s)
  tab.resize(width, height)
  expect not tab.is_visible(css(".counts"))
  expect becomes_true(1s, () => tab.is_visible(css(".counts")))
  tab.point_at(css("canvas"), F64(width) / 2.0, 70.0)
  tab.key_down("f")
  tab
}

// Drawing is slow without a real GPU, so only the last moment is drawn.
pub fn Viewer.pass_time(self, time: Duration) {
  @tab.set_gpu_drawing(false)
  wait(time - 100ms)
  @tab.set_gpu_drawing(true)
  wait(100ms)
}

fn Viewer.to_pixels(self, x: F64, y: F64) -> (F64, F64) {
  (@origin.0 + (x - @center) * @scale, @origin.1 + y * @scale)
}

pub fn Viewer.point(self, x: F64, y: F64) {
  (left, top) = @to_pixels(x, y)
  @tab.point_at(css("canvas"), left, top)
}

pub fn Viewer.color(self, x: F64, y: F64) -> TestColor {
  (left, top) = @to_pixels(x, y)
  @tab.color_at(css("canvas"), left, top)
}

// The mean red of six points in a row, which evens out lumps and ripples.
pub fn Viewer.redness(self, from_x: F64, to_x: F64, y: F64) -> Int {
  List.filled_by(6, k => @color(from_x + (to_x - from_x) * F64(k) / 5.0, y).r).sum() / 6
}

// How many of 20 points are golden, in the meter of sky to the right of x, above people's heads.
pub fn Viewer.gold_in_sky(self, x: F64) -> Int {
  List
    .filled_by(20, k => @color(x + F64(k) * 0.05, -2.3))
    .count(seen => seen.r > seen.b + 20 and seen.g > 80)
}

// There's enough on the quay for two whole scoops. The prawn grill has least, and then the corn.
pub fn open_at_two_minutes(width: Int, height: Int, has_touch_screen: Bool = false) -> BrowserTab {
  tab = open_market(has_touch_screen: has_touch_screen).tab
  tab.set_gpu_drawing(false)
  wait(119s)
  tab.resize(width, height)
  tab
}
