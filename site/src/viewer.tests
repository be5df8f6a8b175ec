// A person at the page, for every test that opens it. Places are in meters.
import test_tabs { BrowserTab, TestColor, becomes_true, css, open_blank_tab, wait }

// Where a test expects the camera to be, and the least of the quay that it shows. These figures are
// the tests' own, so that a slip in camera.stet moves the picture away from them.
pub table Shot       | center: F64 | span: F64 {
  first_gap          | 1.5         | 6.0
  second_gap         | 4.6         | 6.2
  fourth_gap         | 11.4        | 6.6
  whole_row          | 8.5         | 22.0
  nearing_corn_stall | 3.41        | 9.155
}

// A window is at least this many meters high, and the top of the quay is this far down it.
const least_height = 6.4
pub const quay_share = 0.71

pub data Viewer {
  tab: BrowserTab,
  has_touch_screen: Bool,
  shot: Shot = :first_gap,
  width: Int = 512,
  height: Int = 320,
}

fn visit(has_touch_screen: Bool) -> Viewer {
  viewer = Viewer { tab: open_blank_tab(), has_touch_screen }
  if has_touch_screen { viewer.tab.add_touch_screen() }
  viewer.tab.add_gpu()
  viewer.tab.set_gpu_drawing(false)
  viewer.tab.set_frame_rate(10)
  viewer.restore_window()
  viewer.tab.visit("/")
  viewer
}

// Evening 1 is a second old. Drawing is slow without a real GPU, so there's none until
// `look_after`.
pub fn open_market(has_touch_screen: Bool = false) -> Viewer {
  viewer = visit(has_touch_screen)
  wait(1s)
  viewer
}

// The same, with that moment drawn.
pub fn look_at_market() -> Viewer {
  viewer = visit(has_touch_screen: false)
  viewer.look_after(1s)
  viewer
}

// The first evening has just lit itself, and the fan is fluttering high in the sky.
pub fn open_supper(width: Int, height: Int) -> Viewer {
  var viewer = open_market()
  tab = viewer.tab
  viewer.skip(95s)
  viewer.resize(width, height)
  expect not tab.is_visible(css(".counts"))
  expect becomes_true(1s, () => tab.is_visible(css(".counts")))
  tab.point_at(css("canvas"), F64(width) / 2.0, 70.0)
  tab.key_down("f")
  viewer
}

// There's enough on the quay for two whole scoops. The prawn grill has least, and then the corn.
pub fn open_at_two_minutes(width: Int, height: Int, has_touch_screen: Bool = false) -> Viewer {
  var viewer = open_market(has_touch_screen: has_touch_screen)
  viewer.skip(119s)
  viewer.resize(width, height)
  viewer
}

pub fn Viewer.resize(edit self, width: Int, height: Int) {
  (@width, @height) = (width, height)
  @restore_window()
}

pub fn Viewer.restore_window(self) { @tab.resize(@width, @height) }

// Lets time pass, and draws only its last moment.
pub fn Viewer.look_after(self, time: Duration) {
  wait(time - 100ms)
  @tab.set_gpu_drawing(true)
  wait(100ms)
  @tab.set_gpu_drawing(false)
}

// Even with nothing drawn, time passes twice as fast in the least window that Chromium allows.
pub fn Viewer.shrink(edit self) { @resize(100, 100) }

// A long wait, for when the fan is idle or high in the sky. Its last ten seconds are in the window
// as it was, so that the camera settles there again.
pub fn Viewer.skip(self, time: Duration) {
  var small = copy self
  small.shrink()
  wait(time - 10s)
  @restore_window()
  wait(10s)
}

fn Viewer.to_pixels(self, x: F64, y: F64) -> (F64, F64) {
  (width, height) = (F64(@width), F64(@height))
  scale = min(height / least_height, width / @shot.span)
  (width / 2.0 + (x - @shot.center) * scale, (height * quay_share).round() + y * scale)
}

pub fn Viewer.point(self, x: F64, y: F64) {
  (left, top) = @to_pixels(x, y)
  @tab.point_at(css("canvas"), left, top)
}

pub fn Viewer.touch(self, x: F64, y: F64, finger: Int = 1) {
  (left, top) = @to_pixels(x, y)
  @tab.finger_down(css("canvas"), left, top, finger: finger)
}

pub fn Viewer.slide(self, x: F64, y: F64, finger: Int = 1) {
  (left, top) = @to_pixels(x, y)
  @tab.finger_move(css("canvas"), left, top, finger: finger)
}

pub fn Viewer.color(self, x: F64, y: F64) -> TestColor {
  (left, top) = @to_pixels(x, y)
  @tab.color_at(css("canvas"), left, top)
}

// The mean red of six points in a row, which evens out lumps and ripples.
pub fn Viewer.redness(self, from_x: F64, to_x: F64, y: F64) -> Int {
  List.filled_by(6, k => @color(from_x + (to_x - from_x) * F64(k) / 5.0, y).r).sum() / 6
}

// How many of 20 points are golden, in the meter of sky to the right of x, above people's heads.
pub fn Viewer.gold_in_sky(self, x: F64) -> Int {
  List
    .filled_by(20, k => @color(x + F64(k) * 0.05, -2.3))
    .count(seen => seen.r > seen.b + 20 and seen.g > 80)
}
