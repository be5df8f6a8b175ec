// Whether the words and buttons fit their window. This is the only check of that, and it tries
// every window that's listed here.
import random
import test_tabs { BoundingBox, css }
import ./viewer { Viewer, quay_share }

// All that the page shows over the picture, in blocks and then in its smallest pieces.
const blocks = "h1, button, .goal, .tally, .flames, .ledger"
const words = ".panel :is(h2, p, dt, dd)"
const pieces = "h1, .keys, button, {words}, .panel :is(progress, svg)"

// `over_water` is what has to stay under the top of the quay, clear of the grills and their arcs. A
// desktop's window only has room for that without a touch screen, which makes the text larger.
data Window { width: Int, height: Int, over_water: Text? = none, is_desktop: Bool = false }

// Some desktops and phones. The lower or narrower one is, the less of the panel is over its water.
const devices: List<Window> = [
  Window { width: 960, height: 600, over_water: ".goal, .tally", is_desktop: true },
  Window { width: 840, height: 500, over_water: ".goal, .tally", is_desktop: true },
  Window { width: 390, height: 844, over_water: ".goal, .tally" },
  Window { width: 320, height: 568, over_water: ".goal, .tally" },
  Window { width: 844, height: 390, over_water: ".tally" },
  Window { width: 512, height: 320, over_water: ".tally" },
  Window { width: 412, height: 420, over_water: ".goal p" },
  Window { width: 320, height: 454, over_water: ".goal p" },
  Window { width: 280, height: 653, over_water: ".goal p" },
  Window { width: 600, height: 500 },
  Window { width: 400, height: 300 },
  Window { width: 360, height: 740 },
]

// Those, the least window, both sides of each size at which the style sheet changes, and some at
// random.
fn windows() -> List<Window> {
  var rng = random.new(1), all = devices
  for width in [280, 336, 337, 480, 481, 576, 577, 832, 833] {
    for height in [256, 480, 481, 704, 705] { all.push(Window { width, height }) }
  }

  for _ in 0..25 {
    all.push(Window { width: 280 + rng.below(700), height: 256 + rng.below(600) })
  }

  all
}

fn Window.holds(self, box: BoundingBox) -> Bool {
  box.x >= 0
    and box.x + box.width <= F64(@width)
    and box.y >= 0
    and box.y + box.height <= F64(@height)
}

// What's wrong in this window, if anything is.
fn flaw_in(viewer: Viewer, window: Window, parts: [Str]) -> Text? {
  tab = viewer.tab
  tab.resize(window.width, window.height)
  if parts.any(part => not tab.is_visible(css(part))) { return "a part is hidden" }
  if tab.bounding_boxes(css("h1, button, .flames svg, .goal p, .ledger dd")).size
      != 1 + 3 + 6 + 1 + 2 {
    return "the title, a button, a flame, the advice or a weight is hidden"
  }

  for selector in ["{blocks}, .scoop p", pieces] {
    boxes = tab.bounding_boxes(css(selector))
    for k, box in boxes {
      if not window.holds(box) { return "{box} is cut off" }
      if boxes[..k].any(other => other.overlaps(box)) { return "{box} covers something" }
    }
  }

  if tab.overflows_horizontally(css("h1, {words}")) { return "words spill out" }

  // The smallest words are 12 pixels high, on a line of 15.
  if tab.bounding_boxes(css(words)).any(line => line.height < 15) { return "words are too small" }

  if window.is_desktop and viewer.has_touch_screen { return none }
  if window.over_water is some(low) and tab.is_visible(css(low)) {
    quay = F64(window.height) * quay_share
    if tab.bounding_boxes(css(low)).any(box => box.y <= quay) { return "{low} is above the quay" }
  }

  none
}

// `parts` is what should show at this stage, besides what always does. No time passes.
pub fn expect_panel_fits(viewer: Viewer, parts: [Str]) {
  flaws = windows().filter_map(
    window => flaw_in(viewer, window, parts)
      .map(flaw => "{window.width} by {window.height}: {flaw}")
  )

  expect flaws == []
  viewer.restore_window()
}

// How far down each block is, in each of the devices' windows. No time passes.
pub fn tops_of_blocks(viewer: Viewer) -> List<List<F64>> {
  tops = devices.map(window => {
    viewer.tab.resize(window.width, window.height)
    viewer.tab.bounding_boxes(css(blocks)).map(box => box.y)
  })

  viewer.restore_window()
  tops
}
