// Whether the panel fits its window.
import random
import test_tabs { BrowserTab, css }

// All that the page shows over the picture, in its smallest pieces.
const pieces = "h1, .keys, button, .panel :is(h2, p, dt, dd, progress, svg)"

// What's wrong in a window of this size, if anything is.
pub fn flaw_at(tab: BrowserTab, width: Int, height: Int) -> Text? {
  tab.resize(width, height)
  boxes = tab.bounding_boxes(css(pieces))
  for k, box in boxes {
    if box.x < 0
        or box.x + box.width > F64(width)
        or box.y < 0
        or box.y + box.height > F64(height) {
      return "{box} is cut off"
    }

    if boxes[..k].any(other => other.overlaps(box)) { return "{box} covers something" }
  }

  if tab.overflows_horizontally(css("h1, .panel :is(h2, p, dt, dd)")) { return "words spill out" }

  // The smallest words are 12 pixels high, on a line of 15.
  if tab.bounding_boxes(css(".panel :is(h2, p, dt, dd)")).any(line => line.height < 15) {
    return "words are too small"
  }

  none
}

// The least window, both sides of each size at which the style sheet changes, and some at random.
fn windows() -> List<(Int, Int)> {
  var rng = random.new(1)
  var sizes = List.filled_by(25, _ => (280 + rng.below(700), 256 + rng.below(600)))
  for width in [280, 336, 337, 480, 481, 576, 577, 832, 833] {
    for height in [256, 480, 481, 704, 705] { sizes.push((width, height)) }
  }

  sizes
}

// No time passes, but the window is left at another size.
pub fn expect_any_window_fits(tab: BrowserTab) {
  flawed = windows().filter(((width, height)) => flaw_at(tab, width, height) is not none)
  expect flawed == []
}
