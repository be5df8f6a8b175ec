// Whether the panel fits its window.
import test_tabs { BrowserTab, css }

// All that the page shows over the picture, in its smallest pieces.
const pieces = "h1, .keys, button, .panel :is(h2, p, dt, dd, progress, svg)"

// What's wrong in a window of this size, if anything is.
pub fn flaw_at(tab: BrowserTab, width: Int, height: Int) -> Text? {
  tab.resize(width, height)
  boxes = tab.bounding_boxes(css(pieces))
  for k, box in boxes {
    if box.x < 0 or box.x + box.width > F64(width) or box.y < 0 or box.y + box.height > F64(height) {
      return "{box} is cut off"
    }

    if boxes[..k].any(other => other.overlaps(box)) { return "{box} covers something" }
  }

  if tab.overflows_horizontally(css("h1, .panel :is(h2, p, dt, dd)")) { return "words spill out" }

  // The smallest words are 12 pixels high, on a line of 15.
  if tab.bounding_boxes(css(".panel :is(h2, p, dt, dd)")).any(line => line.height < 15) {
    return "words are too small"
  }

  none
}
