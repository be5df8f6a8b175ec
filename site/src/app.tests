import test_tabs { BrowserTab, TestColor, css, open_blank_tab, open_tab, wait }

with test_tabs

// The window is 6.4 m high, so a meter is 50 pixels.
fn open_market() -> BrowserTab {
  tab = open_blank_tab()
  tab.add_gpu()
  tab.resize(512, 320)
  tab.visit("/")
  wait(50ms)
  tab
}

fn color(tab: BrowserTab, x: F64, y: F64) -> TestColor { tab.color_at(css("canvas"), x, y) }

test "the sky is amber at the horizon and blue overhead, and the moon is up" {
  tab = open_market()
  (low, high, moon) = (color(tab, 130, 162), color(tab, 250, 10), color(tab, 396, 55))
  expect low.r > 180 and low.r > low.b + 50
  expect high.b > high.r + 15 and high.b < 120
  expect moon.g > 180
}

test "a browser that has no GPU is told so" {
  tab = open_tab("/")
  wait(50ms)
  expect tab.is_visible("This page needs WebGPU.")
}
