// What the panel says, for any test of the page.
import test_tabs { BrowserTab, becomes_true, css, wait }
import ./report { Kilograms }

pub fn unburned(tab: BrowserTab) -> Kilograms { weight_in_ledger(tab, 0) }

pub fn spent(tab: BrowserTab) -> Kilograms { weight_in_ledger(tab, 1) }

fn weight_in_ledger(tab: BrowserTab, place: Int) -> Kilograms {
  figure = tab.texts(css(".ledger dd"))[place].strip_suffix(" kg") else panic("it's in kilograms")
  Kilograms.read(figure) else panic("it's a weight")
}

// What the panel says is spent in this time. The first grill and its embers spend about 7 g a
// second at rest and 70 g under a flutter, and take three seconds to settle after one.
pub fn spent_in(tab: BrowserTab, time: Duration) -> Kilograms {
  before = spent(tab)
  wait(time)
  spent(tab) - before
}

// Nothing is spent yet, and there are no counts and no result.
pub fn is_fresh_evening(tab: BrowserTab) -> Bool { tab.texts(css("dd")) == ["90.00 kg", "0.00 kg"] }

pub fn scoop_words(tab: BrowserTab) -> List<Text> { tab.texts(css(".scoop[role=status] p")) }

// `state` is "burning" or "burned_out".
pub fn wait_for_flames(tab: BrowserTab, count: Int, state: Str, limit: Duration) {
  expect becomes_true(limit, () => tab.count(css(".flame-{state}")) == count)
}
