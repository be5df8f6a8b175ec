import test_tabs { BrowserTab, becomes_true, css, open_tab, wait }
import ./readout { is_fresh_evening, scoop_words, spent, spent_in, unburned }
import ./viewer { Viewer, open_at_two_minutes, open_market, open_supper }

with test_tabs

test "the panel names the next grill, shows it warming, and accounts for the charcoal" {
  set_time_limit(12m)
  viewer = open_market()
  tab = viewer.tab
  tab.set_gpu_drawing(false)
  tab.resize(900, 560)
  expect tab.texts(css("h2")) == ["Light the corn grill"]
  expect tab.value(css("progress")) == "0"
  expect tab.texts(css("dt")) == ["Unburned", "Spent"]

  wait(3s)
  expect 89 < unburned(tab) < 90 and unburned(tab) + spent(tab) == 90
  expect 10 < (tab.value(css("progress")).to_int() else 0) < 100
}

test "the evening goes on from where it was after the GPU is lost" {
  set_time_limit(12m)
  viewer = open_market()
  viewer.pass_time(2s)
  before = spent(viewer.tab)
  viewer.tab.lose_gpu(missing_for: 1s)
  viewer.pass_time(2500ms)
  expect spent(viewer.tab) > before
  expect viewer.redness(-0.5, 0.5, -0.89) > 150
}

test "the words and buttons fit on a phone" {
  set_time_limit(12m)
  tab = open_market().tab
  tab.set_gpu_drawing(false)
  tab.resize(360, 740)
  boxes = ["h1", "button:last-child", ".goal", ".flames", ".ledger"].map(
    part => tab.bounding_box(css(part))
  )
  for k, box in boxes {
    expect box.x >= 0 and box.x + box.width <= 360 and box.y + box.height <= 740
    expect boxes[..k].all(other => not other.overlaps(box))
  }
}

test "a browser that has no GPU is told so" {
  tab = open_tab("/")
  wait(50ms)
  expect tab.is_visible("This page needs WebGPU.")

  // The canvas hides the pointer, and there's no fan to stand in for it.
  expect not tab.is_visible(css("canvas"))
}

test "as a GPU goes and comes back, the page shows the canvas or the notice, and never both" {
  set_time_limit(12m)
  tab = open_market().tab
  tab.set_gpu_drawing(false)
  tab.lose_gpu(missing_for: 3s)

  var notices = List<Bool>()
  for _ in 0..12 {
    wait(500ms)
    has_notice = tab.is_visible("This page needs WebGPU.")
    expect tab.is_visible(css("canvas")) != has_notice
    notices.push(has_notice)
  }

  expect notices.has(true) and notices.last() == false
}

test "the panel counts supper's customers, names the longest wait, and keeps the result" {
  set_time_limit(40m)
  tab = open_supper(960, 600)
  expect tab.texts(css(".counts dt")) == ["Served", "Waiting", "Left hungry", "To come"]
  expect tab.texts(css(".counts dd")) == ["0", "0", "0", "30"]

  wait(10s)
  expect tab.texts(css(".counts dd")) == ["0", "2", "0", "28"]
  expect tab.texts(css("h2")) == ["Karibu! The market is open"]
  expect tab.texts(css(".goal p")) == ["The corn order has waited longest. Fan it steadily."]
  expect marked_flames(tab) == [1, 5]
  expect tab.attribute(css(".flames"), "aria-label")
    == "6 of 6 grills lit. Orders waiting: corn, kingfish"

  // A screen reader was told of the first customer, and isn't yet told again.
  spoken = css(".sr-only[role=status]")
  expect tab.has_text(spoken, "Fan it steadily. 0 served, 1 waiting, 0 left hungry, 29 to come.")

  wait(16s)
  expect tab.texts(css(".counts dd")) == ["0", "5", "1", "24"]

  wait(113500ms)
  expect not tab.is_visible(css(".result"))
  wait(500ms)
  figures = tab.texts(css(".result dd"))
  expect tab.texts(css(".result dt"))
    == ["Served", "Portions burnt", "Row lit in", "Charcoal spent"]
  expect figures[..3] == ["0 of 30", "0", "1:36"] and figures[3] == "{spent(tab)} kg"
  expect tab.has_text(spoken, "Supper is over. 0 of 30 served, 0 portions burnt, row lit in 1:36")
  expect spent_in(tab, 1m) > 2 and tab.texts(css(".result dd")) == figures
}

fn marked_flames(tab: BrowserTab) -> List<Int> {
  [0, 1, 2, 3, 4, 5].filter(id => tab.count(css(".waited-at:nth-child({id + 1})")) == 1)
}

test "N clears supper away, with three customers waiting" {
  set_time_limit(12m)
  tab = open_supper(512, 320)
  wait(13s)
  expect tab.texts(css(".counts dd")) == ["0", "3", "0", "27"]

  tab.press("n")
  wait(800ms)
  expect is_fresh_evening(tab) and marked_flames(tab).is_empty()
}

// The arcs all lie above the top of the quay, which is 71% of the way down.
fn expect_tally_fits(tab: BrowserTab, parts: [Text]) {
  for (width, height) in [(390, 844), (320, 568), (844, 390), (512, 320), (840, 500), (960, 600)] {
    tab.resize(width, height)
    others = [".goal", ".flames", ".ledger"].map(part => tab.bounding_box(css(part)))
    if height >= 480 { expect others[0].y > F64(height) * 0.71 }
    for part in parts {
      for end in ["first", "last"] {
        box = tab.bounding_box(css("{part} div:{end}-child"))
        expect box.x >= 0 and box.x + box.width <= F64(width)
        expect box.y > F64(height) * 0.71 and box.y + box.height <= F64(height)
        expect others.all(other => not other.overlaps(box))
      }
    }
  }
}

test "the counts and then the result fit a phone or a desktop, below the arcs" {
  set_time_limit(40m)
  tab = open_supper(390, 844)
  wait(70s)
  expect_tally_fits(tab, [".counts"])
  wait(71s)
  expect_tally_fits(tab, [".counts", ".result"])

  tab.press("n")
  wait(1s)
  expect not tab.is_visible(css(".result")) and not tab.is_visible(css(".counts"))
}

test "two presses of S before a tick give two scoops, and the panel names the last for 2 seconds" {
  set_time_limit(12m)
  tab = open_at_two_minutes(960, 600)
  tab.press("s")
  tab.press("s")
  wait(1900ms)
  expect scoop_words(tab) == ["500 g for the corn grill"]
  expect tab.has_text(css(".goal p"), "order has waited longest.")
  wait(100ms)
  expect scoop_words(tab).is_empty()

  // By now 1,196,713 mg have fallen, and a kilogram of that has been taken.
  tab.click("Scoop")
  wait(100ms)
  expect scoop_words(tab) == ["196 g for the prawn grill"]
}

type Holding = letter | button | enter_on_button | space_on_button

// What the panel says of scoops on each tenth of a second, through three seconds of holding and
// three more after letting go.
fn words_while_holding(tab: BrowserTab, way: Holding) -> List<Text> {
  key = match way {
    :letter => some("s")
    :button => none
    :enter_on_button => some("enter")
    :space_on_button => some("space")
  }

  if way != :letter { tab.focus("Scoop") }
  if way == :button { tab.point_at("Scoop", 5.0, 5.0) }
  if key is some(held) { tab.key_down(held) } else { tab.pointer_down() }

  var said = List<Text>()
  for tenth in 0..60 {
    if key is some(held) and tenth < 30 { tab.key_repeat(held) }
    if tenth == 30 {
      if key is some(held) { tab.key_up(held) } else { tab.pointer_up() }
    }

    wait(100ms)
    said += scoop_words(tab)
  }

  said
}

test "a key or the button that's held for three seconds gives one scoop, and Ctrl+S gives none" {
  set_time_limit(12m)
  tab = open_at_two_minutes(512, 320)
  tab.press("ctrl+s")
  wait(100ms)
  expect scoop_words(tab).is_empty()

  // A second scoop would have other words, or keep these for longer. The third finds under 500 g.
  for k, way in Holding.all {
    said = words_while_holding(tab, way)
    expect said == List.filled(19, said[0]) and said[0].starts_with("500 g") == (k < 2)
  }
}

test "a tap on Scoop gives one scoop on a phone, and leaves the idle fan to carry on" {
  set_time_limit(12m)
  tab = open_at_two_minutes(390, 844, has_touch_screen: true)
  tab.tap("Scoop")
  wait(100ms)
  expect scoop_words(tab) == ["500 g for the prawn grill"]

  // This is what an untouched evening has spent at 125 seconds. A fan that had been taken, moved or
  // fluttered would spend something else.
  wait(4900ms)
  expect spent(tab) == 11.49
}

fn tap_with_second_finger(tab: BrowserTab, button: Str) {
  tab.finger_down(button, 15.0, 15.0, finger: 2)
  tab.finger_up(finger: 2)
  wait(100ms)
}

test "each button takes a tap while another finger holds the fan, which flutters on" {
  set_time_limit(12m)
  tab = open_at_two_minutes(390, 844, has_touch_screen: true)
  tab.finger_down(css("canvas"), 72.0, 547.0)
  tap_with_second_finger(tab, "Scoop")
  expect scoop_words(tab) == ["500 g for the prawn grill"]

  for is_on in ["true", "false"] {
    tap_with_second_finger(tab, "Whole row")
    expect tab.attribute("Whole row", "aria-pressed") == is_on
  }

  tap_with_second_finger(tab, "New evening")
  wait(700ms)
  expect is_fresh_evening(tab)

  // The finger is now over the new evening's first grill, and hasn't stirred since it came down.
  wait(1s)
  expect spent_in(tab, 1500ms) > 0.08
  tab.finger_up()
  wait(3s)
  expect spent_in(tab, 2s) < 0.04
}

test "on a touch screen a click gives one scoop, and a finger that slides on does nothing" {
  set_time_limit(12m)
  tab = open_at_two_minutes(390, 844, has_touch_screen: true)
  tab.click("Scoop")
  wait(100ms)
  expect scoop_words(tab) == ["500 g for the prawn grill"]

  for button in ["New evening", "Scoop"] {
    tab.finger_down(css("canvas"), 200.0, 200.0)
    tab.finger_move(button, 15.0, 15.0)
    tab.finger_up()
    wait(100ms)
  }

  expect scoop_words(tab) == ["500 g for the prawn grill"]
  wait(1s)
  expect tab.is_visible(css(".counts"))
}

// The words come and go without moving any others.
fn expect_scoop_fits(tab: BrowserTab) {
  for (width, height) in [(390, 844), (320, 568), (844, 390), (512, 320), (600, 500), (840, 500)] {
    tab.resize(width, height)
    others = css("h1, button, .goal, .tally, .flames, .ledger")
    wait(2s)
    before = tab.bounding_boxes(others)
    tab.press("s")
    wait(100ms)
    boxes = tab.bounding_boxes(others)
    expect boxes.map(box => box.y) == before.map(box => box.y)
    expect tab.count(css("button")) == 3 and not tab.overflows_horizontally(css("h1"))

    all = boxes + [tab.bounding_box(css(".scoop p"))]
    for k, box in all {
      expect box.x >= 0 and box.x + box.width <= F64(width)
      expect box.y >= 0 and box.y + box.height <= F64(height)
      expect all[..k].all(other => not other.overlaps(box))
    }
  }
}

test "the title, three buttons and a scoop's words fit, and cover no advice and no counts" {
  set_time_limit(12m)
  tab = open_market().tab
  tab.set_gpu_drawing(false)
  wait(each(20s, 119s, 240s))
  expect_scoop_fits(tab)
}
