// Each press of a button acts exactly once, however it's pressed and whatever other fingers do.
import test_tabs { BrowserTab, css, wait }
import ./readout { is_fresh_evening, scoop_words, spent, spent_in }
import ./viewer { open_at_two_minutes, open_market }

with test_tabs

table Label   | text: Str {
  scoop       | "Scoop"
  whole_row   | "Whole row"
  new_evening | "New evening"
}

table Way         | key: Str? | is_press: Bool {
  finger          | none      | true
  wobbling_finger | none      | true
  mouse           | none      | true
  enter           | "enter"   | true
  space           | "space"   | true
  finger_slid_on  | none      | false
  finger_slid_off | none      | false
  finger_canceled | none      | false
}

// When a second finger is on the picture.
type Company = never_there | throughout | comes_midway | leaves_midway

// Whether the page shows that this button has acted, since it was last asked.
fn has_acted(tab: BrowserTab, label: Label) -> Bool {
  match label {
    :scoop => {
      wait(100ms)
      has_words = tab.is_visible(css(".scoop p"))
      if has_words { wait(2s) }
      has_words
    }
    :whole_row => {
      is_on = tab.attribute("Whole row", "aria-pressed") == "true"
      if is_on { tab.press("w") }
      is_on
    }
    :new_evening => {
      wait(800ms)
      is_fresh = is_fresh_evening(tab)
      if is_fresh { wait(2s) }
      is_fresh
    }
  }
}

// Presses, holds and lets go, and returns how often the button was seen to act.
fn times_acted(tab: BrowserTab, label: Label, way: Way, company: Company) -> Int {
  (button, picture) = (label.text, css("canvas"))
  if company is :throughout | :leaves_midway { tab.finger_down(picture, 161.0, 187.0, finger: 2) }
  if way.key is some(key) {
    tab.focus(button)
    tab.key_down(key)
  } else if way == :mouse {
    tab.point_at(button, 15.0, 15.0)
    tab.pointer_down()
  } else if way == :finger_slid_on {
    tab.finger_down(picture, 170.0, 187.0)
  } else {
    tab.finger_down(button, 8.0, 8.0)
  }

  if company == :comes_midway { tab.finger_down(picture, 161.0, 187.0, finger: 2) }
  if company == :leaves_midway { tab.finger_up(finger: 2) }
  var times = if has_acted(tab, label) { 1 } else { 0 }

  if way.key is some(key) { tab.key_repeat(key) }
  match way {
    :enter | :space => tab.key_up(way.name)
    :mouse => tab.pointer_up()
    :finger_canceled => tab.cancel_touch()
    else => {
      if way is :wobbling_finger | :finger_slid_on { tab.finger_move(button, 28.0, 28.0) }
      if way == :finger_slid_off { tab.finger_move(picture, 170.0, 187.0) }
      tab.finger_up()
    }
  }

  if has_acted(tab, label) { times += 1 }
  if company is :throughout | :comes_midway and way != :finger_canceled { tab.finger_up(finger: 2) }
  times
}

test "each press of any button acts once, and nothing else does, whatever another finger is doing" {
  set_time_limit(20m)
  label = each(Label.all)
  tab = open_market(has_touch_screen: true).tab
  expect tab.count(css("button")) == Label.all.size

  // The fan flutters over the coals throughout, so there's always fresh charcoal to scoop.
  tab.point_at(css("canvas"), 161.0, 187.0)
  tab.key_down("f")
  wait(9s)
  var wrong = List<(Way, Company, Int)>()
  for way in Way.all {
    for company in Company.all {
      times = times_acted(tab, label, way, company)
      if times != if way.is_press { 1 } else { 0 } { wrong.push((way, company, times)) }
    }
  }

  expect wrong == []
}

type Holding = letter | button | enter_on_button | space_on_button

// What the panel says of scoops on each tenth of a second, through three seconds of holding and
// three more after letting go.
fn words_while_holding(tab: BrowserTab, way: Holding) -> List<Text> {
  key = match way {
    :letter => some("s")
    :button => none
    :enter_on_button => some("enter")
    :space_on_button => some("space")
  }

  if way != :letter { tab.focus("Scoop") }
  if way == :button { tab.point_at("Scoop", 5.0, 5.0) }
  if key is some(held) { tab.key_down(held) } else { tab.pointer_down() }

  var said = List<Text>()
  for tenth in 0..60 {
    if key is some(held) and tenth < 30 { tab.key_repeat(held) }
    if tenth == 30 {
      if key is some(held) { tab.key_up(held) } else { tab.pointer_up() }
    }

    wait(100ms)
    said += scoop_words(tab)
  }

  said
}

test "a key or the button that's held for three seconds gives one scoop, and Ctrl+S gives none" {
  set_time_limit(12m)
  tab = open_at_two_minutes(512, 320).tab
  tab.press("ctrl+s")
  wait(100ms)
  expect scoop_words(tab).is_empty()

  // A second scoop would have other words, or keep these for longer. The third finds under 500 g.
  for k, way in Holding.all {
    said = words_while_holding(tab, way)
    expect said == List.filled(19, said[0]) and said[0].starts_with("500 g") == (k < 2)
  }
}

test "a tap on Scoop gives one scoop on a phone, and leaves the idle fan to carry on" {
  set_time_limit(12m)
  tab = open_at_two_minutes(390, 844, has_touch_screen: true).tab
  tab.tap("Scoop")
  wait(100ms)
  expect scoop_words(tab) == ["500 g for the prawn grill"]

  // This is what an untouched evening has spent at 125 seconds. A fan that had been taken, moved or
  // fluttered would spend something else.
  wait(4900ms)
  expect spent(tab) == 11.49
}

fn tap_with_second_finger(tab: BrowserTab, button: Str) {
  tab.finger_down(button, 15.0, 15.0, finger: 2)
  tab.finger_up(finger: 2)
  wait(100ms)
}

test "each button takes a tap while another finger holds the fan, which flutters on" {
  set_time_limit(12m)
  tab = open_at_two_minutes(390, 844, has_touch_screen: true).tab
  tab.finger_down(css("canvas"), 72.0, 547.0)
  tap_with_second_finger(tab, "Scoop")
  expect scoop_words(tab) == ["500 g for the prawn grill"]

  for is_on in ["true", "false"] {
    tap_with_second_finger(tab, "Whole row")
    expect tab.attribute("Whole row", "aria-pressed") == is_on
  }

  tap_with_second_finger(tab, "New evening")
  wait(700ms)
  expect is_fresh_evening(tab)

  // The finger is now over the new evening's first grill, and hasn't stirred since it came down.
  wait(1s)
  expect spent_in(tab, 1500ms) > 0.08
  tab.finger_up()
  wait(3s)
  expect spent_in(tab, 2s) < 0.04
}

test "on a touch screen a click gives one scoop, and a finger that slides on does nothing" {
  set_time_limit(12m)
  tab = open_at_two_minutes(390, 844, has_touch_screen: true).tab
  tab.click("Scoop")
  wait(100ms)
  expect scoop_words(tab) == ["500 g for the prawn grill"]

  for button in ["New evening", "Scoop"] {
    tab.finger_down(css("canvas"), 200.0, 200.0)
    tab.finger_move(button, 15.0, 15.0)
    tab.finger_up()
    wait(100ms)
  }

  expect scoop_words(tab) == ["500 g for the prawn grill"]
  wait(1s)
  expect tab.is_visible(css(".counts"))
}
