// Each press of a button acts exactly once, however it's pressed and whatever other fingers do.
import test_tabs { BrowserTab, css, wait }
import ./readout { is_fresh_evening }
import ./viewer { open_market }

with test_tabs

table Label   | text: Str {
  scoop       | "Scoop"
  whole_row   | "Whole row"
  new_evening | "New evening"
}

table Way         | key: Str? | is_press: Bool {
  finger          | none      | true
  wobbling_finger | none      | true
  mouse           | none      | true
  enter           | "enter"   | true
  space           | "space"   | true
  finger_slid_on  | none      | false
  finger_slid_off | none      | false
  finger_canceled | none      | false
}

// When a second finger is on the picture.
type Company = never_there | throughout | comes_midway | leaves_midway

// Whether the page shows that this button has acted, since it was last asked.
fn has_acted(tab: BrowserTab, label: Label) -> Bool {
  match label {
    :scoop => {
      wait(100ms)
      has_words = tab.is_visible(css(".scoop p"))
      if has_words { wait(2s) }
      has_words
    }
    :whole_row => {
      is_on = tab.attribute("Whole row", "aria-pressed") == "true"
      if is_on { tab.press("w") }
      is_on
    }
    :new_evening => {
      wait(800ms)
      is_fresh = is_fresh_evening(tab)
      if is_fresh { wait(2s) }
      is_fresh
    }
  }
}

// Presses, holds and lets go, and returns how often the button was seen to act.
fn times_acted(tab: BrowserTab, label: Label, way: Way, company: Company) -> Int {
  (button, picture) = (label.text, css("canvas"))
  if company is :throughout | :leaves_midway { tab.finger_down(picture, 161.0, 187.0, finger: 2) }
  if way.key is some(key) {
    tab.focus(button)
    tab.key_down(key)
  } else if way == :mouse {
    tab.point_at(button, 15.0, 15.0)
    tab.pointer_down()
  } else if way == :finger_slid_on {
    tab.finger_down(picture, 170.0, 187.0)
  } else {
    tab.finger_down(button, 8.0, 8.0)
  }

  if company == :comes_midway { tab.finger_down(picture, 161.0, 187.0, finger: 2) }
  if company == :leaves_midway { tab.finger_up(finger: 2) }
  var times = if has_acted(tab, label) { 1 } else { 0 }

  if way.key is some(key) { tab.key_repeat(key) }
  match way {
    :enter | :space => tab.key_up(way.name)
    :mouse => tab.pointer_up()
    :finger_canceled => tab.cancel_touch()
    else => {
      if way is :wobbling_finger | :finger_slid_on { tab.finger_move(button, 28.0, 28.0) }
      if way == :finger_slid_off { tab.finger_move(picture, 170.0, 187.0) }
      tab.finger_up()
    }
  }

  if has_acted(tab, label) { times += 1 }
  if company is :throughout | :comes_midway and way != :finger_canceled { tab.finger_up(finger: 2) }
  times
}

test "each press of any button acts once, and nothing else does, whatever another finger is doing" {
  set_time_limit(20m)
  label = each(Label.all)
  tab = open_market(has_touch_screen: true).tab
  tab.set_gpu_drawing(false)
  expect tab.count(css("button")) == Label.all.size

  // The fan flutters over the coals throughout, so there's always fresh charcoal to scoop.
  tab.point_at(css("canvas"), 161.0, 187.0)
  tab.key_down("f")
  wait(9s)
  var wrong = List<(Way, Company, Int)>()
  for way in Way.all {
    for company in Company.all {
      times = times_acted(tab, label, way, company)
      if times != if way.is_press { 1 } else { 0 } { wrong.push((way, company, times)) }
    }
  }

  expect wrong == []
}
