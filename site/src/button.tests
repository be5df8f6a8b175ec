// Each press of a button acts exactly once, however it's pressed and whatever other fingers do.
import test_tabs { BrowserTab, css, wait }
import ./readout { is_fresh_evening, scoop_words, spent, spent_in }
import ./viewer { Viewer, open_at_two_minutes, open_market }

with test_tabs

table Label   | text: Str     | letter: Str {
  scoop       | "Scoop"       | "s"
  whole_row   | "Whole row"   | "w"
  new_evening | "New evening" | "n"
}

// The last three ways of touching a button aren't presses.
type Way =
  | finger
  | wobbling_finger
  | mouse
  | letter
  | enter
  | space
  | finger_slid_on
  | finger_slid_off
  | finger_canceled

fn Way.is_press(self) -> Bool {
  self is not (:finger_slid_on | :finger_slid_off | :finger_canceled)
}

// Every test here presses a button by `begin`, `hold` and `end`.
data Press { label: Label, way: Way, finger: Int = 1 }

fn Press.key(self) -> Str? {
  match @way {
    :letter => @label.letter
    :enter | :space => @way.name
    else => none
  }
}

fn Press.begin(self, viewer: Viewer) {
  (tab, button) = (viewer.tab, @label.text)
  if @way is :enter | :space { tab.focus(button) }
  if @key() is some(key) {
    tab.key_down(key)
  } else if @way == :mouse {
    tab.point_at(button, 15.0, 15.0)
    tab.pointer_down()
  } else if @way == :finger_slid_on {
    viewer.touch(-0.2, -0.8, finger: @finger)
  } else {
    tab.finger_down(button, 8.0, 8.0, finger: @finger)
  }
}

// A key that's held down repeats.
fn Press.hold(self, viewer: Viewer) {
  if @key() is some(key) { viewer.tab.key_repeat(key) }
}

fn Press.end(self, viewer: Viewer) {
  tab = viewer.tab
  if @key() is some(key) {
    tab.key_up(key)
  } else if @way == :mouse {
    tab.pointer_up()
  } else if @way == :finger_canceled {
    tab.cancel_touch()
  } else {
    if @way is :wobbling_finger | :finger_slid_on {
      tab.finger_move(@label.text, 28.0, 28.0, finger: @finger)
    }

    if @way == :finger_slid_off { viewer.slide(-0.2, -0.8, finger: @finger) }
    tab.finger_up(finger: @finger)
  }
}

// Presses and lets go at once, and then waits for a frame.
fn Press.make(self, viewer: Viewer) {
  @begin(viewer)
  @end(viewer)
  wait(100ms)
}

// When a second finger is on the picture.
type Company = never_there | throughout | comes_midway | leaves_midway

fn is_whole_row_on(tab: BrowserTab) -> Bool { tab.attribute("Whole row", "aria-pressed") == "true" }

// Whether the page shows that this button acts during these steps.
fn acts_during(tab: BrowserTab, label: Label, steps: fn()) -> Bool {
  was_on = is_whole_row_on(tab)
  steps()
  match label {
    :scoop => {
      wait(100ms)
      has_words = not scoop_words(tab).is_empty()
      if has_words { wait(2s) }
      has_words
    }
    :whole_row => is_whole_row_on(tab) != was_on
    :new_evening => {
      wait(800ms)
      is_fresh = is_fresh_evening(tab)
      if is_fresh { wait(2s) }
      is_fresh
    }
  }
}

// Presses, holds and lets go, and returns how often the button was seen to act.
fn times_acted(viewer: Viewer, press: Press, company: Company) -> Int {
  tab = viewer.tab
  going_down = acts_during(tab, press.label, () => {
    if company is :throughout | :leaves_midway { viewer.touch(-0.4, -0.8, finger: 2) }
    press.begin(viewer)
    if company == :comes_midway { viewer.touch(-0.4, -0.8, finger: 2) }
    if company == :leaves_midway { tab.finger_up(finger: 2) }
  })

  coming_up = acts_during(tab, press.label, () => {
    press.hold(viewer)
    press.end(viewer)
  })

  if company is :throughout | :comes_midway and press.way != :finger_canceled {
    tab.finger_up(finger: 2)
  }

  [going_down, coming_up].count(has_acted => has_acted)
}

test "each press of any button acts once, and nothing else does, whatever another finger is doing" {
  set_time_limit(20m)
  label = each(Label.all)
  viewer = open_market(has_touch_screen: true)
  expect viewer.tab.count(css("button")) == Label.all.size

  // The fan flutters over the coals throughout, so there's always fresh charcoal to scoop.
  viewer.point(-0.4, -0.8)
  viewer.tab.key_down("f")
  wait(9s)
  var wrong = List<(Way, Company, Int)>()
  for way in Way.all {
    for company in Company.all {
      times = times_acted(viewer, Press { label, way }, company)
      if times != if way.is_press() { 1 } else { 0 } { wrong.push((way, company, times)) }
    }
  }

  expect wrong == []
}

// The tests below begin with enough on the quay for two scoops, so their words also show a press
// that counts twice at the same moment.

test "a key or the button that's held for three seconds gives one scoop, and Ctrl+S gives none" {
  set_time_limit(12m)
  viewer = open_at_two_minutes(512, 320)
  viewer.tab.press("ctrl+s")
  wait(100ms)
  expect scoop_words(viewer.tab).is_empty()

  for k, way in [Way.letter, :mouse, :enter, :space] {
    press = Press { label: :scoop, way }
    press.begin(viewer)
    var said = List<Text>()
    for tenth in 0..60 {
      if tenth < 30 { press.hold(viewer) }
      if tenth == 30 { press.end(viewer) }
      wait(100ms)
      said += scoop_words(viewer.tab)
    }

    // A second scoop would have other words, or keep these for longer. The third finds under 500 g.
    expect said == List.filled(19, said[0]) and said[0].starts_with("500 g") == (k < 2)
  }
}

test "on a phone a tap or a click gives one scoop and leaves the fan idle, and a slide does nothing" {
  set_time_limit(12m)
  viewer = open_at_two_minutes(390, 844, has_touch_screen: true)
  tab = viewer.tab
  Press { label: :scoop, way: :finger }.make(viewer)
  expect scoop_words(tab) == ["500 g for the prawn grill"]

  // This is what an untouched evening has spent at 125 seconds. A fan that had been taken, moved or
  // fluttered would spend something else.
  wait(4900ms)
  expect spent(tab) == 11.49

  Press { label: :scoop, way: :mouse }.make(viewer)
  expect scoop_words(tab) == ["500 g for the corn grill"]

  for label in [Label.new_evening, :scoop] { Press { label, way: :finger_slid_on }.make(viewer) }
  expect scoop_words(tab) == ["500 g for the corn grill"]
  wait(1s)
  expect tab.is_visible(css(".counts"))
}

test "two fingers on Scoop do nothing until they lift, and then give a scoop each" {
  set_time_limit(12m)
  viewer = open_at_two_minutes(390, 844, has_touch_screen: true)
  presses = [1, 2].map(finger => Press { label: :scoop, way: :finger, finger })
  for press in presses { press.begin(viewer) }
  wait(100ms)
  expect scoop_words(viewer.tab).is_empty()

  for k, dish in ["prawn", "corn"] {
    presses[k].end(viewer)
    wait(100ms)
    expect scoop_words(viewer.tab) == ["500 g for the {dish} grill"]
  }
}

test "each button takes a tap while another finger holds the fan, which flutters on" {
  set_time_limit(12m)
  viewer = open_at_two_minutes(390, 844, has_touch_screen: true)
  tab = viewer.tab
  viewer.touch(-0.4, -0.8)
  Press { label: :scoop, way: :finger, finger: 2 }.make(viewer)
  expect scoop_words(tab) == ["500 g for the prawn grill"]

  for is_on in ["true", "false"] {
    Press { label: :whole_row, way: :finger, finger: 2 }.make(viewer)
    expect tab.attribute("Whole row", "aria-pressed") == is_on
  }

  Press { label: :new_evening, way: :finger, finger: 2 }.make(viewer)
  wait(700ms)
  expect is_fresh_evening(tab)

  // The finger is now over the new evening's first grill, and hasn't stirred since it came down.
  wait(1s)
  expect spent_in(tab, 1500ms) > 0.08
  tab.finger_up()
  wait(3s)
  expect spent_in(tab, 2s) < 0.04
}
