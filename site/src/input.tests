// What the pointer, a finger and the keys do to the fan and the view. button.tests has the presses
// of a button.
import test_tabs { css, wait }
import ./readout { is_fresh_evening, spent, spent_in }
import ./viewer { open_market }

with test_tabs

// A flutter that was left on would burn a grill out, and keep the idle fan from ever taking over.
type LettingGo =
  | finger_lifted
  | touch_canceled
  | released_over_button
  | window_left
  | window_left_while_pressed
  | menu_opened

type Meanwhile = arrow_tapped | second_finger_tapped

test "the arrow keys carry the fan, and F flutters it until it's let go" {
  set_time_limit(12m)
  viewer = open_market()
  viewer.point(-0.4, -3.9)
  wait(3s)
  viewer.tab.key_down("down")
  wait(800ms)
  viewer.tab.key_up("down")
  viewer.look_after(2s)
  resting = viewer.color(0.0, -0.1).r

  viewer.tab.key_down("f")
  viewer.look_after(1s)
  expect viewer.color(0.0, -0.1).r > resting + 15
  viewer.tab.key_up("f")
  viewer.look_after(2s)
  expect viewer.color(0.0, -0.1).r < resting + 5
}

test "the left and right arrows carry the fan their own ways, and N begins a new evening" {
  set_time_limit(12m)
  viewer = open_market()
  tab = viewer.tab
  viewer.point(1.5, -3.0)
  viewer.look_after(200ms)
  for (key, held_for, x) in [("right", 400ms, 2.9), ("left", 800ms, 0.1)] {
    sky = viewer.color(x + 0.15, -2.97)
    tab.key_down(key)
    wait(held_for)
    tab.key_up(key)
    viewer.look_after(200ms)
    straw = viewer.color(x + 0.15, -2.97)
    expect sky.r < sky.b + 20 and straw.r > straw.b + 20
  }

  expect spent(tab) > 0
  tab.press("n")
  wait(800ms)
  expect spent(tab) == 0
}

test "a flutter ends however the player lets go" {
  set_time_limit(12m)
  way = each(LettingGo.all)
  viewer = open_market()
  tab = viewer.tab

  // The flutter is brief, since a second grill that caught would spend charcoal too.
  viewer.point(-0.4, -0.8)
  match way {
    :finger_lifted | :touch_canceled => viewer.touch(-0.4, -0.8)
    :released_over_button | :window_left_while_pressed | :menu_opened => tab.pointer_down()
    :window_left => tab.key_down("f")
  }

  expect spent_in(tab, 1500ms) > 0.08
  match way {
    :finger_lifted => tab.finger_up()
    :touch_canceled => tab.cancel_touch()
    :released_over_button => {
      tab.point_at("New evening", 5.0, 5.0)
      tab.pointer_up()
      viewer.point(-0.4, -0.8)
    }
    :window_left | :window_left_while_pressed => {
      tab.hide()
      tab.show()
    }
    :menu_opened => tab.fire_event(css("canvas"), "contextmenu")
  }

  wait(3s)
  expect 0 < spent_in(tab, 2s) < 0.04
}

test "a flutter lasts as long as it's held, whatever else the player touches" {
  set_time_limit(12m)
  viewer = open_market()
  tab = viewer.tab
  viewer.point(-0.4, -0.8)
  match each(Meanwhile.all) {
    :arrow_tapped => {
      tab.pointer_down()
      tab.key_down("up")
      wait(100ms)
      tab.key_up("up")
    }
    :second_finger_tapped => {
      viewer.touch(-0.4, -0.8)
      viewer.touch(5.4, -2.5, finger: 2)
      wait(100ms)
      tab.finger_up(finger: 2)
    }
  }

  wait(1s)
  expect spent_in(tab, 1500ms) > 0.08
}

test "the whole row can be seen, and a new evening begun" {
  set_time_limit(12m)
  var viewer = open_market()
  viewer.point(1.5, -4.0)
  viewer.tab.press("w")
  viewer.look_after(7s)
  expect viewer.tab.attribute("Whole row", "aria-pressed") == "true"
  viewer.shot = :whole_row
  expect viewer.redness(-0.5, 0.5, -0.89) > 120 and viewer.redness(16.5, 17.5, -0.89) < 60

  viewer.tab.click("New evening")
  wait(800ms)
  expect is_fresh_evening(viewer.tab)
  expect viewer.tab.attribute("Whole row", "aria-pressed") == "false"
}
