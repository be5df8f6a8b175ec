import test_tabs { BrowserTab, becomes_true, css, open_tab, wait }
import ./layout { expect_any_window_fits }
import ./readout { is_fresh_evening, scoop_words, spent, spent_in, unburned }
import ./viewer { Viewer, open_market, open_supper }
import ./world { World }

with test_tabs

test "the sky is amber at the horizon and blue overhead, and the moon is up" {
  set_time_limit(12m)
  viewer = open_market()
  (low, high) = (viewer.color(-1.1, -1.26), viewer.color(3.0, -4.3))
  expect low.r > 180 and low.r > low.b + 50
  expect high.b > high.r + 15 and high.b < 120
  expect viewer.color(4.3, -3.44).g > 180
}

test "the clock tower and a dhow's sail stand dark against the sky" {
  set_time_limit(12m)
  viewer = open_market()
  (tower, clock) = (viewer.color(4.27, -2.15), viewer.color(4.27, -2.4))
  expect tower.b < viewer.color(4.7, -2.15).b - 20 and clock.r > tower.r + 60
  expect viewer.color(-2.06, -1.4).b < viewer.color(-2.9, -1.4).b - 30
}

test "the first grill glows, lights the paving and shows in the water, and the second is cold" {
  set_time_limit(12m)
  viewer = open_market()
  expect viewer.redness(-0.5, 0.5, -0.89) > 150 and viewer.redness(2.5, 3.5, -0.89) < 60
  expect viewer.redness(-0.3, 0.3, -0.1) > viewer.redness(2.7, 3.3, -0.1) + 40
  expect viewer.redness(-0.5, 0.5, 1.08) > viewer.redness(2.5, 3.5, 1.08) + 15
}

test "only the first stall has its lamp and its bulbs lit" {
  set_time_limit(12m)
  viewer = open_market()
  expect viewer.color(-1.5, -0.8).g > 200 and viewer.color(1.5, -0.8).g < 110
  expect viewer.color(0.0, 0.235).g > 150 and viewer.color(4.05, 0.235).g < 60
}

test "the stalls have their cloths, and a palm stands to their left" {
  set_time_limit(12m)
  viewer = open_market()
  expect viewer.redness(-1.6, -1.0, -0.5) > viewer.redness(1.4, 2.0, -0.5) + 50
  expect viewer.color(-2.9, -3.65).b < 25 and viewer.color(-1.0, -3.65).b > 60
}

test "a cook stands at each grill, and children sit only by the lit stall" {
  set_time_limit(12m)
  viewer = open_market()
  (robe, wall) = (viewer.color(1.02, -0.45), viewer.color(0.8, -0.45))
  expect robe.g > wall.g + 15
  expect viewer.color(4.02, -1.3).g > viewer.color(4.02, -1.3).r

  (child, paving) = (viewer.color(-2.1, -0.15), viewer.color(2.1, -0.02))
  expect child.r > child.g * 2 and paving.r < paving.g * 2
}

test "a stroller walks past the sunset" {
  set_time_limit(12m)
  viewer = open_market()
  expect viewer.color(-2.52, -1.5).r > 130
  viewer.pass_time(3400ms)
  expect viewer.color(-2.52, -1.5).r < 70
}

test "a cat sits on the wall" {
  set_time_limit(12m)
  viewer = open_market()
  expect viewer.color(-2.26, -0.7).b < 25 and viewer.color(-2.6, -0.7).b > 50
}

test "the fan is drawn under the pointer" {
  set_time_limit(12m)
  viewer = open_market()
  before = viewer.redness(2.85, 3.15, -3.0)
  viewer.point(3.0, -3.0)
  viewer.pass_time(200ms)
  straw = viewer.color(3.15, -2.97)
  expect straw.r > straw.b + 20 and viewer.redness(2.85, 3.15, -3.0) > before + 15
}

test "each high ember is drawn where the world has it, with a streak behind it" {
  set_time_limit(12m)
  viewer = open_market()
  viewer.pass_time(700ms)

  // The page plays this same evening, and is 1.7 seconds into it.
  var twin = World(1)
  for _ in 0..102 { twin.tick() }
  high = twin.sparks.flying.filter(spark => spark.at.y < -2.7 and spark.path.size > 8)
  expect high.size >= 3

  for spark in high {
    head = viewer.color(F64(spark.at.x), F64(spark.at.y))
    behind = spark.path[spark.path.size - 4].from
    streak = viewer.color(F64(behind.x), F64(behind.y))
    expect head.r > 200 and streak.r > streak.b + 10
  }
}

test "a few embers make a cold grill glow at its near end, and smoke" {
  set_time_limit(12m)
  viewer = open_market()
  town = viewer.color(2.95, -1.3)
  viewer.point(-0.4, -1.1)
  viewer.tab.pointer_down()
  viewer.pass_time(1500ms)
  viewer.tab.pointer_up()
  viewer.pass_time(4s)
  expect viewer.redness(2.4, 2.6, -0.71) > viewer.redness(3.4, 3.6, -0.71) + 20
  expect viewer.color(2.95, -1.3).b > town.b + 4
}

test "fanning lights the second grill, and the embers' paths stay in the sky" {
  set_time_limit(12m)
  var viewer = open_market()
  viewer.point(-0.4, -1.1)
  viewer.tab.pointer_down()
  viewer.pass_time(7s)
  viewer.tab.pointer_up()
  viewer.pass_time(7s)

  expect viewer.tab.is_visible("Heavy embers fall short, and light ones die on the way.")
  expect viewer.tab.attribute(css(".flames"), "aria-label") == "2 of 6 grills lit"

  viewer.center = 4.6
  expect viewer.redness(2.8, 3.5, -0.89) > 150 and viewer.redness(5.7, 6.7, -0.89) < 60
  expect viewer.gold_in_sky(0.0) >= 3 and viewer.gold_in_sky(5.5) == 0
}

test "left alone, the market opens under star trails, with arcs over every gap" {
  set_time_limit(12m)
  var viewer = open_market()
  tab = viewer.tab
  tab.set_gpu_drawing(false)
  tab.resize(128, 80)
  expect becomes_true(4m, () => tab.count(css(".flame-burning")) == 6)
  expect tab.is_visible("Each golden arc is an ember that landed alive. Fan any grill you like.")

  // By now the signs have gone, and the arcs' slow shimmer is over the first gap.
  wait(147s)
  expect tab.is_visible("Each golden arc is an ember that landed alive. Fan any grill you like.")
  tab.resize(512, 320)
  viewer.pass_time(200ms)

  (viewer.center, viewer.scale) = (8.5, 23.3)
  for x in [0.0, 3.0, 6.2, 9.6, 13.2] { expect viewer.gold_in_sky(x + 0.5) >= 3 }
  expect viewer.gold_in_sky(-2.2) == 0
  expect viewer.redness(16.5, 17.5, -0.89) > 120 and viewer.color(15.5, -0.8).g > 150

  // Stars that were only points would seldom be hit by a line of pixels.
  high_sky = List.filled_by(50, k => viewer.color(6.0, -6.0 - F64(k) / 23.3).g)
  expect high_sky.count(green => green > 30) >= 4 and (high_sky.min() else 0) < 15
}

test "on a phone, the whole row shows six lit grills and their arcs, between sky and water" {
  set_time_limit(12m)
  tab = open_market().tab
  tab.set_gpu_drawing(false)
  tab.resize(39, 84)
  expect becomes_true(4m, () => tab.count(css(".flame-burning")) == 6)
  wait(140s)
  tab.press("w")
  wait(9s)
  tab.resize(390, 844)
  viewer = Viewer { tab, center: 8.5, scale: 17.73, origin: (195.0, 599.0) }
  viewer.pass_time(1s)

  for x in [0.0, 3.0, 6.2, 9.6, 13.2, 17.0] { expect viewer.redness(x - 0.5, x + 0.5, -0.89) > 120 }
  for x in [0.0, 3.0, 6.2, 9.6, 13.2] { expect viewer.gold_in_sky(x + 0.5) >= 3 }

  (sky, water) = (viewer.color(8.5, -33.0), viewer.color(8.5, 13.0))
  expect sky.b > sky.r + 5 and water.b > water.r
  expect tab.bounding_box(css(".panel")).y > 599.0
}

test "grills that are fanned until they're out go dark under their lamps, and the panel says so" {
  set_time_limit(100m)
  viewer = Viewer { ..open_market(), center: 8.5, scale: 23.3 }
  tab = viewer.tab
  tab.set_gpu_drawing(false)
  tab.press("w")
  expect becomes_true(4m, () => tab.count(css(".flame-burning")) == 6)

  tab.key_down("f")
  for done, x in [0.0, 3.0, 6.2, 9.6, 13.2, 17.0] {
    expect tab.has_text(css(".goal"), "Fan any grill you like.")
    viewer.point(x - 0.4, -0.6)
    expect becomes_true(10m, () => tab.count(css(".flame-burned_out")) > done)
  }

  // The window is a low one, where most headlines are hidden.
  tab.key_up("f")
  viewer.point(8.5, -6.0)
  expect tab.texts(css("h2")) == ["The last grill has burned out"] and tab.is_visible(css("h2"))
  expect tab.texts(css(".goal p")) == ["Begin a new evening for fresh charcoal."]
  expect tab.is_visible(css(".result"))
  expect unburned(tab) + spent(tab) == 90

  viewer.pass_time(500ms)
  expect viewer.redness(16.5, 17.5, -0.86) > 120
  viewer.pass_time(4500ms)
  expect viewer.redness(16.5, 17.5, -0.86) < 70 and viewer.color(15.5, -0.8).g > 150

  // With no fire left, nothing but the arcs is red in the night sky.
  for x in [0.0, 3.0, 6.2, 9.6, 13.2] { expect viewer.redness(x + 0.5, x + 1.5, -2.3) > 70 }
  expect viewer.redness(-2.2, -1.2, -2.3) < 30
  expect_any_window_fits(tab)
}

test "the panel names the next grill, shows it warming, and accounts for the charcoal" {
  set_time_limit(12m)
  viewer = open_market()
  tab = viewer.tab
  tab.set_gpu_drawing(false)
  tab.resize(900, 560)
  expect tab.texts(css("h2")) == ["Light the corn grill"]
  expect tab.value(css("progress")) == "0"
  expect tab.texts(css("dt")) == ["Unburned", "Spent"]

  wait(3s)
  expect 89 < unburned(tab) < 90 and unburned(tab) + spent(tab) == 90
  expect 10 < (tab.value(css("progress")).to_int() else 0) < 100
}

test "the arrow keys carry the fan, and F flutters it until it's let go" {
  set_time_limit(12m)
  viewer = open_market()
  viewer.point(-0.4, -3.9)
  viewer.pass_time(3s)
  viewer.tab.key_down("down")
  viewer.pass_time(800ms)
  viewer.tab.key_up("down")
  viewer.pass_time(2s)
  resting = viewer.color(0.0, -0.1).r

  viewer.tab.key_down("f")
  viewer.pass_time(1s)
  expect viewer.color(0.0, -0.1).r > resting + 15
  viewer.tab.key_up("f")
  viewer.pass_time(2s)
  expect viewer.color(0.0, -0.1).r < resting + 5
}

// A flutter that was left on would burn a grill out, and keep the idle fan from ever taking over.
type LettingGo =
  | finger_lifted
  | touch_canceled
  | released_over_button
  | window_left
  | window_left_while_pressed
  | menu_opened

test "a flutter ends however the player lets go" {
  set_time_limit(12m)
  way = each(LettingGo.all)
  viewer = open_market()
  tab = viewer.tab
  tab.set_gpu_drawing(false)

  // The flutter is brief, since a second grill that caught would spend charcoal too.
  viewer.point(-0.4, -0.8)
  match way {
    :finger_lifted | :touch_canceled => tab.finger_down(css("canvas"), 161.0, 187.0)
    :released_over_button | :window_left_while_pressed | :menu_opened => tab.pointer_down()
    :window_left => tab.key_down("f")
  }

  expect spent_in(tab, 1500ms) > 0.08
  match way {
    :finger_lifted => tab.finger_up()
    :touch_canceled => tab.cancel_touch()
    :released_over_button => {
      tab.point_at("New evening", 5.0, 5.0)
      tab.pointer_up()
      viewer.point(-0.4, -0.8)
    }
    :window_left | :window_left_while_pressed => {
      tab.hide()
      tab.show()
    }
    :menu_opened => tab.fire_event(css("canvas"), "contextmenu")
  }

  wait(3s)
  expect 0 < spent_in(tab, 2s) < 0.04
}

type Meanwhile = arrow_tapped | second_finger_tapped

test "a flutter lasts as long as it's held, whatever else the player touches" {
  set_time_limit(12m)
  viewer = open_market()
  tab = viewer.tab
  tab.set_gpu_drawing(false)
  viewer.point(-0.4, -0.8)
  match each(Meanwhile.all) {
    :arrow_tapped => {
      tab.pointer_down()
      tab.key_down("up")
      wait(100ms)
      tab.key_up("up")
    }
    :second_finger_tapped => {
      tab.finger_down(css("canvas"), 161.0, 187.0)
      tab.finger_down(css("canvas"), 450.0, 100.0, finger: 2)
      wait(100ms)
      tab.finger_up(finger: 2)
    }
  }

  wait(1s)
  expect spent_in(tab, 1500ms) > 0.08
}

test "the left and right arrows carry the fan their own ways, and N begins a new evening" {
  set_time_limit(12m)
  viewer = open_market()
  tab = viewer.tab
  viewer.point(1.5, -3.0)
  viewer.pass_time(200ms)
  for (key, held_for, x) in [("right", 400ms, 2.9), ("left", 800ms, 0.1)] {
    sky = viewer.color(x + 0.15, -2.97)
    tab.key_down(key)
    viewer.pass_time(held_for)
    tab.key_up(key)
    viewer.pass_time(200ms)
    straw = viewer.color(x + 0.15, -2.97)
    expect sky.r < sky.b + 20 and straw.r > straw.b + 20
  }

  expect spent(tab) > 0
  tab.press("n")
  viewer.pass_time(800ms)
  expect spent(tab) == 0
}

test "the whole row can be seen, and a new evening begun" {
  set_time_limit(12m)
  var viewer = open_market()
  viewer.point(1.5, -4.0)
  viewer.tab.press("w")
  viewer.pass_time(7s)
  expect viewer.tab.attribute("Whole row", "aria-pressed") == "true"
  (viewer.center, viewer.scale) = (8.5, 23.3)
  expect viewer.redness(-0.5, 0.5, -0.89) > 120 and viewer.redness(16.5, 17.5, -0.89) < 60

  viewer.tab.click("New evening")
  viewer.pass_time(800ms)
  expect is_fresh_evening(viewer.tab)
  expect viewer.tab.attribute("Whole row", "aria-pressed") == "false"
}

test "the evening goes on from where it was after the GPU is lost" {
  set_time_limit(12m)
  viewer = open_market()
  viewer.pass_time(2s)
  before = spent(viewer.tab)
  viewer.tab.lose_gpu(missing_for: 1s)
  viewer.pass_time(2500ms)
  expect spent(viewer.tab) > before
  expect viewer.redness(-0.5, 0.5, -0.89) > 150
}

test "the words and buttons fit on a phone" {
  set_time_limit(12m)
  tab = open_market().tab
  tab.set_gpu_drawing(false)
  tab.resize(360, 740)
  boxes = ["h1", "button:last-child", ".goal", ".flames", ".ledger"].map(
    part => tab.bounding_box(css(part))
  )
  for k, box in boxes {
    expect box.x >= 0 and box.x + box.width <= 360 and box.y + box.height <= 740
    expect boxes[..k].all(other => not other.overlaps(box))
  }
}

test "a browser that has no GPU is told so" {
  tab = open_tab("/")
  wait(50ms)
  expect tab.is_visible("This page needs WebGPU.")

  // The canvas hides the pointer, and there's no fan to stand in for it.
  expect not tab.is_visible(css("canvas"))
}

test "as a GPU goes and comes back, the page shows the canvas or the notice, and never both" {
  set_time_limit(12m)
  tab = open_market().tab
  tab.set_gpu_drawing(false)
  tab.lose_gpu(missing_for: 3s)

  var notices = List<Bool>()
  for _ in 0..12 {
    wait(500ms)
    has_notice = tab.is_visible("This page needs WebGPU.")
    expect tab.is_visible(css("canvas")) != has_notice
    notices.push(has_notice)
  }

  expect notices.has(true) and notices.last() == false
}

test "the panel counts supper's customers, names the longest wait, and keeps the result" {
  set_time_limit(40m)
  tab = open_supper(960, 600)
  expect tab.texts(css(".counts dt")) == ["Served", "Waiting", "Left hungry", "To come"]
  expect tab.texts(css(".counts dd")) == ["0", "0", "0", "30"]

  wait(10s)
  expect tab.texts(css(".counts dd")) == ["0", "2", "0", "28"]
  expect tab.texts(css("h2")) == ["Karibu! The market is open"]
  expect tab.texts(css(".goal p")) == ["The corn order has waited longest. Fan it steadily."]
  expect marked_flames(tab) == [1, 5]
  expect tab.attribute(css(".flames"), "aria-label")
    == "6 of 6 grills lit. Orders waiting: corn, kingfish"

  // A screen reader was told of the first customer, and isn't yet told again.
  spoken = css(".sr-only[role=status]")
  expect tab.has_text(spoken, "Fan it steadily. 0 served, 1 waiting, 0 left hungry, 29 to come.")

  wait(16s)
  expect tab.texts(css(".counts dd")) == ["0", "5", "1", "24"]

  wait(113500ms)
  expect not tab.is_visible(css(".result"))
  wait(500ms)
  figures = tab.texts(css(".result dd"))
  expect tab.texts(css(".result dt"))
    == ["Served", "Portions burnt", "Row lit in", "Charcoal spent"]
  expect figures[..3] == ["0 of 30", "0", "1:36"] and figures[3] == "{spent(tab)} kg"
  expect tab.has_text(spoken, "Supper is over. 0 of 30 served, 0 portions burnt, row lit in 1:36")
  expect spent_in(tab, 1m) > 2 and tab.texts(css(".result dd")) == figures
}

fn marked_flames(tab: BrowserTab) -> List<Int> {
  [0, 1, 2, 3, 4, 5].filter(id => tab.count(css(".waited-at:nth-child({id + 1})")) == 1)
}

test "N clears supper away, with three customers waiting" {
  set_time_limit(12m)
  tab = open_supper(512, 320)
  wait(13s)
  expect tab.texts(css(".counts dd")) == ["0", "3", "0", "27"]

  tab.press("n")
  wait(800ms)
  expect is_fresh_evening(tab) and marked_flames(tab).is_empty()
}

// The arcs all lie above the top of the quay, which is 71% of the way down.
fn expect_tally_fits(tab: BrowserTab, parts: [Text]) {
  for (width, height) in [(390, 844), (320, 568), (844, 390), (512, 320), (840, 500), (960, 600)] {
    tab.resize(width, height)
    others = [".goal", ".flames", ".ledger"].map(part => tab.bounding_box(css(part)))
    if height >= 480 { expect others[0].y > F64(height) * 0.71 }
    for part in parts {
      for end in ["first", "last"] {
        box = tab.bounding_box(css("{part} div:{end}-child"))
        expect box.x >= 0 and box.x + box.width <= F64(width)
        expect box.y > F64(height) * 0.71 and box.y + box.height <= F64(height)
        expect others.all(other => not other.overlaps(box))
      }
    }
  }
}

test "the counts and then the result fit a phone or a desktop, below the arcs" {
  set_time_limit(40m)
  tab = open_supper(390, 844)
  wait(70s)
  expect_tally_fits(tab, [".counts"])
  wait(71s)
  expect_tally_fits(tab, [".counts", ".result"])

  tab.press("n")
  wait(1s)
  expect not tab.is_visible(css(".result")) and not tab.is_visible(css(".counts"))
}

test "on a phone, the first customer, their food and their sign show within 4 seconds, until N" {
  set_time_limit(12m)
  tab = open_supper(390, 844)
  var viewer = Viewer { tab, center: 3.41, scale: 42.6, origin: (195.0, 599.0) }
  viewer.pass_time(8s)
  (robe, cob) = (viewer.color(2.18, -0.4), viewer.color(2.5, -1.15))
  expect robe.r > 100 and robe.b > 60 and cob.g > 180 and cob.b < 130

  // The sign hides the arcs. Its gauges have begun to fill, and a fifth of its time has gone.
  (board, filling) = (viewer.color(2.85, -3.1), viewer.color(2.0, -2.62))
  expect board.r < 40 and filling.r > 200 and filling.b < 110 and viewer.color(2.0, -3.0).r < 100
  expect viewer.color(3.2, -2.36).b > 220 and viewer.color(3.75, -2.36).b < 120

  tab.press("n")
  viewer.pass_time(2s)
  (viewer.center, viewer.scale) = (1.5, 65.0)
  expect viewer.color(2.5, -1.15).g < 130 and viewer.color(3.2, -2.36).b < 150
}

test "food that's fanned frantically brings a warning, and is then black on the grill" {
  set_time_limit(12m)
  tab = open_supper(960, 600)
  viewer = Viewer { tab, center: 8.5, scale: 43.64, origin: (480.0, 426.0) }
  viewer.pass_time(9s)
  expect viewer.color(2.85, -1.15).g > 180

  tab.key_up("f")
  for stroke in 0..16 {
    viewer.point(if stroke % 2 == 0 { 2.4 } else { 3.6 }, -1.0)
    tab.set_gpu_drawing(false)
    wait(100ms)
    if stroke == 8 { expect tab.has_text(css(".goal"), "Ease off the corn!") }
  }

  viewer.point(3.0, -6.0)
  viewer.pass_time(500ms)
  expect viewer.color(2.85, -1.15).r < 40
}

// There's enough on the quay for two whole scoops. The prawn grill has least, and then the corn.
fn open_at_two_minutes(width: Int, height: Int, has_touch_screen: Bool = false) -> BrowserTab {
  tab = open_market(has_touch_screen: has_touch_screen).tab
  tab.set_gpu_drawing(false)
  wait(119s)
  tab.resize(width, height)
  tab
}

test "two presses of S before a tick give two scoops, and the panel names the last for 2 seconds" {
  set_time_limit(12m)
  tab = open_at_two_minutes(960, 600)
  tab.press("s")
  tab.press("s")
  wait(1900ms)
  expect scoop_words(tab) == ["500 g for the corn grill"]
  expect tab.has_text(css(".goal p"), "order has waited longest.")
  wait(100ms)
  expect scoop_words(tab).is_empty()

  // By now 1,196,713 mg have fallen, and a kilogram of that has been taken.
  tab.click("Scoop")
  wait(100ms)
  expect scoop_words(tab) == ["196 g for the prawn grill"]
}

type Holding = letter | button | enter_on_button | space_on_button

// What the panel says of scoops on each tenth of a second, through three seconds of holding and
// three more after letting go.
fn words_while_holding(tab: BrowserTab, way: Holding) -> List<Text> {
  key = match way {
    :letter => some("s")
    :button => none
    :enter_on_button => some("enter")
    :space_on_button => some("space")
  }

  if way != :letter { tab.focus("Scoop") }
  if way == :button { tab.point_at("Scoop", 5.0, 5.0) }
  if key is some(held) { tab.key_down(held) } else { tab.pointer_down() }

  var said = List<Text>()
  for tenth in 0..60 {
    if key is some(held) and tenth < 30 { tab.key_repeat(held) }
    if tenth == 30 {
      if key is some(held) { tab.key_up(held) } else { tab.pointer_up() }
    }

    wait(100ms)
    said += scoop_words(tab)
  }

  said
}

test "a key or the button that's held for three seconds gives one scoop, and Ctrl+S gives none" {
  set_time_limit(12m)
  tab = open_at_two_minutes(512, 320)
  tab.press("ctrl+s")
  wait(100ms)
  expect scoop_words(tab).is_empty()

  // A second scoop would have other words, or keep these for longer. The third finds under 500 g.
  for k, way in Holding.all {
    said = words_while_holding(tab, way)
    expect said == List.filled(19, said[0]) and said[0].starts_with("500 g") == (k < 2)
  }
}

test "a tap on Scoop gives one scoop on a phone, and leaves the idle fan to carry on" {
  set_time_limit(12m)
  tab = open_at_two_minutes(390, 844, has_touch_screen: true)
  tab.tap("Scoop")
  wait(100ms)
  expect scoop_words(tab) == ["500 g for the prawn grill"]

  // This is what an untouched evening has spent at 125 seconds. A fan that had been taken, moved or
  // fluttered would spend something else.
  wait(4900ms)
  expect spent(tab) == 11.49
}

fn tap_with_second_finger(tab: BrowserTab, button: Str) {
  tab.finger_down(button, 15.0, 15.0, finger: 2)
  tab.finger_up(finger: 2)
  wait(100ms)
}

test "each button takes a tap while another finger holds the fan, which flutters on" {
  set_time_limit(12m)
  tab = open_at_two_minutes(390, 844, has_touch_screen: true)
  tab.finger_down(css("canvas"), 72.0, 547.0)
  tap_with_second_finger(tab, "Scoop")
  expect scoop_words(tab) == ["500 g for the prawn grill"]

  for is_on in ["true", "false"] {
    tap_with_second_finger(tab, "Whole row")
    expect tab.attribute("Whole row", "aria-pressed") == is_on
  }

  tap_with_second_finger(tab, "New evening")
  wait(700ms)
  expect is_fresh_evening(tab)

  // The finger is now over the new evening's first grill, and hasn't stirred since it came down.
  wait(1s)
  expect spent_in(tab, 1500ms) > 0.08
  tab.finger_up()
  wait(3s)
  expect spent_in(tab, 2s) < 0.04
}

test "on a touch screen a click gives one scoop, and a finger that slides on does nothing" {
  set_time_limit(12m)
  tab = open_at_two_minutes(390, 844, has_touch_screen: true)
  tab.click("Scoop")
  wait(100ms)
  expect scoop_words(tab) == ["500 g for the prawn grill"]

  for button in ["New evening", "Scoop"] {
    tab.finger_down(css("canvas"), 200.0, 200.0)
    tab.finger_move(button, 15.0, 15.0)
    tab.finger_up()
    wait(100ms)
  }

  expect scoop_words(tab) == ["500 g for the prawn grill"]
  wait(1s)
  expect tab.is_visible(css(".counts"))
}

// The words come and go without moving any others.
fn expect_scoop_fits(tab: BrowserTab) {
  for (width, height) in [(390, 844), (320, 568), (844, 390), (512, 320), (600, 500), (840, 500)] {
    tab.resize(width, height)
    others = css("h1, button, .goal, .tally, .flames, .ledger")
    wait(2s)
    before = tab.bounding_boxes(others)
    tab.press("s")
    wait(100ms)
    boxes = tab.bounding_boxes(others)
    expect boxes.map(box => box.y) == before.map(box => box.y)
    expect tab.count(css("button")) == 3 and not tab.overflows_horizontally(css("h1"))

    all = boxes + [tab.bounding_box(css(".scoop p"))]
    for k, box in all {
      expect box.x >= 0 and box.x + box.width <= F64(width)
      expect box.y >= 0 and box.y + box.height <= F64(height)
      expect all[..k].all(other => not other.overlaps(box))
    }
  }
}

test "the title, three buttons and a scoop's words fit, and cover no advice and no counts" {
  set_time_limit(12m)
  tab = open_market().tab
  tab.set_gpu_drawing(false)
  wait(each(20s, 119s, 240s))
  expect_scoop_fits(tab)
}

// How many of 24 points are black, in the air between a grill's food and its sign.
fn black_over(viewer: Viewer, x: F64) -> Int {
  List
    .filled_by(24, k => viewer.color(x + 0.05 + F64(k % 6) * 0.1, -1.55 - F64(k / 6) * 0.12))
    .count(seen => seen.r < 30 and seen.b < 30)
}

test "a scoop's dark lumps tumble over the prawn grill and no other, and then are gone" {
  set_time_limit(12m)
  tab = open_at_two_minutes(960, 600)
  viewer = Viewer { tab, center: 8.5, scale: 43.64, origin: (480.0, 426.0) }
  tab.press("s")
  viewer.pass_time(700ms)
  expect black_over(viewer, 13.2) >= 4
  expect black_over(viewer, 3.0) == 0 and black_over(viewer, 9.6) == 0
  viewer.pass_time(1300ms)
  expect black_over(viewer, 13.2) == 0
}
