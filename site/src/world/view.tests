import ../kitchen { light }

// All that can move the picture under a hand.
type Upheaval = new_evening | whole_row(Bool) | window(tenths_wide: u8) | next_grill_catches
type Upheavals = List<(Upheaval, u8)> where it.size <= 6

fn World.undergo(edit self, upheaval: Upheaval) {
  match upheaval {
    :new_evening => @close()
    :whole_row(is_shown) => @show_whole_row(is_shown)
    :window(tenths_wide) => @resize(F32(Int(tenths_wide) + 1) / 10)
    :next_grill_catches => if @progress() is :passing(from, to) { light(edit @fire, to, from) }
  }
}

type Pixels = Int where 1 <= it <= 8000

fn World.shows_every_grill(self) -> Bool {
  (top, bottom) = (@view().top_left.y, @view().top_left.y + @view().size.y)
  top < row.bed_y and bottom > row.waterline_y and List.filled_by(6, id => @shows(id)).all(it => it)
}

test "the camera moves on to the next cold grill, in a wide window or a narrow one" {
  var world = World(1)
  world.resize(each(1.8, 0.45))
  expect world.shows(0) and world.shows(1)

  while world.lit_count() < 3 { world.tick() }
  world.run_for(5)
  expect world.shows(2) and world.shows(3) and not world.shows(0)
}

test "whatever the picture does, the fan stays under a still hand and moves no air" (
  x: u8,
  y: u8,
  upheavals: Upheavals,
) {
  set_time_limit(2m)
  hand = Hand { at: vec2(F32(x), F32(y)) / 255 }
  var world = World(1)
  for (upheaval, ticks) in upheavals {
    world.move_hand(hand)
    world.undergo(upheaval)
    for _ in 0..=ticks {
      world.tick()
      expect world.wind.at(world.fan.at).stir == 0
      expect (world.fan.at - world.from_window(hand.at)).length() < 0.001
    }
  }
}

test "the whole row comes into view and keeps still, on a phone too" {
  set_time_limit(3m)
  (width, height) = each((F32(390), F32(844)), (320, 900), (600, 600), (960, 600))
  var world = World(1)
  world.resize(width / height)
  world.run_for(4)
  world.show_whole_row(true)
  world.run_for(10)
  expect world.shows_every_grill()

  settled = List.filled_by(6, id => world.to_window(row.bed_center(id)))
  for _ in 0..30 {
    world.run_for(1)
    for id, was in settled {
      expect ((world.to_window(row.bed_center(id)) - was) * vec2(width, height)).length() < 0.1
    }
  }
}

test "a wide window frames the whole row with two and a half meters to spare at each end" {
  var world = World(1)
  world.resize(960 / F32(600))
  world.show_whole_row(true)
  world.run_for(10)
  expect (world.view().top_left - vec2(-2.5, -9.7625)).length() < 0.01
  expect (world.view().size - vec2(22, 13.75)).length() < 0.01
}

test "on a phone the row drifts past after supper, until the whole of it is asked for" {
  set_time_limit(3m)
  var world = lit_world(1)
  world.resize(390 / F32(844))
  world.finish_supper()
  world.run_for(10)
  left = world.view().top_left.x
  world.run_for(10)
  expect (world.view().size.x - 9.24).abs() < 0.01 and (world.view().top_left.x - left).abs() > 1

  // The pointer rests high in the sky, where the idle fan's last gusts don't reach.
  world.show_whole_row(true)
  for _ in 0..600 {
    world.move_hand(Hand { at: vec2(0.2, 0.1) })
    world.tick()
    expect world.fan.velocity.length() < 0.01 and world.wind.at(world.fan.at).stir == 0
  }

  expect world.shows_every_grill()
}

test "whatever came before, the whole row settles into a window of any shape, and stays" (
  width: Pixels,
  height: Pixels,
  upheavals: Upheavals,
) {
  set_time_limit(3m)
  var world = World(1)
  for (upheaval, ticks) in upheavals {
    world.undergo(upheaval)
    for _ in 0..=ticks { world.tick() }
  }

  // An evening that was fading is given time to end.
  world.run_for(1)
  world.resize(F32(width) / F32(height))
  world.show_whole_row(true)
  world.run_for(10)
  settled = world.view()
  for _ in 0..5 {
    expect world.shows_every_grill()
    expect (world.view().top_left.x - settled.top_left.x).abs() < 0.01
    world.run_for(1)
  }
}

test "on a phone the first customer's whole stall is in view within 4 seconds, whichever it is" {
  set_time_limit(3m)
  var picked = Set<GrillId>()
  for seed in 1..=20 {
    var world = hurried_to_supper(u16(seed), 390 / F32(844))
    world.hold_fan_aloft(8 * 60)
    id = world.meal().customers[0].order()?.grill else panic("the first customer is waiting")
    _ = picked.add(id)
    for side in [F32(-2), 2] {
      expect 0 < world.to_window(row.bed_center(id) + vec2(side, 0)).x < 1
    }
  }

  expect picked.size == 6
}

test "a phone's camera goes from one longest wait to the next, and carries a still hand along" {
  set_time_limit(3m)
  var world = hurried_to_supper(1, 390 / F32(844))
  world.hold_fan_aloft(20 * 60 - 1)
  for id in 0..10 {
    for _ in 0..4 * 60 {
      world.hold_fan_aloft(1)
      expect world.fan.velocity.length() < 0.01 and world.wind.at(world.fan.at).stir == 0
      expect (world.to_window(world.fan.at) - vec2(0.5, 0.05)).length() < 0.001
    }

    order = world.meal().customers[id].order() else panic("they have one tick left")
    expect 0.4 < world.to_window(row.bed_center(order.grill)).x < 0.6
  }
}

test "a phone's camera keeps still whenever nobody is waiting" {
  set_time_limit(3m)
  var world = hurried_to_supper(1, 390 / F32(844)), still_ticks = 0
  while world.meal().counts().served < 10 {
    before = world.view()
    if world.longest_wait() is some(id) {
      for _ in 0..20 { world.fire.tick_grill(id, [13; place_count]) }
    }

    world.hold_fan_aloft(1)
    if world.meal().counts().waiting == 0 {
      expect world.view() == before
      still_ticks += 1
    }
  }

  // The first 239 of them come before the first customer.
  expect still_ticks > 260
}

test "in supper the whole row stays in view and keeps still, if it fits or is asked for" {
  set_time_limit(3m)
  (aspect, is_asked_for) = each((390 / F32(844), true), (F32(1), false), (F32(1.6), false))
  var world = hurried_to_supper(1, aspect)
  world.show_whole_row(is_asked_for)
  world.hold_fan_aloft(10 * 60)
  left = world.view().top_left.x
  for _ in 0..30 {
    world.hold_fan_aloft(60)
    expect world.shows_every_grill() and (world.view().top_left.x - left).abs() < 0.01
  }
}
