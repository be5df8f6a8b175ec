// Holds the fan in one spot, and gives the strongest stir that it makes there in this time.
fn Fan.hold(edit self, is_fluttering: Bool, ticks: Int) -> F32 {
  var strongest: F32 = 0
  for _ in 0..ticks {
    var air = Wind(0)
    @follow(Hand { at: @at, is_fluttering }, edit air)
    strongest = max(strongest, air.at(@at).stir)
  }

  strongest
}

test "a wrist that flutters for long blows more weakly, and two seconds' rest mends it" {
  var fan = Fan { at: Vec2.zero() }
  fresh = fan.hold(true, 60)
  _ = fan.hold(true, 7 * 60)
  expect fresh * 0.7 < fan.hold(true, 60) < fresh * 0.85

  expect fan.hold(false, 2 * 60) == 0
  expect fan.hold(true, 60) > fresh * 0.99
}

// Sweeps the fan to the left for half a second, and gives the strongest stir at its blade.
fn sweep(meters_a_second: F32) -> F32 {
  var fan = Fan { at: Vec2.zero() }, strongest: F32 = 0
  for tick in 1..=30 {
    var air = Wind(0)
    fan.follow(Hand { at: vec2(-meters_a_second * clock.seconds(tick), 0) }, edit air)
    draft = air.at(fan.at)
    expect draft.stir == 0 or draft.velocity.x < 0
    strongest = max(strongest, draft.stir)
  }

  strongest
}

test "a slow sweep makes no gust, and a brisk one blows as fast as it goes, up to a limit" {
  expect sweep(1) == 0
  expect 3.9 < sweep(4) < 4.1
  expect 6.4 < sweep(100) < 6.6
}
