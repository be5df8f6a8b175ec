// The palm fan, which follows a hand and pushes the air.
import math { tau }
import shading { Vec2, fract, mix, saturate, sin, vec2 }
import ./clock { tick_seconds }
import ./wind { Gust, Wind }

// Any slower than this, in meters a second, and the fan slips through the air without a gust.
const gentle_speed: F32 = 1.2
const fastest_gust: F32 = 6.5

const beats_per_second: F32 = 4.5
const beat_velocity = vec2(3.7, -1.6)

// A hand that flutters beats the fan from the wrist, which blows along the row.
pub data Hand { at: Vec2, is_fluttering: Bool = false }

// `beat` goes from 0 to 1 with each beat of the wrist, and `flutter` is how wide those beats are.
pub data Fan {
  at: Vec2,
  velocity: Vec2 = Vec2.zero(),
  beat: F32 = 0.9,
  flutter: F32 = 0,
  tiredness: F32 = 0,
  ticks: Int = 0,
}

pub fn Fan.follow(edit self, hand: Hand, edit air: Wind) {
  @velocity = (hand.at - @at) * 22
  @at += @velocity * tick_seconds
  @ticks += 1

  speed = @velocity.length()
  if speed > gentle_speed and @ticks % 3 == 0 {
    air.blow(Gust { at: @at, velocity: @velocity * (min(speed, fastest_gust) / speed) })
  }

  @beat_wrist(hand.is_fluttering, edit air)
}

// A wrist tires within a few seconds, and soon recovers, so short bouts do more than one long one.
fn Fan.beat_wrist(edit self, is_fluttering: Bool, edit air: Wind) {
  @tiredness = saturate(@tiredness + tick_seconds * if is_fluttering { 0.14 } else { -0.6 })
  strength = 1 - @tiredness.powi(2) * 0.22
  @flutter = mix(@flutter, if is_fluttering { strength } else { 0 }, 0.15)
  @beat += beats_per_second * strength * tick_seconds
  if @beat >= 1 and is_fluttering {
    air.blow(Gust { at: @at, velocity: beat_velocity * strength })
  }

  @beat = fract(@beat)
}

// How far the fan leans from upright, clockwise in radians. Its blade trails behind the hand.
pub fn Fan.lean(self) -> F32 {
  0.3 - (@velocity.x * 0.09).clamp(-0.9, 0.9) + sin(@beat * tau) * @flutter * 0.5
}
