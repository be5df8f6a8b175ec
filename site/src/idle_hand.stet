// While nobody holds the fan, it carries on by itself, at an easier pace than a player's.
import shading { Vec2, direction, modulo, sin, smoothstep, vec2 }
import ./fan { Hand }
import ./fire { GrillId }
import ./row

const bout_seconds: F32 = 9

// Each bout has a flutter, then some wide circles, and then a rest in which the embers come down.
pub fn tending(grill: GrillId, fan_at: Vec2, time: F32) -> Hand {
  station = row.bed_center(grill) + vec2(-0.4 + sin(time * 0.4) * 0.15, -0.25)
  if (station - fan_at).length() > 1 {
    return Hand { at: fan_at + (station - fan_at).normalize_or_zero() * 0.12 }
  }

  moment = modulo(time, bout_seconds)
  circling = smoothstep(2.6, 3.2, moment) * smoothstep(6, 5.4, moment)
  Hand { at: station + direction(time * 7.5) * (circling * 0.55), is_fluttering: moment < 2.8 }
}
