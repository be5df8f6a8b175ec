// While nobody holds the fan, it carries on by itself, at an easier pace than a player's. It cooks
// just as it lights a grill, in fits and starts, so a player who fans steadily can beat it.
import shading { Vec2, direction, modulo, sin, smoothstep, vec2 }
import ./fan { Hand }
import ./fire { GrillId }
import ./row

const bout_seconds: F32 = 9

// For this long it only toys with the coals, so as to leave the first grill for someone to light.
const toying_seconds: F32 = 18

// Each bout has a flutter, then some wide circles, and then a rest in which the embers come down.
pub fn tending(grill: GrillId, fan_at: Vec2, time: F32) -> Hand {
  station = row.bed_center(grill) + vec2(-0.4 + sin(time * 0.4) * 0.15, -0.25)
  if (station - fan_at).length() > 1 {
    return Hand { at: fan_at + (station - fan_at).normalize_or_zero() * 0.12 }
  }

  if time < toying_seconds {
    return Hand { at: station - vec2(0.45, 0), is_fluttering: modulo(time, 3) < 1.3 }
  }

  moment = modulo(time, bout_seconds)
  circling = smoothstep(2.6, 3.2, moment) * smoothstep(6, 5.4, moment)
  Hand { at: station + direction(time * 7.5) * (circling * 0.55), is_fluttering: moment < 2.8 }
}
