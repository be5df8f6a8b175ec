// The sky after sunset, and the harbor that lies under it. `at` is a place on the backdrop.
import shading { Rgb, Vec2, abs, exp, floor, fract, noise, rgb, sin, smoothstep, vec2 }
import ./light { Light }
import ./outline { hash }

const sunset_x: F32 = -2.4

const pole = vec2(1.5, 0.1)
const ring_width: F32 = 0.05
const arc_length: F32 = 1.5

const moon_at = vec2(2.9, -2.35)
const moon_radius: F32 = 0.15

// The color of clear air. The afterglow sinks and fades as the night comes on.
pub fn haze(light: Light, at: Vec2) -> Rgb {
  height = abs(at.y)
  sunward = 0.3 + 0.7 * exp(-((at.x - sunset_x) / 4).powi(2))
  dusk = 1 - light.night
  zenith = rgb(0.012, 0.016, 0.075).mix(rgb(0.002, 0.004, 0.018), light.night)
  violet = rgb(0.12, 0.04, 0.15).mix(rgb(0.012, 0.028, 0.085), light.night)
  rose = rgb(0.55, 0.08, 0.06) * (sunward * (0.04 + dusk))
  amber = rgb(1.1, 0.42, 0.04) * (sunward * sunward * dusk * dusk)
  zenith + violet * exp(-height * 0.7) + rose * exp(-height * 1.7) + amber * exp(-height * 3.2)
}

pub fn sky(light: Light, at: Vec2) -> Rgb {
  clear = haze(light, at) + stars(light, at) + moon(light, at)
  cloud = clouds(light, at)

  // The sun is below the horizon, so it's the undersides of the clouds that catch it.
  underside = smoothstep(0, 0.35, cloud - clouds(light, at + vec2(0, 0.06)))
  lit = haze(light, at) * 0.55 + haze(light, vec2(at.x, at.y * 0.3)) * (underside * 0.6)
  clear.mix(lit, cloud * 0.85)
}

fn clouds(light: Light, at: Vec2) -> F32 {
  drifted = vec2(at.x * 0.3 - light.time * 0.008, at.y * 2.6 + at.x * 0.12)
  density = noise(drifted + vec2(3, 7)) * 0.62
    + noise(drifted * vec2(3.1, 2.7)) * 0.26
    + noise(drifted * vec2(11, 7)) * 0.12
  smoothstep(0.46, 0.7, density) * smoothstep(-3.4, -0.8, at.y)
}

// The sky is cut into rings around the pole, and each ring into arcs, with one star at the start of
// each. Once the market is open, the long exposure draws every star out along its arc.
fn stars(light: Light, at: Vec2) -> Rgb {
  from_pole = at - pole
  ring = floor(from_pole.length() / ring_width)
  radius = (ring + 0.5) * ring_width
  around = (-from_pole.y).atan2(from_pole.x) * radius / arc_length + hash(vec2(ring, 0))
  star = vec2(ring, floor(around) + 1)

  along = fract(around) * arc_length - 0.04
  trail = (arc_length - 0.08) * (1 - exp(-light.open_for / 14)) * min(radius / 5, 1)
  offset = vec2(along - along.clamp(0, trail), from_pole.length() - radius)
  distance = offset.length() * light.far_scale() / max(light.pixel * 0.8, 0.006)
  twinkle = 0.8 + 0.2 * sin(light.time * 2 + hash(star) * 60)
  brightness = hash(star + 77).powi(7) * twinkle
    * (0.12 + exp(-max(along, 0) * 12) * 0.7 + exp(-max(along, 0) * 2) * 0.18)
  shown = smoothstep(-0.4, -3, at.y) * (0.12 + light.night)
  rgb(0.5, 0.7, 1).mix(rgb(1, 0.8, 0.6), hash(star + 5).powi(3))
    * (exp(-distance * distance) * brightness * shown)
}

// So near the equator, the young moon lies on its back like a boat.
fn moon(light: Light, at: Vec2) -> Rgb {
  distance = (at - moon_at).length()
  disc = light.coverage(distance - moon_radius)
  shadow = light.coverage((at - moon_at - vec2(0.02, -0.05)).length() - moon_radius * 0.97)
  rgb(1.5, 1.35, 1) * (disc * (1.008 - shadow)) + rgb(0.02, 0.025, 0.04) * exp(-distance * 2.5)
}

// Waves are smaller toward the horizon, and each mirrors a different height in the sky.
pub fn harbor(light: Light, at: Vec2) -> Rgb {
  on_water = vec2(at.x * 1.6 + light.center() * 0.5, 9) / (at.y + 0.35)
  swell = noise(on_water * vec2(1, 2.2) + vec2(0.25, 0.5) * light.time)
  ripple = noise(on_water * vec2(3, 6) - vec2(0.4, 0.9) * light.time)
  tilt = swell * 0.6 + ripple * 0.4
  haze(light, vec2(at.x, 0.1 + at.y * 0.7 + tilt * tilt * 2.2)) * rgb(0.5, 0.58, 0.66)
}
