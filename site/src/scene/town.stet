// Stone Town, across the harbor. `at` is a place on the backdrop, where the shore is at y = 0.
import shading { Rgb, Rgba, Vec2, abs, floor, fract, noise, rgb, smoothstep, step, vec2 }
import ./light { Light }
import ./outline { box_distance, hash, limb_distance }
import ./sky

// How far the town slides as the camera moves.
pub const slide: F32 = 0.22

// The town stands on a point, with open sea to the left of this.
const point_x: F32 = -0.6
const house_of_wonders_x: F32 = 3.1
const lamplight = rgb(1.3, 0.62, 0.17)

pub fn color_at(light: Light, at: Vec2) -> Rgba {
  if at.x < point_x or at.y < -1.7 { return shading.transparent }

  air = sky.haze(light, vec2(at.x, 0.9))
  back = light.coverage(
    min(houses(at, 3.1, 0.62), min(cathedral(at - vec2(6.3, 0)), mosque(at - vec2(1.15, 0))))
  )
  wonders = light.coverage(house_of_wonders(at - vec2(house_of_wonders_x, 0)))
  front = light.coverage(min(houses(at, 2.3, 0.3), trees(at)))

  far_walls = air * 0.42
    + windows(light, at + vec2(0.03, 0), 0.16) * light.coverage(houses(at, 3.1, 0.62) + 0.05)
  near_walls = air * 0.2 + windows(light, at, 0.34) * light.coverage(houses(at, 2.3, 0.3) + 0.04)
  walls = far_walls
    .mix(air * 0.3 + galleries(light, at - vec2(house_of_wonders_x, 0)), wonders)
    .mix(near_walls, front)
  walls.with_alpha(max(back, max(wonders, front)))
}

// The land tapers off toward the point.
fn land(x: F32) -> F32 { smoothstep(point_x, point_x + 2.2, x) }

// A terrace of flat roofs, pitched roofs and parapets. Like the other buildings, it's a distance.
fn houses(at: Vec2, per_meter: F32, tallest: F32) -> F32 {
  house = vec2(floor(at.x * per_meter), per_meter * 10)
  across = fract(at.x * per_meter) - 0.5
  style = hash(house + 3)
  pitch = step(style, 0.35) * (0.5 - max(abs(across), 0.15)) * 0.2
  parapet = step(0.75, style) * step(0.5, fract(across * 5 + 0.25)) * 0.022
  -at.y - (tallest * (0.55 + hash(house) * 0.45) + pitch + parapet) * land(house.x / per_meter)
}

fn trees(at: Vec2) -> F32 {
  crowns = noise(vec2(at.x * 1.9, 4)).powi(2) * 0.3 + noise(at * 24) * 0.06 + 0.02
  -at.y - crowns * smoothstep(point_x, point_x + 0.5, at.x)
}

fn tower(at: Vec2, half_width: F32, height: F32) -> F32 {
  box_distance(at, vec2(half_width, height))
}

fn spire(at: Vec2, half_width: F32, from: F32, to: F32) -> F32 {
  max(limb_distance(at, vec2(0, -from), vec2(0, -to), half_width, 0.002), at.y + from)
}

fn mosque(at: Vec2) -> F32 {
  dome = min((at - vec2(0, -0.42)).length() - 0.17, spire(at, 0.025, 0.57, 0.7))
  minaret = at - vec2(0.36, 0)
  shaft = limb_distance(minaret, Vec2.zero(), vec2(0, -1), 0.062, 0.034)
  balcony = box_distance(minaret - vec2(0, -0.84), vec2(0.068, 0.016))
  min(min(dome, tower(at, 0.22, 0.42)), min(min(shaft, balcony), spire(minaret, 0.03, 1.01, 1.16)))
}

fn cathedral(at: Vec2) -> F32 {
  twin = vec2(abs(at.x) - 0.14, at.y)
  min(min(tower(twin, 0.06, 0.92), spire(twin, 0.055, 0.92, 1.25)), spire(at, 0.2, 0.5, 0.8))
}

// The old palace has three stories of open galleries, under a clock tower.
fn house_of_wonders(at: Vec2) -> F32 {
  roof = max(tower(at, 0.72, 0.86), abs(at.x) * 0.4 - at.y - 1.03)
  stages = min(tower(at, 0.125, 1.08), tower(at, 0.088, 1.32))
  ledges = box_distance(vec2(at.x, abs(at.y + 1.2) - 0.12), vec2(0.36 + at.y * 0.19, 0.01))
  min(
    min(max(roof, min(tower(at, 0.66, 2), at.y + 0.72)), stages),
    min(ledges, spire(at, 0.09, 1.32, 1.55)),
  )
}

fn galleries(light: Light, at: Vec2) -> Rgb {
  bay = vec2(at.x * 11, at.y * 4.4 + 0.08)
  opening =
    light.coverage(box_distance((bay.map(fract) - 0.5) / vec2(11, 4.4), vec2(0.022, 0.06)) - 0.01)
  within = step(abs(at.x), 0.635) * step(-0.7, at.y)
  clock = light.coverage((at - vec2(0, -1.2)).length() - 0.042)
  lamplight * (
    (opening * within * (0.03 + hash(bay.map(floor)) * 0.1) + clock * 0.6) * (0.35 + light.night)
  )
}

// More and more of the windows are lit as the night comes on, up to `share` of them.
fn windows(light: Light, at: Vec2, share: F32) -> Rgb {
  grid = at * vec2(10, 8)
  pane = light.coverage(box_distance((grid.map(fract) - 0.5) / vec2(10, 8), vec2(0.013, 0.021)))
  is_lit = smoothstep(0, 0.01, share * (0.3 + light.night * 0.7) - hash(grid.map(floor)))
  lamplight * (pane * is_lit * (0.15 + hash(grid.map(floor) + 9) * 0.5))
}

// The town lies upside down in the harbor, broken up by the ripples.
pub fn reflection(light: Light, at: Vec2) -> Rgba {
  ripple = noise(vec2(at.x * 5 + light.time * 0.3, at.y * 90 - light.time)) - 0.5
  mirrored = color_at(light, vec2(at.x + ripple * (0.04 + at.y * 0.3), -at.y * (1.5 + ripple)))
  mirrored.rgb().with_alpha(mirrored.a * smoothstep(0.9, 0, at.y) * 0.85)
}
