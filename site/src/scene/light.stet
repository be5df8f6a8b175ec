// The light at one moment. Everything is colored by it, which makes the parts look like one place.
import shading { Camera2d, Rgb, Vec2, rgb, smoothstep, vec2 }
import ../camera
import ../fire { GrillId, grill_count }
import ../row

pub const horizon_y: F32 = -1.2

// `pixel` is the size of one, in meters. `night` runs from 0 at sunset to 1 in the dark. `fires`
// has the brightness of each grill, which is about 1 for one that burns without being fanned, and
// `lamps` has that of each stall's lamp, from 0 to 1. `open_for` is the seconds since the last
// grill caught, or 0 until then.
pub data Light {
  time: F32,
  view: Camera2d,
  pixel: F32,
  night: F32,
  open_for: F32,
  fires: [F32; grill_count],
  lamps: [F32; grill_count],
}

pub fn Light.center(self) -> F32 { @view.top_left.x + @view.size.x / 2 }

// Whether the window shows any of what's within `reach` of x.
pub fn Light.shows(self, x: F32, reach: F32) -> Bool {
  (x - @center()).abs() < @view.size.x / 2 + reach
}

// Distant things slide and shrink less than near ones as the camera moves. This is how much larger
// they have to be drawn to make up for that.
pub fn Light.far_scale(self) -> F32 { (@view.size.y / camera.least_height).pow(0.65) }

// A place in the picture, as measured on the backdrop, where the horizon is at y = 0. `slide` is 0
// for the sky, which goes along with the camera, and 1 for what's as near as the quay.
pub fn Light.to_far(self, at: Vec2, slide: F32) -> Vec2 {
  (at - vec2(@center(), horizon_y)) / @far_scale() + vec2(@center() * slide, 0)
}

pub fn Light.from_far(self, far: Vec2, slide: F32) -> Vec2 {
  (far - vec2(@center() * slide, 0)) * @far_scale() + vec2(@center(), horizon_y)
}

// How much of a pixel a shape covers, given how far outside the shape the pixel is.
pub fn Light.coverage(self, distance: F32) -> F32 {
  smoothstep(@pixel * 0.7, @pixel * -0.7, distance)
}

pub fn Light.ambient(self) -> Rgb { rgb(0.13, 0.095, 0.19).mix(rgb(0.045, 0.06, 0.14), @night) }

// Each stall's lamp stands on a table to the left of its grill.
pub fn lamp_at(id: GrillId) -> Vec2 { vec2(row.grill_xs[id] - 1.5, -0.8) }

// The light of all the grills and lamps that reaches a place on the quay.
pub fn Light.firelight(self, at: Vec2) -> Rgb {
  var from_fires: F32 = 0, from_lamps: F32 = 0
  for id in 0..grill_count {
    offset = (at - row.bed_center(id) + vec2(0, 0.1)) * vec2(0.8, 1)
    from_fires += @fires[id] / (1 + offset.length_squared() * 0.9).powi(2)
    from_lamps += @lamps[id] / (1 + (at - lamp_at(id)).length_squared() * 1.2).powi(2)
  }

  rgb(1.2, 0.42, 0.11) * from_fires + rgb(0.85, 0.62, 0.33) * from_lamps
}

// How a surface of this color looks on the quay.
pub fn Light.shade(self, color: Rgb, at: Vec2) -> Rgb { color * (@ambient() + @firelight(at)) }

// The light that charcoal gives off, from a dull red to nearly white as its heat rises.
pub fn glow(heat: F32) -> Rgb {
  level = heat / 1000
  rgb(3.4 * level.powi(2), 0.75 * level.powi(3), 0.07 * level.powi(5))
}
