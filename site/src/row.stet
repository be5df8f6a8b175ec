// Where the grills stand along the quay, in meters.
import shading { Vec2, vec2 }
import ./fire { GrillId, grill_count }
import ./grill { Place, place_count }

// The gaps widen along the row, so each grill is a little harder to reach than the last.
pub const grill_xs: [F32; grill_count] = [0, 3, 6.2, 9.6, 13.2, 17]

// The top of each bed of coals.
pub const bed_y: F32 = -0.92
pub const bed_width: F32 = 1.4
pub const place_width: F32 = bed_width / F32(place_count)

// The sea meets the front of the quay here.
pub const waterline_y: F32 = 0.5

pub fn bed_center(id: GrillId) -> Vec2 { vec2(grill_xs[id], bed_y) }

pub fn place_center(id: GrillId, place: Place) -> Vec2 {
  bed_center(id) + vec2((F32(place) + 0.5) * place_width - bed_width / 2, 0)
}

// The grill and the place in it that lie under x, if there are any.
pub fn place_under(x: F32) -> (GrillId, Place)? {
  id = try grill_xs.find_where(center => (x - center).abs() <= bed_width / 2)
  from_left = x - grill_xs[id] + bed_width / 2
  (id, (from_left / place_width).floor().to_int_clamped(0, place_count - 1))
}

pub fn nearest_grill(x: F32) -> GrillId {
  var nearest: GrillId = 0
  for id in 1..grill_count {
    if (grill_xs[id] - x).abs() < (grill_xs[nearest] - x).abs() { nearest = id }
  }

  nearest
}
