// Where the grills stand along the quay, in meters.
import shading { Vec2, mix, vec2 }
import ./fire { GrillId, grill_count }
import ./grill { Place, place_count }

// The gaps widen along the row, so each grill is a little harder to reach than the last.
pub const grill_xs: [F32; grill_count] = [0, 3, 6.2, 9.6, 13.2, 17]

// The top of each bed of coals.
pub const bed_y: F32 = -0.92
pub const bed_width: F32 = 1.4
pub const place_width: F32 = bed_width / F32(place_count)

// The sea meets the front of the quay here.
pub const waterline_y: F32 = 0.5

pub fn bed_center(id: GrillId) -> Vec2 { vec2(grill_xs[id], bed_y) }

pub fn place_center(id: GrillId, place: Place) -> Vec2 {
  bed_center(id) + vec2((F32(place) + 0.5) * place_width - bed_width / 2, 0)
}

// Whether this is a point on top of some grill's bed, give or take a few centimeters.
pub spec fn is_on_coals(at: Vec2) -> Bool {
  (at.y - bed_y).abs() <= 0.03 and any center in grill_xs { (at.x - center).abs() <= 0.71 }
}

// A point just above one place's coals. `across` runs from 0 at its left edge to 1 at its right.
pub fn point_on_coals(id: GrillId, place: Place, across: F32) -> Vec2 {
  proved require 0 <= across <= 1
  claim is_on_coals(result)

  place_center(id, place) + vec2(mix(-0.5, 0.5, across) * place_width, -0.02)
}

// The grill and the place in it that lie under x, if there are any.
pub fn place_under(x: F32) -> (GrillId, Place)? {
  // A bed is 1.4 meters wide, and each place is a quarter of it. A millimeter allows for rounding.
  claim every id, center in grill_xs {
    if (x - center).abs() <= 0.699 { result?.0 == id }
  }

  claim if result is some((id, place)) {
    (x - grill_xs[id] + 0.525 - F32(place) * 0.35).abs() <= 0.176
  }

  id = try grill_xs.find_where(center => (x - center).abs() <= bed_width / 2)
  from_left = x - grill_xs[id] + bed_width / 2
  (id, (from_left / place_width).floor().to_int_clamped(0, place_count - 1))
}

pub fn nearest_grill(x: F32) -> GrillId {
  var nearest: GrillId = 0
  for id in 1..grill_count {
    if (grill_xs[id] - x).abs() < (grill_xs[nearest] - x).abs() { nearest = id }
  }

  nearest
}
