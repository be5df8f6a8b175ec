// Small formulas for cutting shapes out of quads. A distance is negative inside its shape.
import shading { Vec2, random, saturate }

// A number from 0 to 1 that looks random, for a cell of a grid.
pub fn hash(cell: Vec2) -> F32 {
  random((cell.x + cell.y * 1021).to_int_clamped(-9_000_000, 9_000_000))
}

// The distance to a box that's centered on the origin.
pub fn box_distance(at: Vec2, half_size: Vec2) -> F32 {
  beyond = at.abs() - half_size
  beyond.max(Vec2.zero()).length() + min(max(beyond.x, beyond.y), 0)
}

// The distance to a line with round ends, whose radius changes evenly along it.
pub fn limb_distance(at: Vec2, from: Vec2, to: Vec2, from_radius: F32, to_radius: F32) -> F32 {
  along = saturate((at - from).dot(to - from) / max((to - from).length_squared(), 1e-8))
  (at - from.mix(to, along)).length() - from_radius - (to_radius - from_radius) * along
}
