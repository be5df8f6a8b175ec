import ../clock
import ../fire { GrillId, Scoop }

// The middle of each lump, from the middle of the bed, this many ticks after the scoop.
fn lumps_of(scoop: Scoop, ticks: Int, number: Int = 0) -> List<Vec2> {
  var sketch = Sketch()
  draw(edit sketch, Tipped { number, scoop, at: 7200 }, clock.seconds(7200 + ticks), 1)
  sketch.shapes.chunks(4)
    .map(parts => parts[3].from.mix(parts[3].to, 0.5) - row.bed_center(scoop.grill))
}

test "lumps come down over their own grill, land in its bed, and are gone in two seconds" (
  grill: GrillId,
  number: u16,
) {
  scoop = Scoop { grill, charcoal: 500_000 }
  for ticks in 0..120 {
    expect lumps_of(scoop, ticks, number).all(at => at.x.abs() < 0.65 and at.y < 0.01)
  }

  (early, late) = (lumps_of(scoop, 1, number), lumps_of(scoop, 90, number))
  expect early.size == 1 and early[0].y < -1
  expect late.size >= 5 and late.all(at => at.y.abs() < 0.01)
  expect lumps_of(scoop, 119, number).is_empty()
}

test "a short scoop has fewer lumps, and the least has one" {
  counts = [1, 100_000, 500_000].map(charcoal => lumps_of(Scoop { grill: 0, charcoal }, 55).size)
  expect counts == [1, 3, 15]
}
