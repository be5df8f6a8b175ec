test "the gaps widen along the row, and no two beds touch" {
  gaps = List.filled_by(grill_count - 1, id => grill_xs[id + 1] - grill_xs[id])
  expect gaps[0] > bed_width
  for k in 1..gaps.size { expect gaps[k] > gaps[k - 1] }
}
