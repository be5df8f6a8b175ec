import ../kitchen { hold_air, lit_row }
import ./shapes { Paint }

// The length in centimeters of each shape that has this paint.
fn lengths(sketch: Sketch, paint: Paint) -> List<F32> {
  sketch.shapes
    .filter(it => it.paint == paint)
    .map(it => ((it.to - it.from).length() * 100).round())
}

test "a sign shows how far each portion has come, which is too hot, and the time left" {
  var sketch = Sketch(), fire = lit_row()
  hold_air(edit fire, 2, [0, 20, 20, 20])
  order = Order {
    grill: 2,
    portions: [:cooking(37_500, 0), :cooking(75_000, 9), :done, :burnt(5)],
    placed_at: 480,
  }

  draw(edit sketch, order, fire.grills[2], 780, 1)
  expect lengths(sketch, amber) == [14, 28] and lengths(sketch, green).size == 2

  // One gauge is red behind its filling, and the other red shapes are the cross.
  expect lengths(sketch, red) == [64, 44, 44]
  expect lengths(sketch, empty) == [56, 171] and lengths(sketch, white) == [128]
}

test "the bar is white until they've waited 900 ticks, and red after that" {
  (waited, paint, other) = each((Int(900), white, red), (901, red, white))
  var sketch = Sketch()
  order = Order { grill: 0, portions: [portion.raw], placed_at: 240 }
  draw(edit sketch, order, lit_row().grills[0], 240 + waited, 1)
  expect lengths(sketch, paint) == [43] and lengths(sketch, other).is_empty()
}
