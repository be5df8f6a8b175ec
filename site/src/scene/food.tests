import ../kitchen { hold_air, lit_row }
import ./shapes { Shape }

fn shapes_of(dish: Dish, shown: Portion, is_hot: Bool = false) -> List<Shape> {
  var sketch = Sketch(), fire = lit_row()
  if is_hot { hold_air(edit fire, 0, [20; 4]) }
  draw_order(
    edit sketch,
    Order { grill: Int(dish), portions: [shown], placed_at: 0 },
    fire.grills[0],
    0,
  )
  sketch.shapes
}

fn lightness(dish: Dish, shown: Portion) -> F32 {
  shapes_of(dish, shown).sum(it => it.paint.color.r + it.paint.color.g + it.paint.color.b)
}

test "every dish darkens as it cooks, and is black once it's burnt" {
  dish = each(Dish.all)
  (raw, half) = (lightness(dish, portion.raw), lightness(dish, :cooking(75_000, 0)))
  nearly = lightness(dish, :cooking(149_000, 0))
  expect raw > half * 1.2 and half > nearly * 1.2 and nearly > lightness(dish, :burnt(0)) * 10
}

test "a portion spits only while it's cooking and too hot, and one that's done is off the coals" {
  (dish, shown) = (each(Dish.all), each(portion.raw, :done, :burnt(0)))
  calm = shapes_of(dish, shown)
  expect (shapes_of(dish, shown, is_hot: true).size > calm.size) == (shown == portion.raw)
  expect calm.all(it => it.from.y > row.bed_y + 0.2) == (shown == :done)
}
