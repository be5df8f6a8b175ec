import shading { black }
import ./outline { limb_distance }
import ./shapes { plain }

// Which points a piece covers, in a grid that's as fine as a phone's pixels.
fn silhouette(dish: Dish) -> List<Bool> {
  var sketch = Sketch()
  draw(edit sketch, dish, plain(black), plain(black))
  List.filled_by(15 * 21, k => {
    at = vec2(F32(k % 15 - 7), -F32(k / 15)) * 0.024
    sketch.shapes.any(it => limb_distance(at, it.from, it.to, it.from_radius, it.to_radius) < 0)
  })
}

test "any two dishes differ in over a third of the points that they cover" {
  for k, dish in Dish.all {
    for other in Dish.all[..k] {
      (one, two) = (silhouette(dish), silhouette(other))
      both = List.filled_by(one.size, at => (one[at], two[at]))
      expect both.count(((a, b)) => a != b) * 3 > both.count(((a, b)) => a or b)
    }
  }
}
