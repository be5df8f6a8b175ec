// The embers in the air. Only live ones are in the Fire, so only live ones can be drawn glowing.
import shading { Quad, Rgba, Vec2, exp }
import ../fire { Fire }
import ../flight { Spark }
import ./light { Light, glow }
import ./outline { limb_distance }

// An ember is blurred over the last moment of its flight, from `tail` to `head`.
pub data Glint { head: Vec2, tail: Vec2, radius: F32, heat: F32 }

pub fn glints(flying: [Spark], fire: Fire, light: Light) -> List<Glint> {
  flying.filter_map(spark => {
    burning = try fire.embers.get(spark.id)
    Glint {
      head: spark.at,
      tail: spark.at - spark.velocity * 0.014,
      radius: max(0.002 + flight.size_of(burning) * 0.0075, light.pixel * 0.7),
      heat: F32(burning.heat),
    }
  })
}

pub fn Glint.quad(self) -> Quad { Quad.stroke(@tail, @head, @radius * 5) }

pub fn Glint.color_at(self, at: Vec2) -> Rgba {
  radii = limb_distance(at, @tail, @head, 0, 0) / @radius
  glow(@heat * 0.75 + 280).with_alpha(exp(-radii * radii) * 2.2 + max(exp(-radii) - 0.007, 0) * 0.3)
}
