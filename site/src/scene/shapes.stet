// Rods and slabs, from which the people, the stalls and the palms are put together on the CPU. One
// shader draws and lights them all.
import shading { Quad, Rgb, Rgba, Vec2, abs, black, fract, mix, saturate, sin, smoothstep, vec2 }
import ./light { Light }
import ./outline { limb_distance }

// A kanga is a printed cloth. What's `glowing` gives its own light.
pub type Pattern = plain | kanga | ringed | glowing

pub data Paint { color: Rgb, pattern: Pattern = :plain, accent: Rgb = black }

pub fn plain(color: Rgb) -> Paint { Paint { color } }

pub fn glowing(color: Rgb) -> Paint { Paint { color, pattern: :glowing } }

pub data Shape {
  from: Vec2,
  to: Vec2,
  from_radius: F32,
  to_radius: F32,
  has_round_ends: Bool,
  paint: Paint,
  opacity: F32,
}

// Collects shapes, from back to front. Each thing is drawn about its own origin, facing right.
pub type Sketch {
  pub readonly shapes: List<Shape> = [],
  origin: Vec2 = Vec2.zero(),
  scale: Vec2 = vec2(1, 1),
  opacity: F32 = 1,
  started_at: Size = 0,
}

pub fn Sketch.new() -> Sketch { Sketch {} }

// Begins a new thing. `facing` is 1 for right, or -1 for left.
pub fn Sketch.start(edit self, origin: Vec2, size: F32 = 1, facing: F32 = 1, opacity: F32 = 1) {
  (@origin, @scale, @opacity) = (origin, vec2(facing, 1) * size, opacity)
  @started_at = @shapes.size
}

// Gives the thing that was drawn last a dark edge, so that it shows against flames and arcs.
pub fn Sketch.add_edge(edit self, width: F32) {
  thing = List.filled_by(@shapes.size - @started_at, k => @shapes[@started_at + k])
  for edit shape in @shapes[@started_at..] {
    overhang = (shape.to - shape.from).normalize_or_zero()
      * if shape.has_round_ends { 0 } else { width }
    (shape.from, shape.to) = (shape.from - overhang, shape.to + overhang)
    shape.from_radius += width
    shape.to_radius += width
    shape.paint = glowing(black)
  }

  @shapes.append(thing)
}

pub fn Sketch.rod(edit self, from: Vec2, to: Vec2, from_radius: F32, to_radius: F32, paint: Paint) {
  @add(Shape { from, to, from_radius, to_radius, has_round_ends: true, paint, opacity: @opacity })
}

pub fn Sketch.slab(
  edit self,
  from: Vec2,
  to: Vec2,
  from_radius: F32,
  to_radius: F32,
  paint: Paint,
) {
  @add(Shape { from, to, from_radius, to_radius, has_round_ends: false, paint, opacity: @opacity })
}

pub fn Sketch.ball(edit self, center: Vec2, radius: F32, paint: Paint) {
  @rod(center, center + vec2(0, 0.001), radius, radius, paint)
}

fn Sketch.add(edit self, shape: Shape) {
  @shapes.push(Shape {
    ..shape,
    from: @origin + shape.from * @scale,
    to: @origin + shape.to * @scale,
    from_radius: shape.from_radius * @scale.y,
    to_radius: shape.to_radius * @scale.y,
  })
}

pub fn Shape.quad(self, light: Light) -> Quad {
  Quad.stroke(@from, @to, max(@from_radius, @to_radius) + light.pixel)
}

pub fn Shape.color_at(self, light: Light, at: Vec2) -> Rgba? {
  length = (@to - @from).length()
  axis = (@to - @from).normalize_or_zero()
  (along, across) = ((at - @from).dot(axis), (at - @from).cross(axis))
  progress = saturate(along / length)
  radius = mix(@from_radius, @to_radius, progress)
  outside = if @has_round_ends {
    limb_distance(at, @from, @to, @from_radius, @to_radius)
  } else {
    max(abs(across) - radius, max(-along, along - length))
  }

  coverage = light.coverage(outside)
  if coverage == 0 { return none }
  if @paint.pattern == :glowing { return @paint.color.with_alpha(coverage * @opacity) }

  // Taking the light from a little way out makes the side that faces a fire the brighter one.
  outward = (at - @from.mix(@to, progress)) / max(radius, 0.06)
  color = @paint.color_at(along, across, length - along)
  lighting = light.ambient() * 0.5 + light.firelight(at + outward * 0.42) * 0.7
  (color * lighting).with_alpha(coverage * @opacity)
}

fn Paint.color_at(self, along: F32, across: F32, to_end: F32) -> Rgb {
  match @pattern {
    :kanga => {
      lattice = sin(along * 34) * sin(across * 34)
      motif = smoothstep(0.22, 0.12, abs(lattice - 0.45)) + smoothstep(-0.75, -0.9, lattice)
      hem = smoothstep(0.045, 0.035, abs(to_end - 0.075))
      @color.mix(@accent, max(motif, hem)) * (0.72 + sin(across * 27 + along * 3) * min(along, 0.3))
    }
    :ringed => @color.mix(@accent, smoothstep(0.5, 0.9, fract(along * 11)))
    :plain | :glowing => @color
  }
}
