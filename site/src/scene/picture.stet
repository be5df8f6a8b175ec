// Draws the world, from far to near, and develops it as film would.
import browser
import gpu { Buffer }
import graphics { Frame, RenderPass }
import shading { Rgb, Vec2, black, smoothstep, transparent, vec2 }
import ../fire { grill_count }
import ../row
import ../smoke { Puff }
import ../world { World }
import ./crowd
import ./customers
import ./dhows
import ./embers
import ./film
import ./food
import ./grills
import ./light { Light }
import ./lumps
import ./palm_fan
import ./palms
import ./plumes
import ./quay
import ./shapes { Sketch }
import ./signs
import ./sky
import ./stalls
import ./town
import ./trails

pub fn draw(world: World, canvas: HTMLCanvasElement) {
  var frame = Frame.new(canvas)
  light = light_of(world, frame.height)
  scene = frame.render_to_texture(frame.width, frame.height, transparent, (edit pass) => {
    pass.camera = light.view
    pass.fill(pixel => backdrop(light, pixel.position_2d()))
    draw_market(edit pass, world, light)
    draw_sparks(edit pass, world, light)
    draw_supper(edit pass, world, light)
  })

  brightness = world.brightness()
  (tight_halo, wide_halo) = film.halos(edit frame, scene)
  frame.render_to_screen(black, (edit pass) => {
    pass.camera = light.view
    pass.fill(pixel => {
      at = pixel.position_2d()
      halo = tight_halo.sample(pixel.uv).rgb() * 0.3 + wide_halo.sample(pixel.uv).rgb() * 0.45
      seen = if at.y > row.waterline_y {
        quay.water(light, scene, at)
      } else {
        scene.sample(pixel.uv).rgb()
      }

      film.develop((seen + halo) * brightness, pixel.uv)
    })

    draw_developed(edit pass, over_coals(world, light), light, brightness)
    draw_fan(edit pass, world, light)
  })
}

fn light_of(world: World, pixels_high: Int) -> Light {
  var fires: [F32; grill_count] = [0; grill_count]
  var lamps = fires
  for id in 0..grill_count {
    fires[id] = grills.brightness(world.fire.grills[id])
    lamps[id] = smoothstep(0, 2, world.lit_for(id) else 0)
  }

  view = world.view()
  Light {
    time: world.time(),
    view,
    pixel: view.size.y / F32(pixels_high),
    night: world.night,
    open_for: world.open_for(),
    fires,
    lamps,
  }
}

fn backdrop(light: Light, at: Vec2) -> Rgb {
  if at.y > quay.wall_top_y { return quay.stone(light, at) }
  (in_sky, in_town) = (light.to_far(at, 0.04), light.to_far(at, town.slide))
  (behind, shore) = if in_sky.y < 0 {
    (sky.sky(light, in_sky), town.color_at(light, in_town))
  } else {
    (sky.harbor(light, in_sky), town.reflection(light, in_town))
  }

  behind.mix(shore.rgb(), shore.a)
}

fn draw_market(edit pass: RenderPass, world: World, light: Light) {
  pass.draw_quads(
    Buffer.of(dhows.fleet(light)),
    :alpha,
    dhow => dhow.quad(),
    (pixel, dhow) => dhow.color_at(light, pixel.position_2d()),
  )
  draw_sketch(edit pass, behind_grills(world, light), light)
  pass.draw_quads(
    Buffer.of(grills.troughs(world.fire)),
    :premultiplied,
    trough => trough.quad(),
    (pixel, trough) => trough.color_at(light, pixel.position_2d()),
  )
  draw_sketch(edit pass, before_grills(world, light), light)
  draw_smoke(edit pass, world.smoke.puffs.filter(puff => not puff.is_dark), light)
}

fn draw_smoke(edit pass: RenderPass, puffs: [Puff], light: Light) {
  pass.draw_quads(
    Buffer.of(puffs),
    :alpha,
    puff => plumes.quad(puff),
    (pixel, puff) => plumes.color_at(puff, light, pixel.position_2d(), pixel.uv),
  )
}

fn behind_grills(world: World, light: Light) -> Sketch {
  var sketch = Sketch()
  palms.draw(edit sketch, light)
  crowd.draw_cats(edit sketch, light.time)
  for id in 0..grill_count {
    if world.lit_for(id) is some(seconds) { crowd.draw_strollers(edit sketch, id, seconds) }
  }

  for id in 0..grill_count {
    stalls.draw(edit sketch, id, light)
    crowd.draw_cook(edit sketch, id, world.lit_for(id), light.time)
  }

  sketch
}

fn before_grills(world: World, light: Light) -> Sketch {
  var sketch = Sketch()
  stalls.draw_bulbs(edit sketch, light)
  for id in 0..grill_count {
    if world.lit_for(id) is some(seconds) {
      crowd.draw_diners(edit sketch, id, seconds, light.time)
    }
  }

  sketch
}

fn draw_sketch(edit pass: RenderPass, sketch: Sketch, light: Light) {
  draw_tinted(edit pass, sketch, light, color => color)
}

// What's drawn on top of the developed scene has to be developed by itself.
fn draw_developed(edit pass: RenderPass, sketch: Sketch, light: Light, brightness: F32) {
  draw_tinted(edit pass, sketch, light, color => film.develop(color * brightness, vec2(0.5, 0.5)))
}

fn draw_tinted(edit pass: RenderPass, sketch: Sketch, light: Light, tint: fn(Rgb) -> Rgb) {
  pass.draw_quads(
    Buffer.of(sketch.shapes),
    :alpha,
    shape => shape.quad(light),
    (pixel, shape) => {
      color = try shape.color_at(light, pixel.position_2d())
      some(tint(color.rgb()).with_alpha(color.a))
    },
  )
}

fn draw_sparks(edit pass: RenderPass, world: World, light: Light) {
  pass.draw_quads(
    Buffer.of(world.sparks.exposure.kept),
    :add,
    stroke => trails.quad(stroke, light),
    (pixel, stroke) => trails.kept_color(stroke, light, pixel.uv),
  )
  pass.draw_quads(
    Buffer.of(world.sparks.exposure.fading),
    :add,
    stroke => trails.quad(stroke, light),
    (pixel, stroke) => trails.fading_color(stroke, light, pixel.uv),
  )
  pass.draw_quads(
    Buffer.of(embers.glints(world.sparks.flying, world.fire, light)),
    :add,
    glint => glint.quad(),
    (pixel, glint) => glint.color_at(pixel.position_2d()),
  )
}

// This comes after the sparks, since it would be lost behind their arcs.
fn draw_supper(edit pass: RenderPass, world: World, light: Light) {
  meal = world.supper else return
  draw_smoke(edit pass, world.smoke.puffs.filter(puff => puff.is_dark), light)
  var sketch = Sketch()
  customers.draw(edit sketch, meal)
  draw_sketch(edit pass, sketch, light)
}

// The halo of the coals would wash these out, so they're drawn after it. A scoop's lumps fall
// behind the food.
fn over_coals(world: World, light: Light) -> Sketch {
  var sketch = Sketch()
  for tipped in world.recent_scoops() {
    lumps.draw(edit sketch, tipped, light.time, light.far_scale())
  }

  meal = world.supper else return sketch
  for order in meal.orders() {
    bed = world.fire.grills[order.grill]
    food.draw_order(edit sketch, order, bed, light.time)
    signs.draw(edit sketch, order, bed, meal.ticks, light.far_scale())
  }

  sketch
}

// The fan is in front of everything, even the water, so it's developed by itself.
fn draw_fan(edit pass: RenderPass, world: World, light: Light) {
  pass.draw_quads(
    Buffer.of([world.fan]),
    :alpha,
    fan => palm_fan.quad(fan, light),
    (pixel, fan) => {
      color = palm_fan.color_at(fan, light, pixel.position_2d())
      film.develop(color.rgb(), pixel.uv).with_alpha(color.a)
    },
  )
}
