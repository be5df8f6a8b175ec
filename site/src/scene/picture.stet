// Draws the world, from far to near, and develops it as film would.
import browser
import graphics { Frame, RenderPass }
import shading { Rgb, Vec2, black, exp, transparent }
import ../world { World }
import ./light { Light }
import ./sky

pub fn draw(world: World, canvas: HTMLCanvasElement) {
  var frame = Frame.new(canvas)
  view = world.view()
  light = Light {
    time: world.time,
    view,
    pixel: view.size.y / F32(frame.height),
    night: world.night,
  }

  scene = frame.render_to_texture(frame.width, frame.height, transparent, (edit pass) => {
    pass.camera = view
    pass.fill(pixel => backdrop(light, pixel.position_2d()))
  })

  frame.render_to_screen(black, (edit pass) => {
    pass.fill(pixel => develop(pixel.sample(scene, pixel.uv).rgb()))
  })
}

fn backdrop(light: Light, at: Vec2) -> Rgb {
  far = light.to_far(at, 0.04)
  if far.y < 0 { sky.sky(light, far) } else { sky.harbor(light, light.to_far(at, 0.3)) }
}

// Bright colors fade gently toward white, and don't clip.
fn develop(color: Rgb) -> Rgb { color.map(amount => 1 - exp(amount * -1.25)) }
