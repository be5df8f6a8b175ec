// One evening at the market. Nothing here needs a GPU, and scene/picture.stet draws it.
import shading { Camera2d }
import ./camera { Camera }
import ./fire { Fire, grill_count }
import ./grill { place_count }

pub const tick_seconds: F32 = 1.0 / 60.0

pub type World {
  pub readonly fire: Fire = Fire(),
  pub readonly time: F32 = 0,
  pub readonly night: F32 = 0,
  camera: Camera = Camera { center: 1.4, span: 6 },
  aspect: F32 = 1.6,
}

pub fn World.new() -> World { World {} }

// `aspect` is the window's width over its height.
pub fn World.resize(edit self, aspect: F32) { @aspect = aspect }

pub fn World.view(self) -> Camera2d { @camera.view(@aspect) }

pub fn World.tick(edit self) {
  @time += tick_seconds
  for id in 0..grill_count { @fire.tick_grill(id, [0; place_count]) }
}
