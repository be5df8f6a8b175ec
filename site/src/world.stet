// One evening at the market. Nothing here needs a GPU, and scene/picture.stet draws it.
import shading { Camera2d }
import ./camera { Camera }

pub const tick_seconds: F32 = 1.0 / 60.0

pub type World {
  pub readonly time: F32 = 0,
  pub readonly night: F32 = 0,
  camera: Camera = Camera { center: 1.4, span: 6 },
  aspect: F32 = 1.6,
}

pub fn World.new() -> World { World {} }

// `aspect` is the window's width over its height.
pub fn World.resize(edit self, aspect: F32) { @aspect = aspect }

pub fn World.view(self) -> Camera2d { @camera.view(@aspect) }

pub fn World.tick(edit self) { @time += tick_seconds }
