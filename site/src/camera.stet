// What the window shows. Places are in meters: x runs along the quay, and y runs down from its top.
import shading { Camera2d, vec2 }

// The window is never less than this many meters high.
pub const least_height: F32 = 6.4

// The top of the quay stays this far down the window.
const quay_share: F32 = 0.71

// The window shows at least `span` meters of the quay, on both sides of `center` together.
pub data Camera { center: F32, span: F32 }

// `aspect` is the window's width over its height.
pub fn Camera.view(self, aspect: F32) -> Camera2d {
  height = max(least_height, @span / aspect)
  size = vec2(height * aspect, height)
  Camera2d { top_left: vec2(@center - size.x / 2, -height * quay_share), size }
}
