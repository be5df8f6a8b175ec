// What the window shows. Places are in meters: x runs along the quay, and y runs down from its top.
import shading { Camera2d, mix, sin, vec2 }
import ./clock { tick_seconds }
import ./fire { GrillId, grill_count }
import ./row { grill_xs }

// The window is never less than this many meters high.
pub const least_height: F32 = 6.4

// The top of the quay stays this far down the window.
const quay_share: F32 = 0.71

// A shot shows at least `span` meters of the quay, with `center` in the middle.
pub data Shot { center: F32, span: F32 }

pub fn shot_of(from: GrillId, to: GrillId) -> Shot {
  Shot {
    center: (grill_xs[from] + grill_xs[to]) / 2,
    span: (grill_xs[to] - grill_xs[from]).abs() + 3,
  }
}

pub fn whole_row() -> Shot {
  whole = shot_of(0, grill_count - 1)
  Shot { ..whole, span: whole.span + 2 }
}

// A camera that has settled on the whole row shows every grill, with a meter to each side of its
// middle, the air above it and the water below, however narrow or wide the window is.
pub proof fn whole_row_fits(aspect: F32) {
  require 0.0001 <= aspect <= 10_000

  spec view = Camera(whole_row()).view(aspect)

  claim every x in grill_xs {
    view.top_left.x <= x - 1 and x + 1 <= view.top_left.x + view.size.x
  }

  claim view.top_left.y <= -4 and view.top_left.y + view.size.y >= 1
}

// The whole row is tiny in a narrow window, so there this shot stays closer and drifts along it.
pub fn along_row(aspect: F32, time: F32) -> Shot {
  whole = shot_of(0, grill_count - 1)
  span = closer_span(aspect)
  Shot { center: whole.center + sin(time * 0.15) * max(whole.span - span, 0) / 2, span }
}

fn closer_span(aspect: F32) -> F32 { min(whole_row().span, 20 * aspect) }

pub fn is_too_narrow_for_row(aspect: F32) -> Bool {
  closer_span(aspect) < shot_of(0, grill_count - 1).span
}

pub fn at_stall(id: GrillId, aspect: F32) -> Shot {
  Shot { center: grill_xs[id], span: closer_span(aspect) }
}

fn Shot.toward(self, goal: Shot) -> Shot {
  share = 1.3 * tick_seconds
  Shot { center: mix(@center, goal.center, share), span: mix(@span, goal.span, share) }
}

// `shot` follows `lead`, which follows the goal, so that a move both starts and ends gently.
pub type Camera { shot: Shot, lead: Shot }

pub fn Camera.new(shot: Shot) -> Camera { Camera { shot, lead: shot } }

pub fn Camera.follow(edit self, goal: Shot) {
  @lead = @lead.toward(goal)
  @shot = @shot.toward(@lead)
}

pub fn Camera.stop(edit self) { @lead = @shot }

// `aspect` is the window's width over its height.
pub fn Camera.view(self, aspect: F32) -> Camera2d {
  height = max(least_height, @shot.span / aspect)
  size = vec2(height * aspect, height)
  Camera2d { top_left: vec2(@shot.center - size.x / 2, -height * quay_share), size }
}
