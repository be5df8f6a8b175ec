// What the window shows of the world, and where the camera goes.
part of world

pub fn World.view(self) -> Camera2d { @camera.view(@aspect) }

fn World.from_window(self, at: Vec2) -> Vec2 { @view().top_left + at * @view().size }

fn World.to_window(self, at: Vec2) -> Vec2 { (at - @view().top_left) / @view().size }

// Only a hand's own motion makes a gust. So when the picture moves, a fan that the player holds
// keeps its place in the window, without sweeping through the air.
fn World.reframe(edit self, moved: Camera, aspect: F32) {
  fan_in_window = @to_window(@fan.at)
  (@camera, @aspect) = (moved, aspect)
  if @player is not none { @fan.at = @from_window(fan_in_window) }
}

// `aspect` is the window's width over its height.
pub fn World.resize(edit self, aspect: F32) { @reframe(@camera, aspect) }

pub fn World.show_whole_row(edit self, is_shown: Bool) { @shows_whole_row = is_shown }

fn World.tick_camera(edit self) {
  var moved = copy @camera
  if @shot() is some(goal) { moved.follow(goal) } else { moved.stop() }
  @reframe(moved, @aspect)
}

// Where the camera should go, or none if it should keep still.
fn World.shot(self) -> Shot? {
  if @shows_whole_row {
    camera.whole_row()
  } else if @progress() is :passing(from, to) {
    camera.shot_of(from, to)
  } else if @supper?.has_ended() == false and camera.is_too_narrow_for_row(@aspect) {
    camera.at_stall(try @longest_wait(), @aspect)
  } else {
    camera.along_row(@aspect, @time())
  }
}
