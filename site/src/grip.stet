// What the player is doing to the fan, with the pointer and the keys.
import shading { Vec2, vec2 }
import ./fan { Hand }
import ./keyboard
import ./world { World }

data Press { id: Int, is_mouse: Bool }

// `held_keys` has each key's name under its code, since the name can change while the key is down.
// `pointed_at` is where a pointer has moved to since the last tick. `leader` is the pointer that
// the fan is under, and `has_new_leader` says that it has only just come there.
pub type Grip {
  presses: List<Press> = [],
  held_keys: Map<Text, Text> = Map(),
  pointed_at: Vec2? = none,
  leader: Int? = none,
  has_new_leader: Bool = false,
  was_holding: Bool = false,
}

pub fn Grip.new() -> Grip { Grip {} }

// The pointer that was pressed first keeps the fan, so that a stray finger doesn't snatch it.
pub fn Grip.point(edit self, event: PointerEvent) {
  if @presses.first() is some(first) and first.id != event.id { return }
  if replace(edit @leader, event.id) != event.id { @has_new_leader = true }
  @pointed_at = vec2(F32(event.x / max(event.width, 1.0)), F32(event.y / max(event.height, 1.0)))
}

fn is_mouse(event: PointerEvent) -> Bool { not event.touch and not event.pen }

// Only the main button flutters the fan.
pub fn Grip.press(edit self, event: PointerEvent) {
  @presses.retain(press => press.id != event.id)
  if event.button == 0 {
    @presses.push(Press { id: event.id, is_mouse: is_mouse(event) })
  }

  @point(event)
}

pub fn Grip.release(edit self, event: PointerEvent) {
  @point(event)
  @presses.retain(press => press.id != event.id)

  // A finger that's lifted may come down anywhere, and with the same id.
  if @leader == event.id and not is_mouse(event) { @leader = none }
}

// Returns whether it's one of the fan's keys.
pub fn Grip.key_down(edit self, event: KeyEvent) -> Bool {
  key = keyboard.in_latin(event).key.lower_ascii()
  if event.ctrl or event.meta or event.alt { return false }
  if key is not ("f" | "arrowleft" | "arrowright" | "arrowup" | "arrowdown") { return false }
  @held_keys[event.code] = key
  true
}

pub fn Grip.key_up(edit self, event: KeyEvent) { _ = @held_keys.swap_remove(event.code) }

// What's let go in another window is never reported.
pub fn Grip.leave_window(edit self) { (@presses, @held_keys) = ([], Map()) }

// A menu may swallow the release of the mouse's button. A phone asks for one at each long press,
// but still says when the finger is lifted.
pub fn Grip.open_menu(edit self) { @presses.retain(press => not press.is_mouse) }

fn Grip.holds(self, key: Str) -> Bool { @held_keys.any((_, name) => name == key) }

fn Grip.push_of(self, key: Str) -> F32 {
  if @holds(key) { 1 } else { 0 }
}

// Moves the player's hand in the world. Call it before each tick.
pub fn Grip.steer(edit self, edit evening: World) {
  is_fluttering = @presses.size > 0 or @holds("f")
  if @pointed_at.take() is some(at) {
    evening.move_hand(Hand { at, is_fluttering }, is_new: replace(edit @has_new_leader, false))
  }

  // Letting go has to be passed on too, so that the fan stops fluttering.
  is_holding = @presses.size > 0 or @held_keys.size > 0
  if replace(edit @was_holding, is_holding) or is_holding {
    heading = vec2(
      @push_of("arrowright") - @push_of("arrowleft"),
      @push_of("arrowdown") - @push_of("arrowup"),
    )

    evening.nudge_hand(heading, is_fluttering)
    if heading != Vec2.zero() { @leader = none }
  }
}
