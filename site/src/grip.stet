// What the player is doing to the fan, with the pointer and the keys. It's kept until the next
// tick.
import shading { vec2 }
import ./fan { Hand }
import ./world { World }

// A key that's let go has to be passed on too, so that the fan stops fluttering.
pub type Grip {
  is_pressed: Bool = false,
  pointer_move: Hand? = none,
  held_keys: Set<Text> = Set(),
  were_keys_held: Bool = false,
}

pub fn Grip.new() -> Grip { Grip {} }

pub fn Grip.point(edit self, event: PointerEvent) {
  at = vec2(F32(event.x / max(event.width, 1.0)), F32(event.y / max(event.height, 1.0)))
  @pointer_move = Hand { at, is_fluttering: @is_pressed }
}

// Only the main button flutters the fan, since a menu may swallow the release of another.
pub fn Grip.press(edit self, event: PointerEvent) {
  @is_pressed = event.button == 0
  @point(event)
}

pub fn Grip.release(edit self, event: PointerEvent) {
  @is_pressed = false
  @point(event)
}

// Returns whether it's one of the fan's keys.
pub fn Grip.key_down(edit self, event: KeyEvent) -> Bool {
  key = event.key.lower_ascii()
  if event.ctrl or event.meta or event.alt { return false }
  if key is not ("f" | "arrowleft" | "arrowright" | "arrowup" | "arrowdown") { return false }
  _ = @held_keys.add(key)
  true
}

pub fn Grip.key_up(edit self, event: KeyEvent) {
  _ = @held_keys.swap_remove(event.key.lower_ascii())
}

// A key that's let go in another window is never reported.
pub fn Grip.leave_window(edit self) { @held_keys = Set() }

pub fn Grip.open_menu(edit self) {}

fn Grip.held(self, key: Str) -> F32 {
  if @held_keys.has(key) { 1 } else { 0 }
}

// Moves the player's hand in the world. Call it before each tick.
pub fn Grip.steer(edit self, edit evening: World) {
  if @pointer_move.take() is some(hand) { evening.move_hand(hand) }
  if replace(edit @were_keys_held, @held_keys.size > 0) or @were_keys_held {
    heading = vec2(@held("arrowright") - @held("arrowleft"), @held("arrowdown") - @held("arrowup"))
    evening.nudge_hand(heading, is_fluttering: @held_keys.has("f"))
  }
}
