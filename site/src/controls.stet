// The pointer, the keys and the buttons. What they ask for is kept here until the next frame.
import icons { Icon }
import shading { vec2 }
import widgets/shortcuts { Command, Listener }
import ./fan { Hand }
import ./world { World }

type Action = whole_row | new_evening

const commands: List<Command<Action>> = [
  Command { id: :whole_row, label: "Whole row", keys: "w" },
  Command { id: :new_evening, label: "New evening", keys: "n" },
]

var listener = Listener()
var shows_whole_row = false
var wants_new_evening = false
var is_pressed = false
var pointer_move: Hand? = none
var held_keys = Set<Text>()

// A key that's let go has to be passed on too, so that the fan stops fluttering.
var were_keys_held = false

pub fn point(event: PointerEvent) {
  at = vec2(F32(event.x / max(event.width, 1.0)), F32(event.y / max(event.height, 1.0)))
  @pointer_move = Hand { at, is_fluttering: @is_pressed }
}

// Only the main button flutters the fan, since a menu may swallow the release of another.
pub fn press(event: PointerEvent, is_down: Bool) {
  @is_pressed = is_down and event.button == 0
  point(event)
}

pub fn key_down(event: KeyEvent) {
  if @listener.press(event, commands) is some(chosen) {
    if not event.repeat { run(chosen) }
    return
  }

  key = event.key.lower_ascii()
  if event.ctrl or event.meta or event.alt { return }
  if key is "f" | "arrowleft" | "arrowright" | "arrowup" | "arrowdown" {
    event.prevent_default()
    _ = @held_keys.add(key)
  }
}

pub fn key_up(event: KeyEvent) { _ = @held_keys.swap_remove(event.key.lower_ascii()) }

// A key that's let go in another window is never reported.
task release_keys {
  loop {
    await Window.wait_for(["blur"])
    @held_keys = Set()
  }
}

fn run(chosen: Action) {
  match chosen {
    :whole_row => @shows_whole_row = not @shows_whole_row
    :new_evening => (@wants_new_evening, @shows_whole_row) = (true, false)
  }
}

fn held(key: Str) -> F32 {
  if @held_keys.has(key) { 1 } else { 0 }
}

// Tells the world what the player is doing. Call it before each tick.
pub fn steer(edit evening: World) {
  if @pointer_move.take() is some(hand) { evening.move_hand(hand) }
  if replace(edit @were_keys_held, @held_keys.size > 0) or @were_keys_held {
    heading = vec2(held("arrowright") - held("arrowleft"), held("arrowdown") - held("arrowup"))
    evening.nudge_hand(heading, is_fluttering: @held_keys.has("f"))
  }

  evening.show_whole_row(@shows_whole_row)
  if replace(edit @wants_new_evening, false) { evening.close() }
}

pub view Buttons() {
  <button
    class="ghost small"
    aria-pressed={@shows_whole_row}
    aria-keyshortcuts="w"
    on.click={run(:whole_row)}
  >
    <Icon name={icons.camera}/><span>"Whole row"</span>
  </button>
  <button class="ghost small" aria-keyshortcuts="n" on.click={run(:new_evening)}>
    <Icon name={icons.sunset}/><span>"New evening"</span>
  </button>
}
