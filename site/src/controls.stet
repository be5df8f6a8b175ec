// The pointer, the keys and the buttons. What they ask for is kept here until the next frame.
import icons { Drawing, Icon }
import widgets/shortcuts { Command, Listener }
import ./button { Button }
import ./grip { Grip }
import ./keyboard
import ./world { World }

// Each has a button and a key.
table Action  | label: Str    | letter: Str | icon: Drawing {
  scoop       | "Scoop"       | "s"         | icons.shovel
  whole_row   | "Whole row"   | "w"         | icons.camera
  new_evening | "New evening" | "n"         | icons.sunset
}

const commands: List<Command<Action>> =
  Action.all.map(id => Command { id, label: id.label, keys: id.letter })

var listener = Listener()
var scoops_wanted = 0
var shows_whole_row = false
var wants_new_evening = false
var grip = Grip()

fn action_for(edit keys: Listener, event: KeyEvent) -> Action? {
  keys.press(keyboard.in_latin(event), commands)
}

fn key_down(event: KeyEvent) {
  if action_for(edit @listener, event) is some(chosen) {
    if not event.repeat { run(chosen) }
    return
  }

  if @grip.key_down(event) { event.prevent_default() }
}

task watch_window {
  loop {
    await Window.wait_for(["blur"])
    @grip.leave_window()
  }
}

fn run(chosen: Action) {
  match chosen {
    :scoop => @scoops_wanted += 1
    :whole_row => @shows_whole_row = not @shows_whole_row
    :new_evening => (@wants_new_evening, @shows_whole_row) = (true, false)
  }
}

// Tells the world what the player is doing. Call it before each tick.
pub fn steer(edit evening: World) {
  @grip.steer(edit evening)
  for _ in 0..replace(edit @scoops_wanted, 0) { evening.scoop() }
  evening.show_whole_row(@shows_whole_row)
  if replace(edit @wants_new_evening, false) { evening.close() }
}

// This has to be the page's outermost element, which hears the keys even when nothing has the
// focus.
pub view Main(children: view(), ...main) {
  <main on.keydown={key_down(event)} on.keyup={@grip.key_up(event)} ...>children()</main>
}

// The picture, over which a pointer or a finger takes the fan.
pub view Canvas(...canvas) {
  <canvas
    on.pointermove={@grip.point(event)}
    on.pointerdown={@grip.press(event)}
    on.pointerup={@grip.release(event)}
    on.pointercancel={@grip.release(event)}
    on.contextmenu={@grip.open_menu()}
    on.touchend={button.ignore_tap(event)}
    ...
  ></canvas>
}

pub view Buttons() {
  for id in Action.all {
    <Button
      aria-pressed={if id == :whole_row { some(@shows_whole_row) } else { none }}
      aria-keyshortcuts={id.letter}
      on.press={run(id)}
    >
      <Icon name={id.icon}/><span>{id.label}</span>
    </Button>
  }
}
