table Pointer | is_finger: Bool {
  mouse       | false
  thumb       | true
  forefinger  | true
}

fn Pointer.event(self, x: u8) -> PointerEvent {
  PointerEvent {
    id: Int(self),
    touch: @is_finger,
    x: F64(x),
    y: 100.0,
    width: 255.0,
    height: 255.0,
  }
}

// A key's name can change while it's down, as when Shift or a Mac's Option key is pressed.
table Key       | code: Str   | down_name: Str | up_name: Str {
  f             | "KeyF"      | "f"            | "f"
  f_then_shift  | "KeyF"      | "f"            | "F"
  f_then_option | "KeyF"      | "f"            | "ƒ"
  arabic_f      | "KeyF"      | "ب"            | "ب"
  left          | "ArrowLeft" | "ArrowLeft"    | "ArrowLeft"
}

type Step =
  | press(Pointer, x: u8)
  | move(Pointer, x: u8)
  | release(Pointer, x: u8)
  | key_down(Key)
  | key_up(Key)
  | open_menu
  | leave_window

type Steps = List<Step> where it.size <= 30

test "the fan flutters exactly while F, the button or a finger is held" (steps: Steps) {
  var grip = Grip(), world = World(1), down = Set<Pointer>(), is_f_down = false

  // The idle fan flutters by itself, so the player takes it first.
  grip.point(Pointer.mouse.event(0))
  for step in steps {
    match step {
      :press(pointer, x) => if down.add(pointer) { grip.press(pointer.event(x)) }
      :move(pointer, x) => grip.point(pointer.event(x))
      :release(pointer, x) => {
        _ = down.swap_remove(pointer)
        grip.release(pointer.event(x))
      }
      :key_down(key) => {
        if key != :left { is_f_down = true }
        expect grip.key_down(KeyEvent { code: key.code, key: key.down_name })
      }
      :key_up(key) => {
        if key != :left { is_f_down = false }
        grip.key_up(KeyEvent { code: key.code, key: key.up_name })
      }
      // A phone asks for a menu at each long press, and the finger stays down.
      :open_menu => {
        _ = down.swap_remove(:mouse)
        grip.open_menu()
      }
      :leave_window => {
        (down, is_f_down) = (Set(), false)
        grip.leave_window()
      }
    }

    tiredness = world.fan.tiredness
    grip.steer(edit world)
    world.tick()
    expect (world.fan.tiredness > tiredness) == (is_f_down or down.size > 0)
  }
}

test "a finger that's lifted and put down elsewhere hasn't swept the fan there" {
  var grip = Grip(), world = World(1)
  for x in [u8(200), 60] {
    grip.press(Pointer.thumb.event(x))
    grip.steer(edit world)
    world.tick()
    expect world.fan.velocity.length() < 0.01
    grip.release(Pointer.thumb.event(x))
  }
}

test "a pointer that slides sweeps the fan, pressed or not" {
  (pointer, is_pressed) = each((Pointer.mouse, false), (Pointer.mouse, true), (Pointer.thumb, true))
  var grip = Grip(), world = World(1)
  if is_pressed { grip.press(pointer.event(100)) }
  for x in [u8(100), 110] {
    grip.point(pointer.event(x))
    grip.steer(edit world)
    world.tick()
  }

  expect world.fan.velocity.x > 5
}

test "only a pointer's own motion or an arrow sweeps the fan" (steps: Steps) {
  var grip = Grip(), world = World(1), spots: [u8; 3] = [0, 100, 200], has_used_arrow = false
  grip.point(Pointer.mouse.event(0))
  for step in steps {
    // The mouse never moves, and a finger moves only while it's off the glass.
    match step {
      :press(pointer, x) => {
        if pointer.is_finger {
          grip.release(pointer.event(spots[Int(pointer)]))
          spots[Int(pointer)] = x
        }

        grip.press(pointer.event(spots[Int(pointer)]))
      }
      :move(pointer, _) => grip.point(pointer.event(spots[Int(pointer)]))
      :release(pointer, _) => grip.release(pointer.event(spots[Int(pointer)]))
      :key_down(key) => {
        if key == :left { has_used_arrow = true }
        _ = grip.key_down(KeyEvent { code: key.code, key: key.down_name })
      }
      :key_up(key) => grip.key_up(KeyEvent { code: key.code, key: key.up_name })
      :open_menu => grip.open_menu()
      :leave_window => grip.leave_window()
    }

    grip.steer(edit world)
    world.tick()

    // An arrow carries it at 3.5 meters a second.
    expect world.fan.velocity.length() < if has_used_arrow { 3.6 } else { 0.01 }
  }
}

test "the middle or the right mouse button puts the fan under the pointer, and doesn't flutter it" {
  var grip = Grip(), world = World(1)
  grip.press(PointerEvent { ..Pointer.mouse.event(200), button: each(1, 2) })
  for _ in 0..60 {
    grip.steer(edit world)
    world.tick()
    under_pointer = world.view().top_left + vec2(200, 100) / 255 * world.view().size
    expect (world.fan.at - under_pointer).length() < 0.001 and world.fan.flutter == 0
  }
}
