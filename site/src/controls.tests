// A test's tab only has a US keyboard, so these tests pass the keys in themselves.

type Effect = nothing | flutters | runs(Action)

// What a key does while it's held. Any flutter has to end when it's let go.
fn effect_of(event: KeyEvent) -> Effect {
  var keys = Listener(), hand = Grip(), world = World(1)
  if action_for(edit keys, event) is some(chosen) { return :runs(chosen) }
  if not hand.key_down(event) { return :nothing }

  hand.steer(edit world)
  world.tick()
  tiredness = world.fan.tiredness
  hand.key_up(event)
  hand.steer(edit world)
  world.tick()
  expect tiredness > 0 and world.fan.tiredness < tiredness
  :flutters
}

test "F, W and N work on an Arabic or a Russian keyboard, unless Ctrl is held" {
  (key, code, effect) = each(
    ("ب", "KeyF", Effect.flutters),
    ("ص", "KeyW", :runs(:whole_row)),
    ("ى", "KeyN", :runs(:new_evening)),
    ("а", "KeyF", :flutters),
    ("ц", "KeyW", :runs(:whole_row)),
    ("т", "KeyN", :runs(:new_evening)),
  )

  expect effect_of(KeyEvent { key, code }) == effect
  expect effect_of(KeyEvent { key, code, ctrl: true }) == :nothing
}

test "on a French keyboard, the key that types w shows the whole row" {
  expect effect_of(KeyEvent { key: "z", code: "KeyW" }) == :nothing
  expect effect_of(KeyEvent { key: "w", code: "KeyZ" }) == :runs(:whole_row)
}
