// A test's tab only has a US keyboard, so these tests pass the keys in themselves.

type Effect = nothing | flutters | runs(Action)

// What a key does while it's held. Any flutter has to end when it's let go.
fn effect_of(event: KeyEvent) -> Effect {
  var keys = Listener(), hand = Grip(), world = World(1)
  if action_for(edit keys, event) is some(chosen) { return :runs(chosen) }
  if not hand.key_down(event) { return :nothing }

  hand.steer(edit world)
  world.tick()
  tiredness = world.fan.tiredness
  hand.key_up(event)
  hand.steer(edit world)
  world.tick()
  expect tiredness > 0 and world.fan.tiredness < tiredness
  :flutters
}

test "F, S, W and N work on an Arabic or a Russian keyboard, unless Ctrl is held" {
  (key, code, effect) = each(
    ("ب", "KeyF", Effect.flutters),
    ("س", "KeyS", :runs(:scoop)),
    ("ص", "KeyW", :runs(:whole_row)),
    ("ى", "KeyN", :runs(:new_evening)),
    ("а", "KeyF", :flutters),
    ("ы", "KeyS", :runs(:scoop)),
    ("ц", "KeyW", :runs(:whole_row)),
    ("т", "KeyN", :runs(:new_evening)),
  )

  expect effect_of(KeyEvent { key, code }) == effect
  expect effect_of(KeyEvent { key, code, ctrl: true }) == :nothing
}

test "on a French keyboard, the key that types w shows the whole row" {
  expect effect_of(KeyEvent { key: "z", code: "KeyW" }) == :nothing
  expect effect_of(KeyEvent { key: "w", code: "KeyZ" }) == :runs(:whole_row)
}

// Arabic, Cyrillic, Greek, Hebrew, Armenian, Georgian, Korean, Thai and Devanagari. The last three
// are a Thai and a Hindi vowel that are written on a consonant, and two letters on one Arabic key.
const other_letters: List<Text> = [
  "ب",
  "ц",
  "Ц",
  "ς",
  "כ",
  "ֆ",
  "წ",
  "ㅈ",
  "ด",
  "ल",
  "\u{0e37}",
  "\u{093f}",
  "لا",
]

const latin_letters: List<Text> = ["f", "F", "s", "S", "w", "W", "n", "z", "é", "ü", "ş", "ƒ"]
const non_letters: List<Text> = ["'", ";", "1", "٣", "؟", "\u{0301}", "Dead", "Shift", ""]

table Position | code: Str   | us_key: Str {
  f            | "KeyF"      | "f"
  s            | "KeyS"      | "s"
  w            | "KeyW"      | "w"
  n            | "KeyN"      | "n"
  z            | "KeyZ"      | "z"
  semicolon    | "Semicolon" | ";"
  unknown      | ""          | ""
}

test "a Latin letter goes by itself, any other letter by its place, and nothing else counts" (
  shift: Bool,
  ctrl: Bool,
  alt: Bool,
  meta: Bool,
) {
  for position in Position.all {
    for key in other_letters + latin_letters + non_letters {
      letter = if other_letters.has(key) { Text(position.us_key) } else { key.lower_ascii() }
      wanted: Effect = match letter {
        _ if ctrl or alt or meta => :nothing
        "f" => :flutters
        "s" if not shift => :runs(:scoop)
        "w" if not shift => :runs(:whole_row)
        "n" if not shift => :runs(:new_evening)
        else => :nothing
      }

      event = KeyEvent { key, code: position.code, shift, ctrl, alt, meta }
      expect (key, position, effect_of(event)) == (key, position, wanted)
    }
  }
}
