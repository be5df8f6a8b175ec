// Which letter a key stands for, whatever alphabet the keyboard is in.
import unicode

// A key that types a letter of another alphabet counts as the letter in its place on a US keyboard.
pub fn in_latin(event: KeyEvent) -> KeyEvent {
  us_letter = event.code.strip_prefix("Key") else return event
  if not event.key.chars.any(is_other_letter) { return event }
  KeyEvent { ..event, key: us_letter.lower_ascii() }
}

// Unicode calls many Thai and Indian vowels marks, but each has a key, as any letter does.
fn is_other_letter(typed: Char) -> Bool {
  (unicode.is_letter(typed) or unicode.mark_category(typed) is not none)
    and unicode.script(typed) is not (:latin | :common | :inherited)
}
