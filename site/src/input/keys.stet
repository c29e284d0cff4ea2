// Which key a press counts as, on any keyboard.

// Some layouts put these among the letters, where they still have to do their own jobs.
const reserved = ["ArrowLeft", "ArrowRight", "ArrowUp", "ArrowDown", "Escape", "Tab", "Enter"]

// A key that doesn't type a letter from A to Z counts as the letter in its position on a US
// keyboard.
pub fn counted(event: KeyEvent) -> Text {
  types_letter = event.key.size == 1 and event.key[0] is 'a'..='z' | 'A'..='Z'
  if types_letter or reserved.has(event.key) { return event.key }
  event.code.strip_prefix("Key")?.lower_ascii() else event.key
}

// A browser clicks a button again each time that a held Enter repeats, unless this is called.
pub fn ignore_held_enter(event: KeyEvent) {
  if event.key == "Enter" and event.repeat { event.prevent_default() }
}
