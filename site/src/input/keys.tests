fn pressing(key: Str, code: Str) -> Text { counted(KeyEvent { key, code }) }

test "a letter counts as itself, wherever it is" {
  expect pressing("z", "KeyY") == "z" and pressing("y", "KeyZ") == "y"
  expect pressing("A", "KeyQ") == "A" and pressing("z", "Slash") == "z"
}

test "a key that types anything else counts as the US letter in its position" {
  typed = each("в", "В", "é", "ς", "لا", ",", "[", "1", "Dead", "Unidentified", "")
  expect pressing(typed, "KeyD") == "d" and pressing(typed, "KeyH") == "h"
}

test "a key that's in no letter's position is left as it is" {
  expect pressing("х", "BracketLeft") == "х" and pressing("1", "Digit1") == "1"
  expect pressing("в", "") == "в"
}

test "the arrows, Escape, Tab and Enter never count as letters" {
  key = each("ArrowLeft", "ArrowRight", "ArrowUp", "ArrowDown", "Escape", "Tab", "Enter")
  expect pressing(key, "KeyD") == key
}
