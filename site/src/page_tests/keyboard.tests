// Playing by the keys.
import test_tabs { css }
import ./helpers/player { open_game }
import ./helpers/reading { drawn, held }

with test_tabs

test "no shortcut works under a dialog, and Escape only closes it" {
  tab = open_game("/?race=1")
  for key in ["k", "down", "right", "x"] { tab.press(key) }
  tab.click("How to play")
  expect tab.count(css("dialog")) == 1
  for key in ["h", "p", "ctrl+z", "escape"] { tab.press(key) }
  expect tab.count(css("dialog")) == 0 and drawn(tab, ".cut") == [-100.0, 0.0, -50.0, 86.6]
  expect held(tab) == "Knife" and tab.is_visible("Hint")
}
