// Pressing Undo again and again.
import test_tabs { BrowserTab, css, wait }
import ../player { counts, cut_and_wait, cut_length, drag, open_game, status }

with test_tabs

fn tab_to_undo(tab: BrowserTab) {
  for _ in 0..12 {
    if not tab.is_focused("Undo") { tab.press("tab") }
  }

  expect tab.is_focused("Undo")
}

test "the key that brings back a verdict steps back again" {
  key = each("enter", "space")
  tab = open_game("/?race=1")
  drag(tab, [(-1, 0), (1, 0)])
  cut_and_wait(tab, [(1, 0), (2, 0)])
  expect tab.is_focused("Cut again")
  tab.click("Sketch it")
  tab_to_undo(tab)
  tab.press(key)
  expect status(tab)[0] == "The hare notices 16 cells."
  tab.press(key)
  expect cut_length(tab) == 2 and counts(tab) == (0, 0, 32) and tab.is_enabled("Undo")
  tab.reload()
  expect cut_length(tab) == 2
}

test "a second click or tap where Undo was isn't Cut again" {
  (is_finger, pause) = (each(false, true), each(550ms, 3s))
  tab = open_game("/?race=8")
  if is_finger { tab.resize(390, 844) }
  drag(tab, [(-1, 2), (3, 2)])
  cut_and_wait(tab, [(2, -1), (-1, 2)])
  tab.click("Sketch it")
  tab.hover("Undo")
  place = player.middle_of(tab, "Undo")
  for _ in 0..2 {
    player.press_at(tab, place, is_finger)
    wait(pause)
  }

  if tab.count(css("h3")) == 1 {
    expect status(tab)[0] == "The hare notices 15 cells."
  } else {
    expect cut_length(tab) == 4 and tab.texts(css(".tally li")) == ["26 gold", "16 teal"]
  }

  expect tab.is_enabled("Undo")
}
