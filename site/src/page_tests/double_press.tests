// The rest of a double click or tap stays off the board. test/slow_double_click.mjs has a slow one.
import test_tabs { BrowserTab, css, wait }
import ./helpers/cuts { cut_below_second_row, mirror_cut }
import ./helpers/player { cut_and_wait, double_press, open_game, press_at, races_marked }
import ./helpers/reading { board, cut_length, middle_of }

with test_tabs

test "a double click or tap opens a race uncut" {
  (race, tally, is_finger) =
    each((9, "39 cells, so 13 each", false), (7, "cells, so", false), (5, "cells, so", true))
  tab = open_game("/?race=1")
  if is_finger { tab.resize(390, 844) }
  tab.click("Races")
  double_press(tab, "Race {race}", is_finger)
  expect tab.is_visible("Race {race} of 74") and tab.has_text(css(".tally"), tally)
  expect cut_length(tab) == 0 and tab.is_disabled("Undo") and races_marked(tab) == []
}

// All that the page says and keeps, and whether the keys would work the board.
fn outcome(tab: BrowserTab) -> (Text, List<Text?>, Bool) {
  kept = tab.stored_keys(:local).map(key => tab.stored(:local, key))
  (tab.screen(), kept, tab.count(css("#board:focus")) == 1)
}

// Presses a button in a new browser, after scrolling it as near as it goes to the window's middle.
fn after_pressing(label: Str, tool: Str, times: Int, is_finger: Bool) -> (Text, List<Text?>, Bool) {
  tab = open_game("/?race=1", browser: "{label} {tool} {times}")
  if is_finger { tab.resize(360, 550) }
  tab.set_reduced_motion(true)
  match label {
    "Next race" => cut_and_wait(tab, mirror_cut)
    "Cut again" | "Sketch it" => cut_and_wait(tab, cut_below_second_row)
    else => for step in [tool, "Races"] { tab.click(step) }
  }

  tab.hover(label)
  tab.scroll_by(label, 0.0, middle_of(tab, label).1 - 275.0)
  at = middle_of(tab, label)
  for _ in 0..times {
    press_at(tab, at, is_finger)
    wait(150ms)
  }

  seen = outcome(tab)
  tab.close()
  seen
}

// Choosing race 1 keeps the tool, since it's already open. On a phone, a verdict's buttons scroll
// the board to where they were.
test "a double or triple press of a button that gives way to the board does just what one does" {
  set_time_limit(120s)
  (label, tool) = each(
    ("Race 1", "Knife"),
    ("Race 1", "Pencil"),
    ("Race 1", "Paper"),
    ("Race 8", "Pencil"),
    ("Race 11", "Knife"),
    ("Race 15", "Knife"),
    ("Next race", ""),
    ("Cut again", ""),
    ("Sketch it", ""),
  )
  is_finger = each(false, true)
  once = after_pressing(label, tool, 1, is_finger)
  expect after_pressing(label, tool, 3, is_finger) == once
}

test "a tap in the same place works after a pause, and so do quick taps on the board" {
  is_finger = each(false, true)
  tab = open_game("/?race=1")
  tab.click("Races")
  at = middle_of(tab, "Race 9")
  double_press(tab, "Race 9", is_finger)
  wait(600ms)
  for edges in [1, 0, 1] {
    press_at(tab, at, is_finger)
    expect cut_length(tab) == edges
  }
}

test "a double press beside a dialog closes it, and spares the board beneath" {
  tab = open_game("/?race=1")
  tab.click("Paper")
  box = tab.bounding_box(board())
  tab.click(each("Races", "How to play"))
  for _ in 0..2 { press_at(tab, (box.x + 20.0, box.y + 200.0), false) }
  expect tab.count(css("dialog")) == 0 and tab.is_disabled("Undo")
}
