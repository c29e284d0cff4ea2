// The pencil. The first outline has rows of 2, 6, 8, 8, 6 and 2 cells.
import test_tabs { BrowserTab, css }
import ../player {
  board, counts, cut_and_wait, cut_length, drag, held, marked, open_game, point_in, point_to, rows,
  sweep, sweep_and_hold,
}
import ../rules/grid { Cell }

with test_tabs

fn with_pencil() -> (BrowserTab, List<List<Cell>>) {
  tab = open_game("/")
  expect held(tab) == "Knife"
  tab.click("Pencil")
  (tab, rows(tab))
}

fn gold(tab: BrowserTab) -> Set<Cell> { marked(tab, ".shading.coat-0") }

test "a tap shades a cell or rubs it out, and does nothing outside the outline" {
  (tab, row) = with_pencil()
  sweep(tab, [Cell { q: -5, r: -2 }])
  expect counts(tab) == (0, 0, 32) and tab.is_disabled("Undo")
  sweep(tab, row[1][2..3])
  expect gold(tab) == Set.of(row[1][2..3]) and counts(tab) == (1, 0, 31)
  sweep(tab, row[1][2..3])
  expect gold(tab).is_empty() and cut_length(tab) == 0
}

test "a drag does to every cell that it crosses what it did to the first" {
  (tab, row) = with_pencil()
  sweep(tab, row[2][2..5])
  sweep(tab, row[2])
  expect tab.is_visible("8 shaded of 16, 0 clashes, 24 bare") and gold(tab) == Set.of(row[2])
  sweep(tab, row[2][3..4])

  // This begins outside the outline, and goes back over its own track.
  sweep_and_hold(tab, [Cell { q: -8, r: 1 }, row[2][5]])
  point_in(tab, row[2][1])
  tab.pointer_up()
  expect gold(tab) == Set.of(row[2][6..])
}

type Dropping = escape | undo | pointercancel | lostpointercapture | other_tool

test "a pencil's drag that's dropped leaves no mark, and no step" {
  (tab, row) = with_pencil()
  sweep(tab, row[0])
  sweep_and_hold(tab, row[2][..4])
  expect counts(tab) == (6, 0, 26)
  match each(Dropping.all) {
    :escape => tab.press("escape")
    :undo => tab.press("ctrl+z")
    :pointercancel => tab.fire_event(board(), "pointercancel")
    :lostpointercapture => tab.fire_event(board(), "lostpointercapture")
    :other_tool => tab.press_in("Knife", "enter")
  }

  point_to(tab, (2, 1))
  tab.pointer_up()
  expect gold(tab) == Set.of(row[0]) and cut_length(tab) == 0
  tab.click("Undo")
  expect gold(tab).is_empty() and tab.is_disabled("Undo")
}

test "Clear clears only the work of the tool that's held" {
  (tab, row) = with_pencil()
  sweep(tab, row[2])
  tab.click("Knife")
  expect tab.is_disabled("Clear")
  drag(tab, [(-2, 1), (0, 1)])
  tab.click("Clear")
  expect cut_length(tab) == 0 and gold(tab).size == 8
  tab.click("Undo")
  tab.click("Pencil")
  tab.click("Clear")
  expect cut_length(tab) == 2 and gold(tab).is_empty() and tab.is_disabled("Clear")
}

test "a failed verdict and Cut again leave the sketch, and the knife's win wipes it" {
  (tab, row) = with_pencil()
  sweep(tab, row[2])
  tab.click("Knife")
  cut_and_wait(tab, player.cut_below_second_row)
  tab.click("Cut again")
  expect counts(tab) == (8, 0, 24)
  cut_and_wait(tab, player.mirror_cut)
  tab.press("ctrl+z")
  expect counts(tab) == (8, 0, 24) and cut_length(tab) == 0
  cut_and_wait(tab, player.mirror_cut)
  tab.click("Cut again")
  expect counts(tab) == (0, 0, 32)
}

test "another race opens with the knife, and without the sketch" {
  (tab, row) = with_pencil()
  sweep(tab, row[2])
  player.choose_race(tab, 2)
  expect held(tab) == "Knife" and tab.is_visible("0 shaded of 18, 0 clashes, 36 bare")
}
