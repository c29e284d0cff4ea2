// A drag that's interrupted is dropped, or ends where it is.
import test_tabs { css, open_tab }
import ./helpers/cuts { mirror_cut }
import ./helpers/player { drag, drag_and_hold, point_to, sweep, sweep_and_hold, with_pencil }
import ./helpers/reading { board, counts, cut_length, drawn, gold_cells, sheet_cells }

with test_tabs

test "Escape drops a stroke, even one that has gone right across" {
  tab = open_tab("/")
  drag_and_hold(tab, mirror_cut)
  expect tab.count(css("#board .piece")) == 2
  tab.press("escape")
  point_to(tab, (0, 1))
  tab.pointer_up()
  expect cut_length(tab) == 0 and tab.count(css("#board .piece")) == 1
}

// A menu that opens during a press takes the release for itself. All that the page hears is that
// it has lost the pointer.
test "the knife doesn't go on cutting after a menu has taken the mouse" {
  tab = open_tab("/")
  drag_and_hold(tab, [(-2, 1), (-1, 1)])
  tab.fire_event(board(), "lostpointercapture")
  point_to(tab, (1, 1))
  expect cut_length(tab) == 0
}

// The browser has these two ways to say that no release is coming. The press may not have moved
// yet, or may have gone part or all of the way across.
test "a press that's taken away cuts nothing, and leaves the keys and the next drag working" {
  (loss, reached) = (each("pointercancel", "lostpointercapture"), each(-2, -1, 2))
  tab = open_tab("/")
  drag(tab, [(0, 0), (1, 0)])
  before = drawn(tab, ".cut")
  drag_and_hold(tab, [(-2, 1), (reached, 1)])
  tab.fire_event(board(), loss)
  point_to(tab, (1, 1))
  expect drawn(tab, ".cut") == before

  for key in ["down", "down", "d", "d"] { tab.press(key) }
  expect cut_length(tab) == 3
  tab.pointer_up()
  drag(tab, [(0, 2), (-1, 2)])
  expect cut_length(tab) == 4
}

type Dropping = escape | undo | pointercancel | lostpointercapture | other_tool

test "a drag of the pencil or the paper that's dropped leaves no mark, and no step" {
  set_time_limit(120s)
  (tool, while_held) = each(("Pencil", (6, 0, 26)), ("Paper", (2, 2, 30)))
  (tab, row) = with_pencil()
  sweep(tab, row[0])
  tab.click(tool)
  sweep_and_hold(tab, row[2][..if tool == "Pencil" { 4 } else { 5 }])
  expect counts(tab) == while_held
  match each(Dropping.all) {
    :escape => tab.press("escape")
    :undo => tab.press("ctrl+z")
    :pointercancel => tab.fire_event(board(), "pointercancel")
    :lostpointercapture => tab.fire_event(board(), "lostpointercapture")
    :other_tool => tab.press_in("Knife", "enter")
  }

  point_to(tab, (2, 1))
  tab.pointer_up()
  expect gold_cells(tab) == Set.of(row[0])
    and cut_length(tab) == 0
    and tab.count(css(".paper")) == 0
  tab.click("Undo")
  expect gold_cells(tab).is_empty() and tab.is_disabled("Undo")
}

test "Turn during a drag ends the drag where it is, as a step of its own" {
  (tab, row) = with_pencil()
  for step in ["Paper", "Lay"] { tab.click(step) }
  drag_and_hold(tab, [(0, 1), (1, 1)])
  slid = sheet_cells(tab, 1)
  tab.press_in("Turn", "enter")
  turned = sheet_cells(tab, 1)
  point_to(tab, (-1, 1))
  tab.pointer_up()
  expect sheet_cells(tab, 1) == turned and turned != slid
  tab.click("Undo")
  expect sheet_cells(tab, 1) == slid
}
