// The pencil and the paper. The first outline has rows of 2, 6, 8, 8, 6 and 2 cells.
import test_tabs { css }
import ../page_tests/helpers/cuts { cut_below_second_row, half_cut, mirror_cut }
import ../page_tests/helpers/player {
  choose_race, cut_and_wait, drag, point_in, sweep, sweep_and_hold, with_pencil,
}
import ../page_tests/helpers/reading {
  board, counts, cut_length, drawn, gold, held, marked, place, sheet_cells,
}
import ../rules/grid { Cell }

with test_tabs

test "a tap shades a cell or rubs it out, and does nothing outside the outline" {
  (tab, row) = with_pencil()
  sweep(tab, [Cell { q: -5, r: -2 }])
  expect counts(tab) == (0, 0, 32) and tab.is_disabled("Undo")
  sweep(tab, row[1][2..3])
  expect gold(tab) == Set.of(row[1][2..3]) and counts(tab) == (1, 0, 31)
  sweep(tab, row[1][2..3])
  expect gold(tab).is_empty() and cut_length(tab) == 0
}

test "a drag does to every cell that it crosses what it did to the first" {
  (tab, row) = with_pencil()
  sweep(tab, row[2][2..5])
  sweep(tab, row[2])
  expect tab.is_visible("8 shaded of 16, 0 clashes, 24 bare") and gold(tab) == Set.of(row[2])
  sweep(tab, row[2][3..4])

  // This begins outside the outline, and goes back over its own track.
  sweep_and_hold(tab, [Cell { q: -8, r: 1 }, row[2][5]])
  point_in(tab, row[2][1])
  tab.pointer_up()
  expect gold(tab) == Set.of(row[2][6..])
}

test "Clear clears only the work of the tool that's held" {
  (tab, row) = with_pencil()
  sweep(tab, row[2])
  tab.click("Knife")
  expect tab.is_disabled("Clear")
  drag(tab, half_cut)
  tab.click("Clear")
  expect cut_length(tab) == 0 and gold(tab).size == 8
  tab.click("Undo")
  tab.click("Pencil")
  tab.click("Clear")
  expect cut_length(tab) == 2 and gold(tab).is_empty() and tab.is_disabled("Clear")
}

test "a failed verdict and Cut again leave the sketch, and the knife's win wipes it" {
  (tab, row) = with_pencil()
  sweep(tab, row[2])
  tab.click("Knife")
  cut_and_wait(tab, cut_below_second_row)
  tab.click("Cut again")
  expect counts(tab) == (8, 0, 24)
  cut_and_wait(tab, mirror_cut)
  tab.press("ctrl+z")
  expect counts(tab) == (8, 0, 24) and cut_length(tab) == 0
  cut_and_wait(tab, mirror_cut)
  tab.click("Cut again")
  expect counts(tab) == (0, 0, 32)
}

test "another race opens with the knife, and without the sketch" {
  (tab, row) = with_pencil()
  sweep(tab, row[2])
  choose_race(tab, 2)
  expect held(tab) == "Knife" and tab.is_visible("0 shaded of 18, 0 clashes, 36 bare")
}

test "a sheet is laid squarely, snaps to the grid, copies later shading, and is lifted" {
  (tab, row) = with_pencil()
  tab.click("Paper")
  expect tab.is_disabled("Turn") and tab.is_disabled("Flip") and tab.is_disabled("Undo")
  tab.click("Lay")
  expect Set.of(sheet_cells(tab, 1)) == Set.of(row.flat_map(cells => cells))

  // This goes most of the way to the next dot down and to the right.
  tab.point_at(board(), 10.0, 20.0)
  tab.pointer_down()
  tab.point_at(board(), 45.0, 90.0)
  tab.pointer_up()
  tab.click("Pencil")
  expect tab.is_disabled("Turn") and tab.is_disabled("Lay")
  sweep(tab, row[0][..1])
  expect marked(tab, ".shading.coat-1") == Set.of([Cell { q: row[0][0].q, r: row[0][0].r + 3 }])
  for step in ["Paper", "Lift"] { tab.click(step) }
  expect counts(tab) == (1, 0, 31) and tab.count(css(".paper")) == 0
  tab.click("Lay")
  expect tab.is_visible("1 shaded of 16, 1 clash, 31 bare")
  expect marked(tab, ".clashes") == gold(tab) and marked(tab, ".shading.coat-1") == gold(tab)
}

test "a sheet can't be dragged off the outline, and clashes that are out of view count, with arrows" {
  (tab, row) = with_pencil()
  sweep(tab, row[2])
  tab.click("Paper")
  for _ in 0..3 { drag(tab, [(-2, 1), (2, 1)]) }
  outline = row.flat_map(cells => cells)
  expect sheet_cells(tab, 1).any(cell => outline.has(cell))
  clashes = marked(tab, ".clashes")
  expect clashes.size == counts(tab).1 and clashes.size >= 7
  [left, top, side, _] = drawn(tab, "#board", attribute: "viewBox") else panic("no view box")
  unseen = clashes.count(cell => place(F64(cell.q) / 3.0, F64(cell.r) / 3.0).0 > left + side)
  arrows = drawn(tab, ".unseen")
  expect unseen > 0 and arrows.size == 6 * unseen
  for it in arrows.chunks(2) {
    expect left < it[0] < left + side and top < it[1] < top + side
  }
}
