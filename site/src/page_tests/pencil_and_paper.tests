// Shading, and moving a sheet. The first outline has rows of 2, 6, 8, 8, 6 and 2 cells.
import test_tabs { css }
import ../rules/grid { Cell }
import ./helpers/player { drag, open_game, point_in, sweep, sweep_and_hold, with_pencil }
import ./helpers/reading {
  board, counts, cut_length, drawn, gold_cells, marked, place, sheet_cells,
}

with test_tabs

test "a tap shades a cell or rubs it out, and does nothing outside the outline" {
  (tab, row) = with_pencil()
  sweep(tab, [Cell { q: -5, r: -2 }])
  expect counts(tab) == (0, 0, 32) and tab.is_disabled("Undo")
  sweep(tab, row[1][2..3])
  expect gold_cells(tab) == Set.of(row[1][2..3]) and counts(tab) == (1, 0, 31)
  sweep(tab, row[1][2..3])
  expect gold_cells(tab).is_empty() and cut_length(tab) == 0
}

test "a drag does to every cell that it crosses what it did to the first" {
  (tab, row) = with_pencil()
  sweep(tab, row[2][2..5])
  sweep(tab, row[2])
  expect tab.is_visible("8 shaded of 16, 0 clashes, 24 bare") and gold_cells(tab) == Set.of(row[2])
  sweep(tab, row[2][3..4])

  // This begins outside the outline, and goes back over its own track.
  sweep_and_hold(tab, [Cell { q: -8, r: 1 }, row[2][5]])
  point_in(tab, row[2][1])
  tab.pointer_up()
  expect gold_cells(tab) == Set.of(row[2][6..])
}

test "a sheet is laid squarely, snaps to the grid, copies later shading, and is lifted" {
  (tab, row) = with_pencil()
  tab.click("Paper")
  expect tab.is_disabled("Turn") and tab.is_disabled("Flip") and tab.is_disabled("Undo")
  tab.click("Lay")
  expect Set.of(sheet_cells(tab, 1)) == Set.of(row.flat_map(cells => cells))

  // This goes most of the way to the next dot down and to the right.
  tab.point_at(board(), 10.0, 20.0)
  tab.pointer_down()
  tab.point_at(board(), 45.0, 90.0)
  tab.pointer_up()
  tab.click("Pencil")
  expect tab.is_disabled("Turn") and tab.is_disabled("Lay")
  sweep(tab, row[0][..1])
  expect marked(tab, ".shading.coat-1") == Set.of([Cell { q: row[0][0].q, r: row[0][0].r + 3 }])
  for step in ["Paper", "Lift"] { tab.click(step) }
  expect counts(tab) == (1, 0, 31) and tab.count(css(".paper")) == 0
  tab.click("Lay")
  expect tab.is_visible("1 shaded of 16, 1 clash, 31 bare")
  expect marked(tab, ".clashes") == gold_cells(tab)
    and marked(tab, ".shading.coat-1") == gold_cells(tab)
}

test "a sheet can't be dragged off the outline, and clashes that are out of view count, with arrows" {
  (tab, row) = with_pencil()
  sweep(tab, row[2])
  tab.click("Paper")
  for _ in 0..3 { drag(tab, [(-2, 1), (2, 1)]) }
  outline = row.flat_map(cells => cells)
  expect sheet_cells(tab, 1).any(cell => outline.has(cell))
  clashes = marked(tab, ".clashes")
  expect clashes.size == counts(tab).1 and clashes.size >= 7
  [left, top, side, _] = drawn(tab, "#board", attribute: "viewBox") else panic("no view box")
  unseen = clashes.count(cell => place(F64(cell.q) / 3.0, F64(cell.r) / 3.0).0 > left + side)
  arrows = drawn(tab, ".unseen")
  expect unseen > 0 and arrows.size == 6 * unseen
  for it in arrows.chunks(2) {
    expect left < it[0] < left + side and top < it[1] < top + side
  }
}

test "the sketch is drawn over the pieces and under the cut and the hints, whichever tool is held" {
  tab = open_game("/")
  for key in ["p", "space", "t", "space", "h", "h", "h", each("k", "p", "t")] { tab.press(key) }
  for mark in [".paper", ".shading.coat-0", ".shading.coat-1", ".clashes"] {
    expect tab.is_visible(css(".piece ~ {mark}"))
    for over in [".cut", ".hinted", ".peeking + .peeking"] {
      expect tab.count(css("{mark} ~ {over}")) == 1
    }
  }
}
