// From a sketch to a cut.
import test_tabs { wait }
import ./helpers/player { cover_outline, cut_it_out, drag, open_game, sketch_mirror_halves, sweep }
import ./helpers/reading { cells_drawn, counts, cut_length, held, marked, rows, status }

with test_tabs

const in_pieces = "The shading isn’t in one piece."

test "a hedgehog is sketched, its twin grows, and only Cut it out cuts or wins" {
  tab = open_game("/?race=1")
  row = rows(tab)
  tab.click("Pencil")
  sweep(tab, row[2])
  expect tab.is_visible("8 shaded of 16, 0 clashes, 24 bare")
  for step in ["Paper", "Lay"] { tab.click(step) }
  expect counts(tab) == (8, 8, 24)
  drag(tab, [(-1, 1), (2, 1)])
  expect counts(tab) == (8, 8, 24)
  expect marked(tab, ".clashes").difference(Set.of(row[2])).size == 6
  for step in ["Flip", "Turn", "Turn", "Turn"] { tab.click(step) }
  cover_outline(tab)
  expect counts(tab) == (8, 0, 16) and marked(tab, ".shading.coat-1") == Set.of(row[3])
  expect tab.is_disabled("Cut it out")
  tab.click("Pencil")
  for cells in row[..2] { sweep(tab, cells) }
  wait(3s)
  expect counts(tab) == (16, 0, 0) and cut_length(tab) == 0 and tab.stored(:local, "wins") is none

  cut_it_out(tab)
  expect Set.of(cells_drawn(tab, ".layer .coat-0 .facets")) == Set.of(row[0] + row[1] + row[2])
  tab.reload()
  expect tab.is_visible("1 won") and cut_length(tab) == 0 and counts(tab) == (0, 0, 32)
}

test "shading that's in two pieces, or has no sheet, can't be cut out" {
  tab = open_game("/")
  row = rows(tab)
  sketch_mirror_halves(tab)
  expect tab.is_enabled("Cut it out") and not tab.is_visible(in_pieces)
  tab.click("Pencil")
  sweep(tab, row[0][..1])
  expect counts(tab) == (15, 0, 2) and tab.is_disabled("Cut it out")
  sweep(tab, row[5][..1])
  expect counts(tab) == (16, 0, 0) and tab.is_disabled("Cut it out") and tab.is_visible(in_pieces)
  for step in ["Paper", "Lift", "Pencil"] { tab.click(step) }
  expect not tab.is_visible(in_pieces)
  for cells in [row[0][..1], row[3], row[4], row[5][1..]] { sweep(tab, cells) }
  expect counts(tab) == (32, 0, 0) and tab.is_disabled("Cut it out")
}

test "a sketch that wasn't planned wins too" {
  tab = open_game("/?race=2")
  row = rows(tab)
  tab.click("Pencil")
  for cells in [row[0][..], row[1], row[2], row[3][4..]] { sweep(tab, cells) }
  for step in ["Paper", "Lay", "Turn", "Turn", "Turn"] { tab.click(step) }
  cover_outline(tab)
  expect counts(tab) == (18, 0, 0)
  cut_it_out(tab)
  expect status(tab)[2] == "Even the hedgehogs hadn’t thought of that cut."
  tab.click("Cut again")
  expect held(tab) == "Knife" and counts(tab) == (0, 0, 36)
}
