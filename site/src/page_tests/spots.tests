// Which cells a failed verdict marks, and how.
import test_tabs { BrowserTab, css }
import ../rules/grid { Cell }
import ./helpers/cuts { Dot, cut_below_second_row, first_triplet_cut, second_triplet_near_miss }
import ./helpers/player { cut_and_wait, drag, fail_race_8, open_game }
import ./helpers/reading {
  cell_under_spot, cells_drawn, count_leftovers, drawn, landing, reds, status, tally,
}

with test_tabs

test "a failed cut is shown in its best fit, and just the cells that stick out are red" {
  tab = open_game("/")
  cut_and_wait(tab, cut_below_second_row)
  expect status(tab)[0] == "The hare notices 16 cells."
  expect tally(tab) == ["8 gold", "24 teal"]
  expect landing(tab, 1).has_all(landing(tab, 0))
  expect reds(tab, 1) == landing(tab, 1).difference(landing(tab, 0))
  expect reds(tab, 0).is_empty() and tab.count(css(".spot")) == 16
}

test "a triplet's cell is left over unless both of the others have it" {
  tab = open_game("/?race=8")
  drag(tab, first_triplet_cut)
  cut_and_wait(tab, second_triplet_near_miss)
  expect tally(tab) == ["14 gold", "15 teal", "13 plum"]
  expect status(tab)[0] == "The hare notices 3 cells." and tab.count(css(".spot")) == 3
  shared = landing(tab, 0).intersection(landing(tab, 1)).intersection(landing(tab, 2))
  for i in 0..3 { expect reds(tab, i) == landing(tab, i).difference(shared) }
}

test "each spot is on a leftover cell, and stays in view when a piece lands outside the outline" {
  tab = open_game("/")
  left_strip: List<Dot> = [(0, -1), (0, 0), (-2, 2), (-2, 3)]
  cut_and_wait(tab, each(cut_below_second_row, left_strip, [(-1, 0), (0, -1)]))
  [left, top, side, _] = drawn(tab, "#stack", attribute: "viewBox") else panic("no view box")
  var spots = Set<Cell>()
  for n in 1..=tab.count(css(".spot")) {
    [x, y] = ["cx", "cy"].map(name => drawn(tab, ".spot:nth-of-type({n})", attribute: name)[0])
      else panic("not two")
    expect left + 50.0 < x < left + side - 50.0 and top + 50.0 < y < top + side - 50.0
    spots.add(cell_under_spot(tab, n))
  }

  expect spots == reds(tab, 0).union(reds(tab, 1))
}

test "a loop round a dot leaves a piece with a hole, which is drawn and judged with its hole" {
  tab = open_game("/")
  outline = cells_drawn(tab, "#board .facets")
  rim = drawn(tab, "#board .rim").size / 4
  cut_and_wait(tab, [(1, 1), (0, 2), (-1, 2), (-1, 1), (0, 0), (1, 0), (1, 1)])
  expect tally(tab) == ["26 gold", "6 teal"]
  expect drawn(tab, ".layer .coat-0 .rim").size / 4 == rim + 6
  expect drawn(tab, ".layer .coat-1 .rim").size / 4 == 6

  // The hexagon can cover only five cells of the ring. If the hole were filled, it would cover six.
  expect count_leftovers(tab, outline) == 26 + 6 - 2 * 5
  expect status(tab)[0] == "The hare notices 22 cells."
  expect tab.texts(css(".working .count")) == List.filled(12, Text("22"))
}

fn red_triangles(tab: BrowserTab) -> Int {
  reds(tab, 0).union(reds(tab, 1)).union(reds(tab, 2)).size
}

test "failed triplets turn as few triangles red as their count allows" {
  tab = open_game("/?race=8")
  outline = cells_drawn(tab, "#board .facets")
  fail_race_8(tab)
  expect tally(tab) == ["9 gold", "17 teal", "16 plum"]
  expect count_leftovers(tab, outline) == 15 and red_triangles(tab) == 8

  tab.click("Cut again")
  drag(tab, [(1, -1), (1, 4)])
  cut_and_wait(tab, [(2, 0), (2, 4)])
  expect count_leftovers(tab, outline) == 18 and red_triangles(tab) == 12
}

test "each spot shows its coat, and two in one triangle are explained just when there are any" {
  tab = open_game("/?race=8")
  fail_race_8(tab)
  expect tab.count(css(".spot")) == 15
  expect [0, 1, 2].map(i => drawn(tab, ".spot-rings.coat-{i}").size / 4) == [0, 8, 7]
  expect status(tab)[1].ends_with(
    "Two spots in one triangle mean that two pieces have a cell there, and the third doesn’t."
  )

  tab.visit("/?race=1")
  cut_and_wait(tab, cut_below_second_row)
  expect status(tab)[1].ends_with("is ringed with its piece’s color.")
}
