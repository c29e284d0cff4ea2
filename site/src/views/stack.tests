import test_tabs { BrowserTab, css, wait }
import ../player {
  cut_and_wait, cut_below_second_row, cut_length, drag, drawn, mirror_cut, open_game, status,
}

with test_tabs

// The centers of the triangles in a moving path, to the nearest 25 units of the drawing.
fn places(tab: BrowserTab, group: Str, path: Str) -> Set<(Int, Int)> {
  [a, b, c, d, e, f] = drawn(tab, group, attribute: "transform") else panic("not a matrix")
  Set.of(drawn(tab, "{group} {path}").chunks(6).list().map(it => {
    (x, y) = ((it[0] + it[2] + it[4]) / 3.0, (it[1] + it[3] + it[5]) / 3.0)
    (rounded(a * x + c * y + e), rounded(b * x + d * y + f))
  }))
}

fn rounded(length: F64) -> Int { (length / 25.0).round().to_int_clamped() }
fn layer(tab: BrowserTab, i: Int) -> Set<(Int, Int)> { places(tab, ".layer .coat-{i}", ".facets") }
fn reds(tab: BrowserTab, i: Int) -> Set<(Int, Int)> { places(tab, ".leftovers .coat-{i}", "path") }

test "a valid cut wins, once one piece has settled on the other" {
  tab = open_game("/")
  expect tab.texts(css(".tally li")) == ["32 cells, so 16 each"]
  drag(tab, mirror_cut)
  expect status(tab) == ["The hare tries every turn and flip…"]
  wait(3s)
  expect status(tab)
    == ["The hare is fooled!", "They match cell for cell, with the teal piece flipped over."]
  expect tab.texts(css(".tally li")) == ["16 gold", "16 teal"]
  expect layer(tab, 0).size == 16 and layer(tab, 1) == layer(tab, 0)
  expect tab.count(css(".spot")) == 0
}

test "a failed cut is shown in its best fit, and just the cells that stick out are red" {
  tab = open_game("/")
  cut_and_wait(tab, cut_below_second_row)
  expect status(tab)[0] == "The hare notices 16 cells."
  expect tab.texts(css(".tally li")) == ["8 gold", "24 teal"]
  expect layer(tab, 1).has_all(layer(tab, 0))
  expect reds(tab, 1) == layer(tab, 1).difference(layer(tab, 0))
  expect reds(tab, 0).is_empty() and tab.count(css(".spot")) == 16
}

test "the slider takes the pieces apart, and Replay puts them back" {
  tab = open_game("/")
  cut_and_wait(tab, mirror_cut)
  tab.click("Replay")
  wait(1s)
  expect tab.value("Lay the pieces over") != "0"
  tab.type("Lay the pieces over", "0")
  wait(1s)
  expect not layer(tab, 1).has_any(layer(tab, 0))
  tab.click("Replay")
  wait(3s)
  expect layer(tab, 1) == layer(tab, 0)
}

test "after a failure, Undo takes back the last stroke and Cut again takes back all" {
  tab = open_game("/")
  drag(tab, [(-2, 1), (0, 1)])
  cut_and_wait(tab, [(0, 1), (0, 3)])
  tab.click("Undo")
  expect cut_length(tab) == 2
  drag(tab, [(0, 1), (0, 3)])
  expect status(tab) == ["The hare tries every turn and flip…"]
  wait(3s)
  tab.click("Cut again")
  expect cut_length(tab) == 0 and tab.is_disabled("Undo")
}

test "triplets aren't judged until there are three pieces" {
  tab = open_game("/?race=8")
  drag(tab, player.first_triplet_cut)
  expect tab.texts(css(".tally li")) == ["14 gold", "28 teal"] and tab.count(css(".layer")) == 0
  cut_and_wait(tab, player.second_triplet_cut)
  expect status(tab)[1]
    == "They match cell for cell, with the teal piece slid across and the plum piece slid across."
  expect layer(tab, 0).size == 14
    and layer(tab, 1) == layer(tab, 0)
    and layer(tab, 2) == layer(tab, 0)
}

test "a triplet's cell is left over unless both of the others have it" {
  tab = open_game("/?race=8")
  drag(tab, player.first_triplet_cut)

  // Cutting one corner off the true line moves a cell from one hedgehog to another.
  cut_and_wait(tab, [(3, 1), (2, 2), (0, 4)])
  expect tab.texts(css(".tally li")) == ["14 gold", "15 teal", "13 plum"]
  expect status(tab)[0] == "The hare notices 3 cells." and tab.count(css(".spot")) == 3
  shared = layer(tab, 0).intersection(layer(tab, 1)).intersection(layer(tab, 2))
  for i in 0..3 { expect reds(tab, i) == layer(tab, i).difference(shared) }
}

test "each spot is on a leftover cell, and stays in view when a piece lands outside the outline" {
  tab = open_game("/")
  left_strip: List<player.Dot> = [(0, -1), (0, 0), (-2, 2), (-2, 3)]
  cut_and_wait(tab, each(cut_below_second_row, left_strip, [(-1, 0), (0, -1)]))
  [left, top, side, _] = drawn(tab, "#stack", attribute: "viewBox") else panic("no view box")
  var spots = Set<(Int, Int)>()
  for n in 1..=tab.count(css(".spot")) {
    [x, y] = ["cx", "cy"].map(name => drawn(tab, ".spot:nth-of-type({n})", attribute: name)[0])
      else panic("not two")
    expect left + 50.0 < x < left + side - 50.0 and top + 50.0 < y < top + side - 50.0
    spots.add((rounded(x), rounded(y)))
  }

  expect spots == reds(tab, 0).union(reds(tab, 1))
}

test "the words give the angle that the piece is drawn at" {
  tab = open_game("/?race=4")
  cut_and_wait(tab, [(0, 1), (2, -1), (3, -1), (3, -2)])
  expect status(tab)[1] == "They match cell for cell, with the teal piece turned by 60°."
  expect drawn(tab, ".layer .coat-1", attribute: "transform")[..4] == [0.5, -0.866, 0.866, 0.5]
  expect layer(tab, 1) == layer(tab, 0)
}
