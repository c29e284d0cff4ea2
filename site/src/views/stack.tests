import test_tabs { BrowserTab, css, wait }
import ../page_tests/helpers/cuts {
  Dot, cut_below_second_row, first_triplet_cut, mirror_cut, race_9_first_cut, race_9_second_miss,
  second_triplet_cut, second_triplet_near_miss,
}
import ../page_tests/helpers/player { cut_and_wait, drag, fail_race_8, open_game }
import ../page_tests/helpers/reading {
  cells_drawn, dot_at, drawn, landing, place, reds, status, tally,
}
import ../rules/grid { Cell }

with test_tabs

test "a valid cut wins, once one piece has settled on the other" {
  tab = open_game("/")
  expect tally(tab) == ["32 cells, so 16 each"]
  drag(tab, mirror_cut)
  expect status(tab) == ["The hare tries every turn and flip…"]
  wait(3s)
  expect status(tab)
    == ["The hare is fooled!", "They match cell for cell, with the teal piece flipped over."]
  expect tally(tab) == ["16 gold", "16 teal"]
  expect landing(tab, 0).size == 16 and landing(tab, 1) == landing(tab, 0)
  expect tab.count(css(".spot")) == 0
}

test "a failed cut is shown in its best fit, and just the cells that stick out are red" {
  tab = open_game("/")
  cut_and_wait(tab, cut_below_second_row)
  expect status(tab)[0] == "The hare notices 16 cells."
  expect tally(tab) == ["8 gold", "24 teal"]
  expect landing(tab, 1).has_all(landing(tab, 0))
  expect reds(tab, 1) == landing(tab, 1).difference(landing(tab, 0))
  expect reds(tab, 0).is_empty() and tab.count(css(".spot")) == 16
}

test "the slider takes the pieces apart, and Replay puts them back" {
  tab = open_game("/")
  cut_and_wait(tab, mirror_cut)
  tab.click("Replay")
  wait(1s)
  expect tab.value("Lay the pieces over") != "0"
  tab.type("Lay the pieces over", "0")
  wait(1s)
  expect not landing(tab, 1).has_any(landing(tab, 0))
  tab.click("Replay")
  wait(3s)
  expect landing(tab, 1) == landing(tab, 0)
}

test "triplets aren't judged until there are three pieces" {
  tab = open_game("/?race=8")
  drag(tab, first_triplet_cut)
  expect tally(tab) == ["14 gold", "28 teal"] and tab.count(css(".layer")) == 0
  cut_and_wait(tab, second_triplet_cut)
  expect status(tab)[1]
    == "They match cell for cell, with the teal piece slid across and the plum piece slid across."
  expect landing(tab, 0).size == 14
    and landing(tab, 1) == landing(tab, 0)
    and landing(tab, 2) == landing(tab, 0)
}

test "a triplet's cell is left over unless both of the others have it" {
  tab = open_game("/?race=8")
  drag(tab, first_triplet_cut)
  cut_and_wait(tab, second_triplet_near_miss)
  expect tally(tab) == ["14 gold", "15 teal", "13 plum"]
  expect status(tab)[0] == "The hare notices 3 cells." and tab.count(css(".spot")) == 3
  shared = landing(tab, 0).intersection(landing(tab, 1)).intersection(landing(tab, 2))
  for i in 0..3 { expect reds(tab, i) == landing(tab, i).difference(shared) }
}

test "each spot is on a leftover cell, and stays in view when a piece lands outside the outline" {
  tab = open_game("/")
  left_strip: List<Dot> = [(0, -1), (0, 0), (-2, 2), (-2, 3)]
  cut_and_wait(tab, each(cut_below_second_row, left_strip, [(-1, 0), (0, -1)]))
  [left, top, side, _] = drawn(tab, "#stack", attribute: "viewBox") else panic("no view box")
  var spots = Set<Cell>()
  for n in 1..=tab.count(css(".spot")) {
    [x, y] = ["cx", "cy"].map(name => drawn(tab, ".spot:nth-of-type({n})", attribute: name)[0])
      else panic("not two")
    expect left + 50.0 < x < left + side - 50.0 and top + 50.0 < y < top + side - 50.0
    spots.add(cell_under_spot(tab, n))
  }

  expect spots == reds(tab, 0).union(reds(tab, 1))
}

test "the words give the angle that the piece is drawn at" {
  tab = open_game("/?race=4")
  cut_and_wait(tab, [(0, 1), (2, -1), (3, -1), (3, -2)])
  expect status(tab)[1] == "They match cell for cell, with the teal piece turned by 60°."
  expect drawn(tab, ".layer .coat-1", attribute: "transform")[..4] == [0.5, -0.866, 0.866, 0.5]
  expect landing(tab, 1) == landing(tab, 0)
}

// Checks that the layers are the outline's pieces, and that the red cells and the spots are just
// the cells that some layer lacks, with each spot ringed in its own layer's coat. It returns how
// many there are.
fn count_leftovers(tab: BrowserTab, outline: [Cell]) -> Int {
  indexes = List.filled_by(tab.count(css(".layer")), i => i)
  starts = indexes.flat_map(i => cells_drawn(tab, ".layer .coat-{i} .facets"))
  expect starts.size == outline.size and Set.of(starts) == Set.of(outline)

  layers = indexes.map(i => landing(tab, i))
  var spots = 0
  for i, cells in layers {
    leftovers = cells.filter(cell => not layers.all(other => other.has(cell)))
    expect reds(tab, i) == leftovers
    spotted = List.filled_by(leftovers.size, n => cell_under_spot(tab, spots + n + 1))
    expect Set.of(spotted) == leftovers
    rings = drawn(tab, ".spot-rings.coat-{i}").chunks(4).list()
    expect rings.size == leftovers.size
    for n, ring in rings {
      for axis, name in ["cx", "cy"] {
        spot = drawn(tab, ".spot:nth-of-type({spots + n + 1})", attribute: name)
        expect ring[axis].is_near(spot[0], 0.1)
      }
    }

    spots += leftovers.size
  }

  expect tab.count(css(".spot")) == spots
  spots
}

// The spot has to be near the cell's center, though triplets' spots are a little to one side.
fn cell_under_spot(tab: BrowserTab, n: Int) -> Cell {
  [x, y] = ["cx", "cy"].map(name => drawn(tab, ".spot:nth-of-type({n})", attribute: name)[0])
    else panic("not two")
  r = (3.0 * y / 86.6).round()
  q = (3.0 * x / 100.0 - r / 2.0).round()
  center = place(q / 3.0, r / 3.0)
  expect (center.0 - x).hypot(center.1 - y) < 12.5
  Cell { q: q.to_int_clamped(), r: r.to_int_clamped() }
}

// What a layer's matrix does, in the page's words.
fn move_drawn(tab: BrowserTab, i: Int) -> Text {
  [a, b, c, d, _, _] =
    drawn(tab, ".layer .coat-{i}", attribute: "transform") else panic("no matrix")
  if a * d < b * c { return "flipped over" }
  match (2.0 * a).round().to_int_clamped() {
    2 => "slid across"
    1 => "turned by 60°"
    -1 => "turned by 120°"
    else => "turned halfway round"
  }
}

fn moves_drawn(tab: BrowserTab) -> Text {
  "the teal piece {move_drawn(tab, 1)} and the plum piece {move_drawn(tab, 2)}"
}

fn nose(tab: BrowserTab, i: Int) -> (Int, Int) {
  [a, b, c, d, e, f] =
    drawn(tab, ".layer .coat-{i}", attribute: "transform") else panic("no matrix")
  [x, y] = ["cx", "cy"].map(name => drawn(tab, ".layer .coat-{i} .nose", attribute: name)[0])
    else panic("not two")
  dot_at(a * x + c * y + e, b * x + d * y + f)
}

// `first` cuts one piece off, and `winning` or `failing` then parts the other two. `moves` is how
// the winners land.
data Triplets { race: Int, first: List<Dot>, winning: List<Dot>, failing: List<Dot>, moves: Text }

const turned_triplets: List<Triplets> = [
  Triplets {
    race: 9,
    first: race_9_first_cut,
    winning: [(-1, 0), (0, -1)],
    failing: race_9_second_miss,
    moves: "the teal piece turned halfway round and the plum piece turned by 120°",
  },
  Triplets {
    race: 10,
    first: [(-2, 0), (-1, 0), (-1, -1), (0, -1), (0, -2), (1, -2)],
    winning: [(-2, 3), (0, 1), (0, 0), (2, -2)],
    failing: [(-2, 3), (0, 1), (3, -2)],
    moves: "the teal piece flipped over and the plum piece flipped over",
  },
  Triplets {
    race: 12,
    first: [(-2, 1), (-1, 0), (0, 0), (1, -1), (2, -1), (2, -2)],
    winning: [(2, -1), (1, 0), (1, 1), (0, 2), (0, 3)],
    failing: [(0, 0), (0, 4)],
    moves: "the teal piece turned by 60° and the plum piece flipped over",
  },
]

test "triplets that are turned or flipped land on each other, nose on nose" {
  triplets = each(turned_triplets)
  tab = open_game("/?race={triplets.race}")
  outline = cells_drawn(tab, "#board .facets")
  drag(tab, triplets.first)
  cut_and_wait(tab, triplets.winning)
  expect count_leftovers(tab, outline) == 0
  expect nose(tab, 1) == nose(tab, 0) and nose(tab, 2) == nose(tab, 0)
  expect moves_drawn(tab) == triplets.moves
  expect status(tab)[1] == "They match cell for cell, with {triplets.moves}."
  for i in 1..=2 {
    expect drawn(tab, ".post-{i} .quills") == drawn(tab, ".post-0 .quills")
  }
}

test "failed triplets that are turned or flipped have just their leftovers marked" {
  triplets = each(turned_triplets)
  tab = open_game("/?race={triplets.race}")
  outline = cells_drawn(tab, "#board .facets")
  drag(tab, triplets.first)
  cut_and_wait(tab, triplets.failing)
  expect status(tab)[0] == "The hare notices {count_leftovers(tab, outline)} cells."
  expect status(tab)[1].starts_with("The closest fit has {moves_drawn(tab)}.")
  expect moves_drawn(tab).contains("turned") or moves_drawn(tab).contains("flipped")
}

test "a loop round a dot leaves a piece with a hole, which is drawn and judged with its hole" {
  tab = open_game("/")
  outline = cells_drawn(tab, "#board .facets")
  rim = drawn(tab, "#board .rim").size / 4
  cut_and_wait(tab, [(1, 1), (0, 2), (-1, 2), (-1, 1), (0, 0), (1, 0), (1, 1)])
  expect tally(tab) == ["26 gold", "6 teal"]
  expect drawn(tab, ".layer .coat-0 .rim").size / 4 == rim + 6
  expect drawn(tab, ".layer .coat-1 .rim").size / 4 == 6

  // The hexagon can cover only five cells of the ring. If the hole were filled, it would cover six.
  expect count_leftovers(tab, outline) == 26 + 6 - 2 * 5
  expect status(tab)[0] == "The hare notices 22 cells."
  expect tab.texts(css(".working .count")) == List.filled(12, Text("22"))
}

fn red_triangles(tab: BrowserTab) -> Int {
  reds(tab, 0).union(reds(tab, 1)).union(reds(tab, 2)).size
}

test "failed triplets turn as few triangles red as their count allows" {
  tab = open_game("/?race=8")
  outline = cells_drawn(tab, "#board .facets")
  fail_race_8(tab)
  expect tally(tab) == ["9 gold", "17 teal", "16 plum"]
  expect count_leftovers(tab, outline) == 15 and red_triangles(tab) == 8

  tab.click("Cut again")
  drag(tab, [(1, -1), (1, 4)])
  cut_and_wait(tab, [(2, 0), (2, 4)])
  expect count_leftovers(tab, outline) == 18 and red_triangles(tab) == 12
}

test "each spot shows its coat, and two in one triangle are explained just when there are any" {
  tab = open_game("/?race=8")
  fail_race_8(tab)
  expect tab.count(css(".spot")) == 15
  expect [0, 1, 2].map(i => drawn(tab, ".spot-rings.coat-{i}").size / 4) == [0, 8, 7]
  expect status(tab)[1].ends_with(
    "Two spots in one triangle mean that two pieces have a cell there, and the third doesn’t."
  )

  tab.visit("/?race=1")
  cut_and_wait(tab, cut_below_second_row)
  expect status(tab)[1].ends_with("is ringed with its piece’s color.")
}
