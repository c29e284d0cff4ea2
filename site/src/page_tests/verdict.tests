// Which cuts win, where the pieces land, and the words for how they got there.
import test_tabs { BrowserTab, css, wait }
import ./helpers/cuts {
  Dot, first_triplet_cut, mirror_cut, race_2_unplanned_cut, race_9_first_cut, race_9_second_miss,
  second_triplet_cut,
}
import ./helpers/player { cut_and_wait, drag, open_game }
import ./helpers/reading {
  cells_drawn, count_leftovers, cut_length, dot_at, drawn, landing, status, tally,
}

with test_tabs

test "a valid cut wins, once one piece has settled on the other" {
  tab = open_game("/")
  expect tally(tab) == ["32 cells, so 16 each"]
  drag(tab, mirror_cut)
  expect status(tab) == ["The hare tries every turn and flip…"]
  wait(3s)
  expect status(tab)
    == ["The hare is fooled!", "They match cell for cell, with the teal piece flipped over."]
  expect tally(tab) == ["16 gold", "16 teal"]
  expect landing(tab, 0).size == 16 and landing(tab, 1) == landing(tab, 0)
  expect tab.count(css(".spot")) == 0
}

test "a cut that wasn't planned wins too" {
  tab = open_game("/?race=2")
  cut_and_wait(tab, [(-1, 0), (-1, 1), (0, 1), (0, 2), (1, 2), (1, 3)])
  expect status(tab)[0] == "The hare is fooled!" and status(tab).size == 2
  tab.click("Cut again")
  cut_and_wait(tab, race_2_unplanned_cut)
  expect status(tab)[0] == "The hare is fooled!"
  expect status(tab)[2] == "Even the hedgehogs hadn’t thought of that cut."
}

test "a stray slit in a twin or a triplet doesn't spoil the win" {
  tab = open_game("/")
  drag(tab, [(0, 0), (0, -1)])
  expect cut_length(tab) == 1 and tab.count(css("#board .piece")) == 1
  cut_and_wait(tab, mirror_cut)
  expect status(tab)[0] == "The hare is fooled!" and status(tab).size == 2

  tab.visit("/?race=8")
  drag(tab, first_triplet_cut)
  drag(tab, [(2, 2), (2, 3)])
  expect cut_length(tab) == 5 and tab.count(css("#board .piece")) == 2
  cut_and_wait(tab, second_triplet_cut)
  expect status(tab)[0] == "The hare is fooled!" and status(tab).size == 2
  expect tab.is_visible("2 won")
}

test "triplets aren't judged until there are three pieces" {
  tab = open_game("/?race=8")
  drag(tab, first_triplet_cut)
  expect tally(tab) == ["14 gold", "28 teal"] and tab.count(css(".layer")) == 0
  cut_and_wait(tab, second_triplet_cut)
  expect status(tab)[1]
    == "They match cell for cell, with the teal piece slid across and the plum piece slid across."
  expect landing(tab, 0).size == 14
    and landing(tab, 1) == landing(tab, 0)
    and landing(tab, 2) == landing(tab, 0)
}

test "the words give the angle that the piece is drawn at" {
  tab = open_game("/?race=4")
  cut_and_wait(tab, [(0, 1), (2, -1), (3, -1), (3, -2)])
  expect status(tab)[1] == "They match cell for cell, with the teal piece turned by 60°."
  expect drawn(tab, ".layer .coat-1", attribute: "transform")[..4] == [0.5, -0.866, 0.866, 0.5]
  expect landing(tab, 1) == landing(tab, 0)
}

// What a layer's matrix does, in the page's words.
fn move_drawn(tab: BrowserTab, i: Int) -> Text {
  [a, b, c, d, _, _] =
    drawn(tab, ".layer .coat-{i}", attribute: "transform") else panic("no matrix")
  if a * d < b * c { return "flipped over" }
  match (2.0 * a).round().to_int_clamped() {
    2 => "slid across"
    1 => "turned by 60°"
    -1 => "turned by 120°"
    else => "turned halfway round"
  }
}

fn moves_drawn(tab: BrowserTab) -> Text {
  "the teal piece {move_drawn(tab, 1)} and the plum piece {move_drawn(tab, 2)}"
}

fn nose(tab: BrowserTab, i: Int) -> (Int, Int) {
  [a, b, c, d, e, f] =
    drawn(tab, ".layer .coat-{i}", attribute: "transform") else panic("no matrix")
  [x, y] = ["cx", "cy"].map(name => drawn(tab, ".layer .coat-{i} .nose", attribute: name)[0])
    else panic("not two")
  dot_at(a * x + c * y + e, b * x + d * y + f)
}

// `first` cuts one piece off, and `winning` or `failing` then parts the other two. `moves` is how
// the winners land.
data Triplets { race: Int, first: List<Dot>, winning: List<Dot>, failing: List<Dot>, moves: Text }

const turned_triplets: List<Triplets> = [
  Triplets {
    race: 9,
    first: race_9_first_cut,
    winning: [(-1, 0), (0, -1)],
    failing: race_9_second_miss,
    moves: "the teal piece turned halfway round and the plum piece turned by 120°",
  },
  Triplets {
    race: 10,
    first: [(-2, 0), (-1, 0), (-1, -1), (0, -1), (0, -2), (1, -2)],
    winning: [(-2, 3), (0, 1), (0, 0), (2, -2)],
    failing: [(-2, 3), (0, 1), (3, -2)],
    moves: "the teal piece flipped over and the plum piece flipped over",
  },
  Triplets {
    race: 12,
    first: [(-2, 1), (-1, 0), (0, 0), (1, -1), (2, -1), (2, -2)],
    winning: [(2, -1), (1, 0), (1, 1), (0, 2), (0, 3)],
    failing: [(0, 0), (0, 4)],
    moves: "the teal piece turned by 60° and the plum piece flipped over",
  },
]

test "triplets that are turned or flipped land on each other, nose on nose" {
  triplets = each(turned_triplets)
  tab = open_game("/?race={triplets.race}")
  outline = cells_drawn(tab, "#board .facets")
  drag(tab, triplets.first)
  cut_and_wait(tab, triplets.winning)
  expect count_leftovers(tab, outline) == 0
  expect nose(tab, 1) == nose(tab, 0) and nose(tab, 2) == nose(tab, 0)
  expect moves_drawn(tab) == triplets.moves
  expect status(tab)[1] == "They match cell for cell, with {triplets.moves}."
  for i in 1..=2 {
    expect drawn(tab, ".post-{i} .quills") == drawn(tab, ".post-0 .quills")
  }
}

test "failed triplets that are turned or flipped have just their leftovers marked" {
  triplets = each(turned_triplets)
  tab = open_game("/?race={triplets.race}")
  outline = cells_drawn(tab, "#board .facets")
  drag(tab, triplets.first)
  cut_and_wait(tab, triplets.failing)
  expect status(tab)[0] == "The hare notices {count_leftovers(tab, outline)} cells."
  expect status(tab)[1].starts_with("The closest fit has {moves_drawn(tab)}.")
  expect moves_drawn(tab).contains("turned") or moves_drawn(tab).contains("flipped")
}
