// The small picture of each turn and flip, after a verdict on twins.
import test_tabs { css }
import ../rules/grid { Cell }
import ../rules/shapes { picture }
import ./helpers/cuts { cut_below_second_row, mirror_cut, unlike_halves_cut }
import ./helpers/player { cut_and_wait, fail_race_4, open_game }
import ./helpers/reading { cells_drawn, status, tally }

with test_tabs

test "mirror images only match by one flip, which is singled out" {
  tab = open_game("/")
  cut_and_wait(tab, mirror_cut)
  counts = tab.texts(css(".working .count"))
  expect counts.size == 12 and counts.find("0") == 6 and counts.find_last("0") == 6
  expect tab.texts(css(".working .best .count")) == ["0"]
}

test "pieces of the same size can fail, and the verdict is the least of the twelve counts" {
  tab = open_game("/")
  cut_and_wait(tab, unlike_halves_cut)
  expect tally(tab) == ["16 gold", "16 teal"]
  least = tab.texts(css(".working .count")).filter_map(count => count.to_int()).min() else 0
  expect least > 0 and status(tab)[0] == "The hare notices {least} cells."
  expect tab.texts(css(".working .best .count")) == ["{least}"]
}

test "each count is the number of cells that stick out in its picture" {
  tab = open_game("/")
  cut_and_wait(tab, mirror_cut)
  for i, count in tab.texts(css(".working .count")) {
    gold = Set.of(cells_drawn(tab, ".working li:nth-child({i + 1}) .coat-0"))
    teal = Set.of(cells_drawn(tab, ".working li:nth-child({i + 1}) .coat-1"))
    expect count == "{gold.difference(teal).size + teal.difference(gold).size}"
  }
}

test "each picture keeps the gold piece where it was cut, and moves the teal one" {
  tab = open_game("/")
  cut_and_wait(tab, cut_below_second_row)
  gold = Set.of(cells_drawn(tab, ".layer .coat-0 .facets"))
  for n in 1..=12 {
    expect Set.of(cells_drawn(tab, ".working li:nth-child({n}) .coat-0")) == gold
    expect Set.of(cells_drawn(tab, ".working li:nth-child({n}) .coat-1")).size == 24
  }
}

// A shape's cells, wherever it lies, once it's been flipped left to right or not, and turned.
fn form(cells: [Cell], is_flipped: Bool = false, clockwise: Int = 0) -> Text {
  picture(cells.map(cell => {
    var (q, r) = if is_flipped { (-cell.q - cell.r, cell.r) } else { (cell.q, cell.r) }
    for _ in 0..clockwise / 60 { (q, r) = (-r, q + r) }
    Cell { q, r }
  }))
}

test "each picture has a label of its own, which says what was done to the teal piece" {
  tab = open_game("/?race=4")
  fail_race_4(tab)
  teal = cells_drawn(tab, ".layer .coat-1 .facets")
  labels = tab.texts(css(".working .pose"))
  expect Set.of(labels).size == 12
  angles = [("↻60°", 60), ("↻120°", 120), ("180°", 180), ("↺120°", 240), ("↺60°", 300)]
  for i, label in labels {
    clockwise = angles.first_where(angle => label.ends_with(angle.0))?.1 else 0
    expect form(cells_drawn(tab, ".working li:nth-child({i + 1}) .coat-1"))
      == form(teal, is_flipped: label.starts_with("flip"), clockwise: clockwise)
  }
}
