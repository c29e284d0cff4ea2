// How a verdict follows the sketch that was on the board.
import test_tabs { BrowserTab, css, wait }
import ../rules/grid { Cell }
import ./helpers/cuts { cut_below_second_row, race_4_near_miss }
import ./helpers/player {
  cover_outline, cut_and_wait, cut_it_out, drag, drag_and_hold, lay_sheet, open_game, shade,
}
import ./helpers/reading {
  cells_drawn, counts, drawn, landing, marked, rows, sheet_cells, status, tally,
}

with test_tabs

// The cells of the piece with this coat, where they were cut.
fn piece(tab: BrowserTab, coat: Int) -> Set<Cell> {
  Set.of(cells_drawn(tab, ".layer .coat-{coat} .facets"))
}

fn cells_of(rows: [List<Cell>]) -> Set<Cell> { Set.of(rows.flat_map(row => row)) }

// The marked picture's label. That picture has to show just the fit that's on the board.
fn marked_picture(tab: BrowserTab) -> List<Text> {
  for coat in 0..2 {
    expect Set.of(cells_drawn(tab, ".working .best .coat-{coat}")) == landing(tab, coat)
  }

  tab.texts(css(".working .best .pose"))
}

// All that a verdict says, and where it puts the twins.
fn twins_verdict(tab: BrowserTab) -> (List<Text>, List<Set<Cell>>) {
  said = status(tab) + tally(tab) + marked_picture(tab) + tab.texts(css(".bubble"))
  (said, [piece(tab, 0), piece(tab, 1), landing(tab, 0), landing(tab, 1)])
}

test "the shaded hedgehog stays gold and stays put, though the win wipes the sketch" {
  set_time_limit(120s)
  tab = open_game("/?race=1")
  row = rows(tab)
  (top, bottom) = (cells_of(row[..3]), cells_of(row[3..]))
  shade(tab, row[3..])
  lay_sheet(tab, is_flipped: true, turns: 3)
  cover_outline(tab)
  expect counts(tab) == (16, 0, 0)
  cut_it_out(tab)
  seen = twins_verdict(tab)
  expect seen.1 == [bottom, top, bottom, bottom] and marked_picture(tab) == ["flip 180°"]
  tab.click("Replay")
  wait(3s)
  expect twins_verdict(tab) == seen
  tab.press("ctrl+z")
  expect counts(tab) == (16, 0, 0)
  expect marked(tab, ".shading.coat-0") == bottom and marked(tab, ".shading.coat-1") == top
}

test "triplets keep the colors of the shading and of both sheets" {
  set_time_limit(120s)
  tab = open_game("/?race=8")
  row = rows(tab).reversed()
  shading = List.filled_by(5, i => row[i][row[i].size - [2, 4, 3, 4, 1][i]..].list())
  shade(tab, shading)
  for (sheet, dot) in [("Teal paper", 0), ("Plum paper", 1)] {
    tab.click(sheet)
    drag(tab, [(2, 2), (dot, dot)])
  }

  expect counts(tab) == (14, 0, 0)
  cut_it_out(tab)
  gold = cells_of(shading)
  for coat, dots in [0, 2, 1] {
    expect piece(tab, coat) == Set.of(gold.keys().map(cell => slid(cell, -dots, -dots)))
    expect landing(tab, coat) == gold
  }
}

fn slid(cell: Cell, q: Int, r: Int) -> Cell { Cell { q: cell.q + 3 * q, r: cell.r + 3 * r } }

fn shade_and_just_miss(shaded_rows: [Int]) -> BrowserTab {
  tab = open_game("/?race=4")
  row = rows(tab)
  shade(tab, shaded_rows.map(at => row[at]))
  expect counts(tab).0 == shaded_rows.size
  tab.click("Knife")

  // The board doesn't follow the sketch, even when the last edge has been cut.
  drag_and_hold(tab, race_4_near_miss)
  expect tally(tab) == ["13 gold", "15 teal"]
  expect cells_drawn(tab, "#board .piece.coat-0 .facets").size == 13
  tab.pointer_up()
  in_flight = tally(tab)
  wait(3s)
  expect status(tab)[0] == "The hare notices 2 cells." and tally(tab) == in_flight
  tab
}

test "one shaded cell settles the coats of a failed cut, and Undo brings back the same verdict" {
  set_time_limit(120s)
  tab = shade_and_just_miss([5])
  expect tab.texts(css(".bubble")) == ["Ha! The gold one is fatter."]
  expect tally(tab) == ["15 gold", "13 teal"] and marked_picture(tab) == ["turn ↻60°"]
  expect [0, 1].map(coat => drawn(tab, ".spot-rings.coat-{coat}").size / 4) == [2, 0]
  expect [0, 1].map(coat => drawn(tab, ".post-{coat}.coat-{coat} .facets").size / 6) == [15, 13]
  for n in 1..=12 {
    expect Set.of(cells_drawn(tab, ".working li:nth-child({n}) .coat-0")) == piece(tab, 0)
  }

  seen = twins_verdict(tab)
  tab.click("Sketch it")
  expect tab.is_visible("15 shaded of 14, 2 clashes, 0 bare")
  tab.click("Undo")
  expect twins_verdict(tab) == seen

  // A verdict on another sketch comes between, and doesn't linger.
  for step in ["Sketch it", "Clear", "Knife"] { tab.click(step) }
  cut_and_wait(tab, race_4_near_miss)
  expect tally(tab) == ["13 gold", "15 teal"]
  for _ in 0..3 { tab.click("Undo") }
  expect twins_verdict(tab) == seen
}

test "pieces that tie get the coats that they would with no sketch" {
  set_time_limit(120s)
  tab = shade_and_just_miss(each<List<Int>>([0, 5], []))
  expect tally(tab) == ["13 gold", "15 teal"] and marked_picture(tab) == ["turn ↺60°"]
}

// Slides the sheet until the middle of its copy is on the middle of the cells that aren't gold.
fn slide_onto_unshaded(tab: BrowserTab) {
  wanted = cells_of(rows(tab)).difference(marked(tab, ".shading.coat-0")).keys()
  teal = marked(tab, ".shading.coat-1").keys()
  q = (wanted.sum(cell => cell.q) - teal.sum(cell => cell.q)) / (3 * teal.size)
  r = (wanted.sum(cell => cell.r) - teal.sum(cell => cell.r)) / (3 * teal.size)
  drag(tab, [(0, 1), (q, 1 + r)])
}

test "a hedgehog that fits its twin in two ways goes back the way that its sheet was laid" {
  (is_flipped, turns, words, label) =
    each((true, 5, "flipped over", "flip ↺60°"), (false, 3, "turned halfway round", "turn 180°"))
  set_time_limit(120s)
  tab = open_game("/?race=20")
  row = rows(tab)
  shading = [row[2][..3].list(), row[3][..5].list(), row[4][..6].list()] + row[row.size - 2..]
  shade(tab, shading)
  lay_sheet(tab, is_flipped: is_flipped, turns: turns)
  if is_flipped { slide_onto_unshaded(tab) } else { cover_outline(tab) }
  expect counts(tab) == (22, 0, 0)
  cut_it_out(tab)
  expect status(tab)[1] == "They match cell for cell, with the teal piece {words}."
  expect marked_picture(tab) == [label]
  expect piece(tab, 0) == cells_of(shading) and landing(tab, 1) == cells_of(shading)
}

fn shade_top_two_rows() -> BrowserTab {
  tab = open_game("/?race=1")
  shade(tab, rows(tab)[..2])
  tab
}

fn cut_them_off(tab: BrowserTab) {
  tab.click("Knife")
  cut_and_wait(tab, cut_below_second_row)
  expect status(tab)[0] == "The hare notices 16 cells."
}

test "a failed cut is shown in the player's own fit, and Sketch it leaves the sheet where it was" {
  set_time_limit(120s)
  tab = shade_top_two_rows()
  row = rows(tab)
  lay_sheet(tab, is_flipped: true, turns: 3)
  cover_outline(tab)
  expect counts(tab) == (8, 0, 16)
  sheet = sheet_cells(tab, 1)
  cut_them_off(tab)
  expect status(tab)[1].starts_with("The closest fit has the teal piece flipped over.")
  expect marked_picture(tab) == ["flip 180°"]
  expect Set.of(cells_drawn(tab, ".leftovers .coat-1 path")) == cells_of(row[2..4])
  seen = twins_verdict(tab)
  tab.click("Sketch it")
  expect counts(tab) == (8, 0, 16) and sheet_cells(tab, 1) == sheet
  tab.click("Undo")
  expect twins_verdict(tab) == seen
}

test "a sheet that's lifted, or isn't in a closest fit, leaves the choice to the hare" {
  set_time_limit(120s)
  plain = open_game("/?race=1")
  cut_them_off(plain)
  expect marked_picture(plain) == ["slide"]
  tab = shade_top_two_rows()
  lay_sheet(tab, is_flipped: true, turns: 3)
  cover_outline(tab)
  if each(false, true) { tab.click("Lift") } else { drag(tab, [(0, 0), (1, 0)]) }
  cut_them_off(tab)
  expect twins_verdict(tab) == twins_verdict(plain)
}

test "of the slides that tie, the board and the marked picture both show the player's" {
  (q, r) = each((0, 2), (-1, 2))
  set_time_limit(120s)
  tab = shade_top_two_rows()
  lay_sheet(tab)
  drag(tab, [(0, 0), (q, r)])
  cut_them_off(tab)
  expect landing(tab, 1) == Set.of(piece(tab, 1).keys().map(cell => slid(cell, -q, -r)))
  expect marked_picture(tab) == ["slide"]
}
