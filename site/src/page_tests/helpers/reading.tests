// How the page tests read the page and its drawings. The sums here are kept apart from the page's
// own geometry, so that they can disagree with it.
import test_tabs { BrowserTab, css }
import ../../rules/grid { Cell }
import ../../rules/shapes { rows_of }
import ./cuts { Dot }

pub fn board() -> Text { css("#board") }
pub fn status(tab: BrowserTab) -> List<Text> { tab.texts(css(".status-text > *")) }
pub fn tally(tab: BrowserTab) -> List<Text> { tab.texts(css(".tally li")) }

// How many cells the page says are shaded, clash and are bare.
pub fn counts(tab: BrowserTab) -> (Int, Int, Int) {
  [shaded, _, clashes, bare] = numbers(tab.texts(css(".counts"))[0].replace(",", ""))
      .map(number => number.to_int_clamped())
    else panic("no counts")
  (shaded, clashes, bare)
}

pub fn held(tab: BrowserTab) -> Text { tab.name_of(css(".tool[aria-pressed=true]")) }

// This is in pixels, from the window's top left corner.
pub fn middle_of(tab: BrowserTab, target: Str) -> (F64, F64) {
  box = tab.bounding_box(target)
  (box.x + box.width / 2.0, box.y + box.height / 2.0)
}

pub fn numbers(text: Str) -> List<F64> {
  var spaced = Text(text)
  for mark in ["matrix(", ")", "M", "L", "Z"] { spaced = spaced.replace(mark, " ") }
  spaced.words().list().filter_map(word => word.to_float())
}

pub fn drawn(tab: BrowserTab, selector: Str, attribute: Str = "d") -> List<F64> {
  numbers(tab.attribute(css(selector), attribute) else "")
}

pub fn translation(tab: BrowserTab, selector: Str) -> List<F64> {
  numbers((tab.attribute(css(selector), "transform") else "").replace("translate(", ""))
}

// Where a place on the grid is in the board's drawing.
pub fn place(q: F64, r: F64) -> (F64, F64) { (100.0 * q + 50.0 * r, 86.6 * r) }

pub fn dot_at(x: F64, y: F64) -> Dot {
  r = (y / 86.6).round()
  q = (x / 100.0 - r / 2.0).round()
  expect place(q, r).0.is_near(x, 1.0) and place(q, r).1.is_near(y, 1.0)
  (q.to_int_clamped(), r.to_int_clamped())
}

// The cells that a path draws, once the matrix has moved them. Each has to lie on the grid.
pub fn cells_drawn(
  tab: BrowserTab,
  selector: Str,
  matrix: [F64] = [1.0, 0.0, 0.0, 1.0, 0.0, 0.0],
) -> List<Cell> {
  [a, b, c, d, e, f] = matrix else panic("not a matrix")
  drawn(tab, selector).chunks(6).list().map(triangle => {
    corners = triangle.chunks(2)
      .list()
      .map(it => { dot_at(a * it[0] + c * it[1] + e, b * it[0] + d * it[1] + f) })

    Cell { q: corners.sum(dot => dot.0), r: corners.sum(dot => dot.1) }
  })
}

// The cells that a path has a smaller triangle in.
pub fn marked(tab: BrowserTab, selector: Str) -> Set<Cell> {
  Set.of(drawn(tab, selector).chunks(6).list().map(it => {
    (q, r) = dot_at(it[0] + it[2] + it[4], it[1] + it[3] + it[5])
    Cell { q, r }
  }))
}

// The outline's cells, in rows from the top.
pub fn rows(tab: BrowserTab) -> List<List<Cell>> {
  pieces = List.filled_by(tab.count(css("#board .piece")), i => i)
  rows_of(pieces.flat_map(i => cells_drawn(tab, "#board .piece.coat-{i} .facets")))
}

pub fn cut_length(tab: BrowserTab) -> Int { drawn(tab, ".cut").size / 4 }

pub fn knife_at(tab: BrowserTab) -> Dot {
  [x, y] = translation(tab, ".keyboard-knife") else panic("no knife")
  dot_at(x, y)
}

pub fn gold_cells(tab: BrowserTab) -> Set<Cell> { marked(tab, ".shading.coat-0") }

// The cells of the teal sheet, whose coat is 1, or of the plum one.
pub fn sheet_cells(tab: BrowserTab, coat: Int) -> List<Cell> {
  cells_drawn(tab, ".paper.coat-{coat} .tissue")
}

// How far the teal sheet has to slide, to have its middle on the outline's.
pub fn way_home(tab: BrowserTab) -> Dot {
  (outline, sheet) = (rows(tab).flat_map(row => row), sheet_cells(tab, 1))
  q = outline.sum(cell => cell.q) - sheet.sum(cell => cell.q)
  r = outline.sum(cell => cell.r) - sheet.sum(cell => cell.r)
  (q / (3 * sheet.size), r / (3 * sheet.size))
}

// The cells of a moving path, where they are now.
fn moved_cells(tab: BrowserTab, group: Str, path: Str) -> Set<Cell> {
  Set.of(cells_drawn(tab, "{group} {path}", matrix: drawn(tab, group, attribute: "transform")))
}

// The cells that the piece with this coat has landed on.
pub fn landing(tab: BrowserTab, coat: Int) -> Set<Cell> {
  moved_cells(tab, ".layer .coat-{coat}", ".facets")
}

// Those of them that are marked as left over.
pub fn reds(tab: BrowserTab, coat: Int) -> Set<Cell> {
  moved_cells(tab, ".leftovers .coat-{coat}", "path")
}

// Checks that the layers are the outline's pieces, and that the red cells and the spots are just
// the cells that some layer lacks, with each spot ringed in its own layer's coat. It returns how
// many there are.
pub fn count_leftovers(tab: BrowserTab, outline: [Cell]) -> Int {
  indexes = List.filled_by(tab.count(css(".layer")), i => i)
  starts = indexes.flat_map(i => cells_drawn(tab, ".layer .coat-{i} .facets"))
  expect starts.size == outline.size and Set.of(starts) == Set.of(outline)

  layers = indexes.map(i => landing(tab, i))
  var spots = 0
  for i, cells in layers {
    leftovers = cells.filter(cell => not layers.all(other => other.has(cell)))
    expect reds(tab, i) == leftovers
    spotted = List.filled_by(leftovers.size, n => cell_under_spot(tab, spots + n + 1))
    expect Set.of(spotted) == leftovers
    rings = drawn(tab, ".spot-rings.coat-{i}").chunks(4).list()
    expect rings.size == leftovers.size
    for n, ring in rings {
      for axis, name in ["cx", "cy"] {
        spot = drawn(tab, ".spot:nth-of-type({spots + n + 1})", attribute: name)
        expect ring[axis].is_near(spot[0], 0.1)
      }
    }

    spots += leftovers.size
  }

  expect tab.count(css(".spot")) == spots
  spots
}

// The spot has to be near the cell's center, though triplets' spots are a little to one side.
pub fn cell_under_spot(tab: BrowserTab, n: Int) -> Cell {
  [x, y] = ["cx", "cy"].map(name => drawn(tab, ".spot:nth-of-type({n})", attribute: name)[0])
    else panic("not two")
  r = (3.0 * y / 86.6).round()
  q = (3.0 * x / 100.0 - r / 2.0).round()
  center = place(q / 3.0, r / 3.0)
  expect (center.0 - x).hypot(center.1 - y) < 12.5
  Cell { q: q.to_int_clamped(), r: r.to_int_clamped() }
}
