// What the page tests do to a tab, and how they read its drawings. The sums here are kept apart
// from the page's own geometry, so that they can disagree with it.
import test_tabs { BrowserTab, becomes_true, css, open_tab, wait }
import ./rules/grid { Cell }
import ./rules/shapes { rows_of }

// A corner's q and r.
pub type Dot = (Int, Int)

// Every frame has to be drawn, so a low rate keeps the tests quick.
pub fn open_game(address: Str, browser: Str = "tab") -> BrowserTab {
  tab = open_tab(address, browser: browser)
  tab.set_frame_rate(4)
  tab
}

pub fn board() -> Text { css("#board") }

pub fn numbers(text: Str) -> List<F64> {
  var spaced = Text(text)
  for mark in ["matrix(", ")", "M", "L", "Z"] { spaced = spaced.replace(mark, " ") }
  spaced.words().list().filter_map(word => word.to_float())
}

pub fn drawn(tab: BrowserTab, selector: Str, attribute: Str = "d") -> List<F64> {
  numbers(tab.attribute(css(selector), attribute) else "")
}

pub fn cut_length(tab: BrowserTab) -> Int { drawn(tab, ".cut").size / 4 }

// Where a place on the grid is in the board's drawing.
pub fn place(q: F64, r: F64) -> (F64, F64) { (100.0 * q + 50.0 * r, 86.6 * r) }

// The cells that a path draws, once the matrix has moved them. Each has to lie on the grid.
pub fn cells_drawn(
  tab: BrowserTab,
  selector: Str,
  matrix: [F64] = [1.0, 0.0, 0.0, 1.0, 0.0, 0.0],
) -> List<Cell> {
  [a, b, c, d, e, f] = matrix else panic("not a matrix")
  drawn(tab, selector).chunks(6).list().map(triangle => {
    corners = triangle.chunks(2)
      .list()
      .map(it => { dot_at(a * it[0] + c * it[1] + e, b * it[0] + d * it[1] + f) })

    Cell { q: corners.sum(dot => dot.0), r: corners.sum(dot => dot.1) }
  })
}

// The cells of a moving path, where they are now.
pub fn landed(tab: BrowserTab, group: Str, path: Str) -> Set<Cell> {
  Set.of(cells_drawn(tab, "{group} {path}", matrix: drawn(tab, group, attribute: "transform")))
}

pub fn dot_at(x: F64, y: F64) -> Dot {
  r = (y / 86.6).round()
  q = (x / 100.0 - r / 2.0).round()
  expect place(q, r).0.is_near(x, 1.0) and place(q, r).1.is_near(y, 1.0)
  (q.to_int_clamped(), r.to_int_clamped())
}

pub fn point_to(tab: BrowserTab, dot: Dot) {
  (x, y) = place(F64(dot.0), F64(dot.1))
  tab.point_at(board(), x, y)
}

pub fn drag_and_hold(tab: BrowserTab, dots: [Dot]) {
  point_to(tab, dots[0])
  tab.pointer_down()
  for dot in dots[1..] { point_to(tab, dot) }
}

pub fn drag(tab: BrowserTab, dots: [Dot]) {
  drag_and_hold(tab, dots)
  tab.pointer_up()
}

// This is in pixels, from the window's top left corner.
pub fn middle_of(tab: BrowserTab, target: Str) -> (F64, F64) {
  box = tab.bounding_box(target)
  (box.x + box.width / 2.0, box.y + box.height / 2.0)
}

// Clicks or taps whatever is at this place in the window.
pub fn press_at(tab: BrowserTab, at: (F64, F64), is_finger: Bool) {
  front = css(if tab.count(css("dialog")) > 0 { "dialog" } else { ".page" })
  box = tab.bounding_box(front)
  (x, y) = (at.0 - box.x, at.1 - box.y)
  if is_finger {
    tab.finger_down(front, x, y)
    tab.finger_up()
  } else {
    tab.point_at(front, x, y)
    tab.pointer_down()
    tab.pointer_up()
  }
}

pub fn double_press(tab: BrowserTab, target: Str, is_finger: Bool) {
  tab.hover(target)
  at = middle_of(tab, target)
  press_at(tab, at, is_finger)
  wait(150ms)
  press_at(tab, at, is_finger)
}

// The first outline has rows of 2, 6, 8, 8, 6 and 2 cells, and its halves are mirror images.
pub const mirror_cut: List<Dot> = [(-2, 1), (2, 1)]
pub const cut_below_second_row: List<Dot> = [(-1, 0), (2, 0)]

// The eighth outline has three hedgehogs in a row, and these are the lines between them.
pub const first_triplet_cut: List<Dot> = [(2, 0), (1, 0), (1, 1), (-1, 3)]
pub const second_triplet_cut: List<Dot> = [(3, 1), (2, 1), (2, 2), (0, 4)]

pub fn cut_and_wait(tab: BrowserTab, dots: [Dot]) {
  drag(tab, dots)
  expect becomes_true(5s, () => tab.count(css("h3")) == 1)
}

pub fn status(tab: BrowserTab) -> List<Text> { tab.texts(css(".status-text > *")) }

pub fn choose_race(tab: BrowserTab, number: Int) {
  tab.click("Races")
  tab.click(css(".race[aria-label='Race {number}'], .race[aria-label='Race {number}, won']"))
}

// The outline's cells, in rows from the top.
pub fn rows(tab: BrowserTab) -> List<List<Cell>> {
  pieces = List.filled_by(tab.count(css("#board .piece")), i => i)
  rows_of(pieces.flat_map(i => cells_drawn(tab, "#board .piece.coat-{i} .facets")))
}

pub fn point_in(tab: BrowserTab, cell: Cell) {
  (x, y) = place(F64(cell.q) / 3.0, F64(cell.r) / 3.0)
  tab.point_at(board(), x, y)
}

// Presses in the first of these cells, which are in one row, and goes straight to the last.
pub fn sweep_and_hold(tab: BrowserTab, cells: [Cell]) {
  point_in(tab, cells[0])
  tab.pointer_down()
  point_in(tab, cells[cells.size - 1])
}

pub fn sweep(tab: BrowserTab, cells: [Cell]) {
  sweep_and_hold(tab, cells)
  tab.pointer_up()
}

// The cells that a path has a smaller triangle in.
pub fn marked(tab: BrowserTab, selector: Str) -> Set<Cell> {
  Set.of(drawn(tab, selector).chunks(6).list().map(it => {
    (q, r) = dot_at(it[0] + it[2] + it[4], it[1] + it[3] + it[5])
    Cell { q, r }
  }))
}

// How many cells the page says are shaded, clash and are bare.
pub fn counts(tab: BrowserTab) -> (Int, Int, Int) {
  [shaded, _, clashes, bare] = numbers(tab.texts(css(".counts"))[0].replace(",", ""))
      .map(number => number.to_int_clamped())
    else panic("no counts")
  (shaded, clashes, bare)
}

pub fn held(tab: BrowserTab) -> Text { tab.name_of(css(".tool[aria-pressed=true]")) }

// The cells of the teal sheet, whose coat is 1, or of the plum one.
pub fn paper(tab: BrowserTab, coat: Int) -> List<Cell> {
  cells_drawn(tab, ".paper.coat-{coat} .tissue")
}

// How far the teal sheet has to slide, to have its middle on the outline's.
pub fn way_home(tab: BrowserTab) -> Dot {
  (outline, sheet) = (rows(tab).flat_map(row => row), paper(tab, 1))
  q = outline.sum(cell => cell.q) - sheet.sum(cell => cell.q)
  r = outline.sum(cell => cell.r) - sheet.sum(cell => cell.r)
  (q / (3 * sheet.size), r / (3 * sheet.size))
}

pub fn cover_outline(tab: BrowserTab) {
  (q, r) = way_home(tab)
  drag(tab, [(-q / 2, 1 - r / 2), (q - q / 2, 1 + r - r / 2)])
  expect Set.of(paper(tab, 1)) == Set.of(rows(tab).flat_map(row => row))
}

// Shades the top half of the first outline, and lays the sheet so that it colors the bottom half.
pub fn sketch_mirror_halves(tab: BrowserTab) {
  tab.click("Pencil")
  for row in rows(tab)[..3] { sweep(tab, row) }
  for step in ["Paper", "Lay", "Flip", "Turn", "Turn", "Turn"] { tab.click(step) }
  cover_outline(tab)
}

pub fn tab_to_undo(tab: BrowserTab) {
  for _ in 0..12 {
    if not tab.is_focused("Undo") { tab.press("tab") }
  }

  expect tab.is_focused("Undo")
}
