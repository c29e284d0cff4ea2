// What the page tests do to a tab.
import test_tabs { BrowserTab, becomes_true, css, open_tab, wait }
import ../../rules/grid { Cell }
import ./cuts { Dot, race_4_near_miss, race_8_wide_miss }
import ./reading {
  board, counts, cut_length, held, middle_of, place, rows, sheet_cells, status, way_home,
}

// Every frame has to be drawn, so a low rate keeps the tests quick.
pub fn open_game(address: Str, browser: Str = "tab") -> BrowserTab {
  tab = open_tab(address, browser: browser)
  tab.set_frame_rate(4)
  tab
}

pub fn choose_race(tab: BrowserTab, number: Int) {
  tab.click("Races")
  tab.click(css(".race[aria-label='Race {number}'], .race[aria-label='Race {number}, won']"))
}

// How many edges are cut and how many cells are shaded, when a race is opened in a new tab.
pub fn work_kept(race: Int) -> (Int, Int) {
  tab = open_game("/?race={race}")
  expect tab.count(board()) == 1
  work = (cut_length(tab), counts(tab).0)
  tab.close()
  work
}

// The races that the list marks as having work kept.
pub fn races_marked(tab: BrowserTab) -> List<Text> {
  tab.click("Races")
  wait(2s)
  names = tab.texts(css(".race[title='Work kept']:has(.begun)"))
  expect tab.count(css(".begun")) == names.size
  tab.click("Close")
  names
}

// Clicks or taps whatever is at this place in the window.
pub fn press_at(tab: BrowserTab, at: (F64, F64), is_finger: Bool) {
  front = css(if tab.count(css("dialog")) > 0 { "dialog" } else { ".page" })
  box = tab.bounding_box(front)
  (x, y) = (at.0 - box.x, at.1 - box.y)
  if is_finger {
    tab.finger_down(front, x, y)
    tab.finger_up()
  } else {
    tab.point_at(front, x, y)
    tab.pointer_down()
    tab.pointer_up()
  }
}

pub fn double_press(tab: BrowserTab, target: Str, is_finger: Bool) {
  tab.hover(target)
  at = middle_of(tab, target)
  press_at(tab, at, is_finger)
  wait(150ms)
  press_at(tab, at, is_finger)
}

pub fn hold(tab: BrowserTab, key: Str, repeats: Int) {
  tab.key_down(key)
  for _ in 0..repeats { tab.key_repeat(key) }
  tab.key_up(key)
}

pub fn tab_to_undo(tab: BrowserTab) {
  for _ in 0..12 {
    if not tab.is_focused("Undo") { tab.press("tab") }
  }

  expect tab.is_focused("Undo")
}

pub fn point_to(tab: BrowserTab, dot: Dot) {
  (x, y) = place(F64(dot.0), F64(dot.1))
  tab.point_at(board(), x, y)
}

pub fn drag_and_hold(tab: BrowserTab, dots: [Dot]) {
  point_to(tab, dots[0])
  tab.pointer_down()
  for dot in dots[1..] { point_to(tab, dot) }
}

pub fn drag(tab: BrowserTab, dots: [Dot]) {
  drag_and_hold(tab, dots)
  tab.pointer_up()
}

pub fn cut_and_wait(tab: BrowserTab, dots: [Dot]) {
  drag(tab, dots)
  expect becomes_true(5s, () => tab.count(css("h3")) == 1)
}

pub fn fail_race_4(tab: BrowserTab) {
  cut_and_wait(tab, race_4_near_miss)
  expect status(tab)[0] == "The hare notices 2 cells."
}

pub fn fail_race_8(tab: BrowserTab) {
  drag(tab, race_8_wide_miss[0])
  cut_and_wait(tab, race_8_wide_miss[1])
  expect status(tab)[0] == "The hare notices 15 cells."
}

pub fn with_pencil() -> (BrowserTab, List<List<Cell>>) {
  tab = open_game("/")
  expect held(tab) == "Knife"
  tab.click("Pencil")
  (tab, rows(tab))
}

pub fn point_in(tab: BrowserTab, cell: Cell) {
  (x, y) = place(F64(cell.q) / 3.0, F64(cell.r) / 3.0)
  tab.point_at(board(), x, y)
}

// Presses in the first of these cells, which are in one row, and goes straight to the last.
pub fn sweep_and_hold(tab: BrowserTab, cells: [Cell]) {
  point_in(tab, cells[0])
  tab.pointer_down()
  point_in(tab, cells[cells.size - 1])
}

pub fn sweep(tab: BrowserTab, cells: [Cell]) {
  sweep_and_hold(tab, cells)
  tab.pointer_up()
}

pub fn shade(tab: BrowserTab, rows: [List<Cell>]) {
  tab.click("Pencil")
  for row in rows { sweep(tab, row) }
}

pub fn lay_sheet(tab: BrowserTab, is_flipped: Bool = false, turns: Int = 0) {
  for step in ["Paper", "Lay"] { tab.click(step) }
  if is_flipped { tab.click("Flip") }
  for _ in 0..turns { tab.click("Turn") }
}

pub fn cover_outline(tab: BrowserTab) {
  (q, r) = way_home(tab)
  drag(tab, [(-q / 2, 1 - r / 2), (q - q / 2, 1 + r - r / 2)])
  expect Set.of(sheet_cells(tab, 1)) == Set.of(rows(tab).flat_map(row => row))
}

// Shades the top half of the first outline, and lays the sheet so that it colors the bottom half.
pub fn sketch_mirror_halves(tab: BrowserTab) {
  shade(tab, rows(tab)[..3])
  lay_sheet(tab, is_flipped: true, turns: 3)
  cover_outline(tab)
}

pub fn cut_it_out(tab: BrowserTab) {
  tab.click("Cut it out")
  wait(5s)
  expect status(tab)[0] == "The hare is fooled!" and not tab.is_visible("Sketch it")
}
