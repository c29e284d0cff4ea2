// The first outline's mirror line runs from (-2, 1) to (2, 1).
import test_tabs { BrowserTab, css, open_tab, wait }
import ../page_tests/helpers/cuts { Dot, half_cut }
import ../page_tests/helpers/player { choose_race, drag_and_hold, open_game, point_to }
import ../page_tests/helpers/reading {
  board, counts, cut_length, dot_at, drawn, held, knife_at, place, rows, status, translation,
  way_home,
}
import ../rules/grid { Cell, Direction }

with test_tabs

fn click_at(tab: BrowserTab, q: F64, r: F64) {
  (x, y) = place(q, r)
  tab.point_at(board(), x, y)
  tab.pointer_down()
  tab.pointer_up()
}

test "a drag cuts along the grid, and dragging back mends it" {
  tab = open_tab("/")
  drag_and_hold(tab, half_cut)
  expect drawn(tab, ".cut") == [-150.0, 86.6, -50.0, 86.6, -50.0, 86.6, 50.0, 86.6]
  point_to(tab, (-1, 1))
  tab.pointer_up()
  point_to(tab, (1, 1))
  expect drawn(tab, ".cut") == [-150.0, 86.6, -50.0, 86.6]
}

test "a tap on a line cuts or mends it, and a tap on a dot or outside does nothing" {
  tab = open_tab("/")
  click_at(tab, 0.0, 1.0)
  click_at(tab, -1.5, -1.0)
  expect cut_length(tab) == 0 and tab.is_disabled("Undo")
  click_at(tab, 0.0, 0.5)
  expect drawn(tab, ".cut") == [0.0, 0.0, 50.0, 86.6]
  click_at(tab, 0.0, 0.5)
  expect cut_length(tab) == 0
}

test "a race can be won, and the next begun, by the keys alone" {
  tab = open_tab("/")
  tab.focus(board())

  // The knife starts at (-1, -1). The wrong cuts are mended by going back, and by Undo.
  for key in ["down", "down", "d", "e", "z", "d", "x", "ctrl+z", "up", "left", "d"] {
    tab.press(key)
  }

  expect cut_length(tab) == 3
  tab.press("d")
  wait(3s)
  expect tab.is_focused("Next race")
  tab.press("enter")
  expect tab.is_visible("Race 2 of 74") and tab.is_focused(board())
  tab.press("h")
  expect tab.is_visible("One hedgehog is the other, turned halfway round.")
}

test "a flick right across the outline cuts all the way, though it ends between two dots" {
  tab = open_tab("/")
  point_to(tab, (-2, 1))
  tab.pointer_down()
  for q in [-0.5, 1.0, 2.5] {
    (x, y) = place(q, 1.0)
    tab.point_at(board(), x, y)
  }

  expect cut_length(tab) == 4
}

// Drags straight from a dot to any place, in so many moves, and returns the cut before dropping it.
fn cut_by_sweep(tab: BrowserTab, from: Dot, by: (F64, F64), moves: Int) -> List<F64> {
  drag_and_hold(tab, [from])
  for move in 1..=moves {
    share = F64(move) / F64(moves)
    (x, y) = place(F64(from.0) + by.0 * share, F64(from.1) + by.1 * share)
    tab.point_at(board(), x, y)
  }

  cut = drawn(tab, ".cut")
  tab.press("escape")
  tab.pointer_up()
  cut
}

// Each drag goes by the middle of the outline. It runs along a line, drifts off one or crosses
// them, and ends away from any dot.
test "a drag cuts the same edges however fast it goes, in every direction" {
  set_time_limit(120s)
  (along, aside) = each((2.5, 0.0), (3.3, 0.35), (1.7, 1.6), (2.4, -0.8))
  tab = open_tab("/")
  for i, ahead in Direction.all {
    right = Direction.all[(i + 1) % 6]
    from = (-ahead.q, 1 - ahead.r)
    by = (along * F64(ahead.q) + aside * F64(right.q), along * F64(ahead.r) + aside * F64(right.r))
    slow = cut_by_sweep(tab, from, by, 20)
    expect not slow.is_empty()
    for moves in 1..=3 { expect cut_by_sweep(tab, from, by, moves) == slow }
  }
}

// This goes down a row and cuts to the right. From the first corner, it ends at (2, 0).
fn cut_across_by_keys(tab: BrowserTab) {
  tab.focus(board())
  for key in ["down", "d", "d", "d", "d"] { tab.press(key) }
}

test "after Undo at a verdict, the knife is where the cut ended" {
  tab = open_game("/")
  cut_across_by_keys(tab)
  wait(3s)
  expect tab.is_visible("The hare notices 16 cells.")
  tab.click("Undo")
  expect cut_length(tab) == 2 and knife_at(tab) == (2, 0)
  tab.press("a")
  wait(3s)
  expect tab.is_visible("The hare notices 16 cells.")
}

type Leaving = undo | undo_in_flight | cut_again | same_race | other_race | reload

test "the knife stays where it was through any verdict, until the race changes or is reloaded" {
  (is_win, leaving) = (each(false, true), each(Leaving.all))
  tab = open_game("/?race=1")
  tab.focus(board())
  if is_win { tab.press("down") }
  cut_across_by_keys(tab)
  if leaving != :undo_in_flight { wait(3s) }
  expect tab.count(board()) == 0
  match leaving {
    :undo | :undo_in_flight => tab.press("ctrl+z")
    :cut_again => tab.press_in("Cut again", "enter")
    :same_race => {
      choose_race(tab, 1)
      tab.press("ctrl+z")
    }
    :other_race => for number in [8, 1] { choose_race(tab, number) }
    :reload => tab.reload()
  }

  if leaving is :other_race | :reload {
    expect knife_at(tab) == (-1, -1)
  } else {
    expect knife_at(tab) == if is_win { (2, 1) } else { (2, 0) }
    expect tab.is_focused(board()) and tab.is_visible(css(".keyboard-knife"))
  }
}

// Walks the keyboard's pencil to a cell with the arrows.
fn walk_pencil(tab: BrowserTab, to: Cell) {
  [x, y] = translation(tab, ".keyboard-pencil") else panic("no pencil")
  (q, r) = dot_at(3.0 * x, 3.0 * y)
  down = to.r.floor_div(3) - r.floor_div(3)
  across = (2 * (to.q - q) + to.r - r) / 3
  for _ in 0..down.abs() {
    tab.press(if down > 0 { "down" } else { "up" })
  }

  for _ in 0..across.abs() {
    tab.press(if across > 0 { "right" } else { "left" })
  }
}

test "a cut that wasn't planned is sketched and cut out by the keys alone" {
  set_time_limit(120s)
  tab = open_game("/?race=2")
  row = rows(tab)
  tab.press("p")
  for cell in row[0] + row[1] + row[2] + row[3][4..] {
    walk_pencil(tab, cell)
    tab.press("space")
  }

  expect tab.is_visible(css(".keyboard-pencil")) and not tab.is_visible(css(".keyboard-knife"))
  for key in ["c", "t", "enter", "r", "r", "r", "d", "down", "down"] { tab.press(key) }
  (q, r) = way_home(tab)
  for _ in 0..q.abs() {
    tab.press(if q > 0 { "right" } else { "left" })
  }

  for _ in 0..r.abs() {
    tab.press(if r > 0 { "x" } else { "w" })
  }

  expect counts(tab) == (18, 0, 0) and cut_length(tab) == 0
  tab.press("c")
  wait(3s)
  expect status(tab)[2] == "Even the hedgehogs hadn’t thought of that cut."

  // The tools' keys do nothing at a verdict.
  for key in ["k", "r", "f", "c", "ctrl+z"] { tab.press(key) }
  expect counts(tab) == (18, 0, 0) and held(tab) == "Paper"
}

test "T takes up each sheet in turn, and the knife's letters only cut with the knife" {
  tab = open_game("/?race=8")
  for (key, tool) in [
    ("t", "Teal paper"), ("t", "Plum paper"), ("t", "Teal paper"), ("p", "Pencil"),
  ] {
    tab.press(key)
    expect held(tab) == tool and tab.is_focused(board())
  }

  for key in ["space", "t", "space", "d", "x", "p", "d", "x"] { tab.press(key) }
  expect cut_length(tab) == 0
  for key in ["k", "right", "d"] { tab.press(key) }
  expect cut_length(tab) == 1
}
