// Cutting with a pointer. The first outline's mirror line runs from (-2, 1) to (2, 1).
import test_tabs { BrowserTab, open_tab }
import ../rules/grid { Direction }
import ./helpers/cuts { Dot, half_cut }
import ./helpers/player { drag_and_hold, point_to }
import ./helpers/reading { board, cut_length, drawn, place }

with test_tabs

fn click_at(tab: BrowserTab, q: F64, r: F64) {
  (x, y) = place(q, r)
  tab.point_at(board(), x, y)
  tab.pointer_down()
  tab.pointer_up()
}

test "a drag cuts along the grid, and dragging back mends it" {
  tab = open_tab("/")
  drag_and_hold(tab, half_cut)
  expect drawn(tab, ".cut") == [-150.0, 86.6, -50.0, 86.6, -50.0, 86.6, 50.0, 86.6]
  point_to(tab, (-1, 1))
  tab.pointer_up()
  point_to(tab, (1, 1))
  expect drawn(tab, ".cut") == [-150.0, 86.6, -50.0, 86.6]
}

test "a tap on a line cuts or mends it, and a tap on a dot or outside does nothing" {
  tab = open_tab("/")
  click_at(tab, 0.0, 1.0)
  click_at(tab, -1.5, -1.0)
  expect cut_length(tab) == 0 and tab.is_disabled("Undo")
  click_at(tab, 0.0, 0.5)
  expect drawn(tab, ".cut") == [0.0, 0.0, 50.0, 86.6]
  click_at(tab, 0.0, 0.5)
  expect cut_length(tab) == 0
}

test "a flick right across the outline cuts all the way, though it ends between two dots" {
  tab = open_tab("/")
  point_to(tab, (-2, 1))
  tab.pointer_down()
  for q in [-0.5, 1.0, 2.5] {
    (x, y) = place(q, 1.0)
    tab.point_at(board(), x, y)
  }

  expect cut_length(tab) == 4
}

// Drags straight from a dot to any place, in so many moves, and returns the cut before dropping it.
fn cut_by_sweep(tab: BrowserTab, from: Dot, by: (F64, F64), moves: Int) -> List<F64> {
  drag_and_hold(tab, [from])
  for move in 1..=moves {
    share = F64(move) / F64(moves)
    (x, y) = place(F64(from.0) + by.0 * share, F64(from.1) + by.1 * share)
    tab.point_at(board(), x, y)
  }

  cut = drawn(tab, ".cut")
  tab.press("escape")
  tab.pointer_up()
  cut
}

// Each drag goes by the middle of the outline. It runs along a line, drifts off one or crosses
// them, and ends away from any dot.
test "a drag cuts the same edges however fast it goes, in every direction" {
  set_time_limit(120s)
  (along, aside) = each((2.5, 0.0), (3.3, 0.35), (1.7, 1.6), (2.4, -0.8))
  tab = open_tab("/")
  for i, ahead in Direction.all {
    right = Direction.all[(i + 1) % 6]
    from = (-ahead.q, 1 - ahead.r)
    by = (along * F64(ahead.q) + aside * F64(right.q), along * F64(ahead.r) + aside * F64(right.r))
    slow = cut_by_sweep(tab, from, by, 20)
    expect not slow.is_empty()
    for moves in 1..=3 { expect cut_by_sweep(tab, from, by, moves) == slow }
  }
}
