// Playing by the keys. test/keyboards.mjs has other layouts.
import test_tabs { BrowserTab, css, open_tab, wait }
import ../rules/grid { Cell }
import ./helpers/cuts { cut_below_second_row }
import ./helpers/player { choose_race, cut_and_wait, open_game }
import ./helpers/reading {
  board, counts, cut_length, dot_at, drawn, held, knife_at, marked, rows, status, translation,
  way_home,
}

with test_tabs

test "a race can be won, and the next begun, by the keys alone" {
  tab = open_tab("/")
  tab.focus(board())

  // The knife starts at (-1, -1). The wrong cuts are mended by going back, and by Undo.
  for key in ["down", "down", "d", "e", "z", "d", "x", "ctrl+z", "up", "left", "d"] {
    tab.press(key)
  }

  expect cut_length(tab) == 3
  tab.press("d")
  wait(3s)
  expect tab.is_focused("Next race")
  tab.press("enter")
  expect tab.is_visible("Race 2 of 74") and tab.is_focused(board())
  tab.press("h")
  expect tab.is_visible("One hedgehog is the other, turned halfway round.")
}

// This goes down a row and cuts to the right. From the first corner, it ends at (2, 0).
fn cut_across_by_keys(tab: BrowserTab) {
  tab.focus(board())
  for key in ["down", "d", "d", "d", "d"] { tab.press(key) }
}

test "after Undo at a verdict, the knife is where the cut ended" {
  tab = open_game("/")
  cut_across_by_keys(tab)
  wait(3s)
  expect tab.is_visible("The hare notices 16 cells.")
  tab.click("Undo")
  expect cut_length(tab) == 2 and knife_at(tab) == (2, 0)
  tab.press("a")
  wait(3s)
  expect tab.is_visible("The hare notices 16 cells.")
}

type Leaving = undo | undo_in_flight | cut_again | same_race | other_race | reload

test "the knife stays where it was through any verdict, until the race changes or is reloaded" {
  (is_win, leaving) = (each(false, true), each(Leaving.all))
  tab = open_game("/?race=1")
  tab.focus(board())
  if is_win { tab.press("down") }
  cut_across_by_keys(tab)
  if leaving != :undo_in_flight { wait(3s) }
  expect tab.count(board()) == 0
  match leaving {
    :undo | :undo_in_flight => tab.press("ctrl+z")
    :cut_again => tab.press_in("Cut again", "enter")
    :same_race => {
      choose_race(tab, 1)
      tab.press("ctrl+z")
    }
    :other_race => for number in [8, 1] { choose_race(tab, number) }
    :reload => tab.reload()
  }

  if leaving is :other_race | :reload {
    expect knife_at(tab) == (-1, -1)
  } else {
    expect knife_at(tab) == if is_win { (2, 1) } else { (2, 0) }
    expect tab.is_focused(board()) and tab.is_visible(css(".keyboard-knife"))
  }
}

// Walks the keyboard's pencil to a cell with the arrows.
fn walk_pencil(tab: BrowserTab, to: Cell) {
  [x, y] = translation(tab, ".keyboard-pencil") else panic("no pencil")
  (q, r) = dot_at(3.0 * x, 3.0 * y)
  down = to.r.floor_div(3) - r.floor_div(3)
  across = (2 * (to.q - q) + to.r - r) / 3
  for _ in 0..down.abs() {
    tab.press(if down > 0 { "down" } else { "up" })
  }

  for _ in 0..across.abs() {
    tab.press(if across > 0 { "right" } else { "left" })
  }
}

test "a cut that wasn't planned is sketched and cut out by the keys alone" {
  set_time_limit(120s)
  tab = open_game("/?race=2")
  row = rows(tab)
  tab.press("p")
  for cell in row[0] + row[1] + row[2] + row[3][4..] {
    walk_pencil(tab, cell)
    tab.press("space")
  }

  expect tab.is_visible(css(".keyboard-pencil")) and not tab.is_visible(css(".keyboard-knife"))
  for key in ["c", "t", "enter", "r", "r", "r", "d", "down", "down"] { tab.press(key) }
  (q, r) = way_home(tab)
  for _ in 0..q.abs() {
    tab.press(if q > 0 { "right" } else { "left" })
  }

  for _ in 0..r.abs() {
    tab.press(if r > 0 { "x" } else { "w" })
  }

  expect counts(tab) == (18, 0, 0) and cut_length(tab) == 0
  tab.press("c")
  wait(3s)
  expect status(tab)[2] == "Even the hedgehogs hadn’t thought of that cut."

  // The tools' keys do nothing at a verdict.
  for key in ["k", "r", "f", "c", "ctrl+z"] { tab.press(key) }
  expect counts(tab) == (18, 0, 0) and held(tab) == "Paper"
}

test "T takes up each sheet in turn, and the knife's letters only cut with the knife" {
  tab = open_game("/?race=8")
  for (key, tool) in [
    ("t", "Teal paper"), ("t", "Plum paper"), ("t", "Teal paper"), ("p", "Pencil"),
  ] {
    tab.press(key)
    expect held(tab) == tool and tab.is_focused(board())
  }

  for key in ["space", "t", "space", "d", "x", "p", "d", "x"] { tab.press(key) }
  expect cut_length(tab) == 0
  for key in ["k", "right", "d"] { tab.press(key) }
  expect cut_length(tab) == 1
}

test "the keyboard's pencil stays where it was through a verdict and Cut again, until a reload" {
  tab = open_game("/?race=1")
  row = rows(tab)
  for key in ["p", "right", "right", "down", "k"] { tab.press(key) }
  cut_and_wait(tab, cut_below_second_row)
  tab.click("Cut again")
  for key in ["p", "space"] { tab.press(key) }
  expect marked(tab, ".shading.coat-0") == Set.of([row[2][2]])
  tab.reload()
  for key in ["p", "space"] { tab.press(key) }
  expect marked(tab, ".shading.coat-0") == Set.of([row[2][2], row[1][0]])
}

test "no shortcut works under a dialog, and Escape only closes it" {
  tab = open_game("/?race=1")
  for key in ["k", "down", "right", "x"] { tab.press(key) }
  tab.click("How to play")
  expect tab.count(css("dialog")) == 1
  for key in ["h", "p", "ctrl+z", "escape"] { tab.press(key) }
  expect tab.count(css("dialog")) == 0 and drawn(tab, ".cut") == [-100.0, 0.0, -50.0, 86.6]
  expect held(tab) == "Knife" and tab.is_visible("Hint")
}
