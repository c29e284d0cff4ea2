// What Undo takes back, and that pressing it again never throws work away.
import test_tabs { BrowserTab, css, open_tab, wait }
import ./helpers/cuts { cut_below_second_row, half_cut, mirror_cut }
import ./helpers/player {
  cut_and_wait, cut_it_out, drag, fail_race_8, open_game, press_at, sweep, tab_to_undo,
}
import ./helpers/reading { counts, cut_length, drawn, middle_of, rows, status, tally }
import ./helpers/windows { windows }

with test_tabs

test "Undo takes back a whole stroke, or a Clear" {
  tab = open_tab("/")
  drag(tab, [(-2, 1), (-1, 1)])
  drag(tab, [(-1, 1), (1, 1)])
  tab.click("Clear")
  expect cut_length(tab) == 0
  for length in [3, 1, 0] {
    tab.click("Undo")
    expect cut_length(tab) == length
  }

  expect tab.is_disabled("Undo") and tab.is_disabled("Clear")
}

test "Undo steps back through the cut, the shading and the sheet in one order" {
  tab = open_game("/")
  drag(tab, half_cut)
  tab.click("Pencil")
  sweep(tab, rows(tab)[2])
  for step in ["Paper", "Lay", "Pencil", "Clear"] { tab.click(step) }
  expect cut_length(tab) == 2 and counts(tab) == (0, 0, 32) and tab.count(css(".paper")) == 0
  for (edges, left, sheets) in [
    (2, (8, 8, 24), 1),
    (2, (8, 0, 24), 0),
    (2, (0, 0, 32), 0),
    (0, (0, 0, 32), 0),
  ] {
    tab.click("Undo")
    expect cut_length(tab) == edges and counts(tab) == left and tab.count(css(".paper")) == sheets
  }

  expect tab.is_disabled("Undo")
}

test "after a failure, Undo takes back the last stroke and Cut again takes back all" {
  tab = open_game("/")
  drag(tab, half_cut)
  cut_and_wait(tab, [(0, 1), (0, 3)])
  tab.click("Undo")
  expect cut_length(tab) == 2
  drag(tab, [(0, 1), (0, 3)])
  expect status(tab) == ["The hare tries every turn and flip…"]
  wait(3s)
  tab.click("Cut again")
  expect cut_length(tab) == 0 and tab.is_disabled("Undo")
}

test "Undo while a piece is in the air calls the verdict off" {
  tab = open_game("/")
  drag(tab, cut_below_second_row)
  tab.press("ctrl+z")
  wait(3s)
  expect cut_length(tab) == 0
  drag(tab, mirror_cut)
  expect status(tab) == ["The hare tries every turn and flip…"]
}

test "triplets are cut out in place of a slit, and Undo brings back the slit and the sketch" {
  tab = open_game("/?race=8")
  row = rows(tab)
  drag(tab, [(2, 2), (3, 2)])
  slit = drawn(tab, ".cut")
  tab.click("Pencil")
  for i, size in [1, 4, 3, 4, 2] { sweep(tab, row[i][..size]) }
  for step in ["Teal paper", "Lay", "Plum paper", "Lay"] { tab.click(step) }
  expect counts(tab) == (14, 14, 28)
  for sheet in ["Teal paper", "Plum paper"] {
    tab.click(sheet)
    drag(tab, [(0, 0), (1, 1)])
  }

  expect counts(tab) == (14, 14, 14)
  drag(tab, [(1, 1), (2, 2)])
  expect counts(tab) == (14, 0, 0)
  cut_it_out(tab)
  tab.press("ctrl+z")
  expect drawn(tab, ".cut") == slit and slit.size == 4 and counts(tab) == (14, 0, 0)
  expect tab.stored(:local, "wins") == `{"races":[8]}`
}

test "the key that brings back a verdict steps back again" {
  key = each("enter", "space")
  tab = open_game("/?race=1")
  drag(tab, [(-1, 0), (1, 0)])
  cut_and_wait(tab, [(1, 0), (2, 0)])
  expect tab.is_focused("Cut again")
  tab.click("Sketch it")
  tab_to_undo(tab)
  tab.press(key)
  expect status(tab)[0] == "The hare notices 16 cells."
  tab.press(key)
  expect cut_length(tab) == 2 and counts(tab) == (0, 0, 32) and tab.is_enabled("Undo")
  tab.reload()
  expect cut_length(tab) == 2
}

test "a second click or tap where Undo was isn't Cut again" {
  (is_finger, pause) = (each(false, true), each(550ms, 3s))
  tab = open_game("/?race=8")
  if is_finger { tab.resize(390, 844) }
  fail_race_8(tab)
  tab.click("Sketch it")
  tab.hover("Undo")
  place = middle_of(tab, "Undo")
  for _ in 0..2 {
    press_at(tab, place, is_finger)
    wait(pause)
  }

  expect status(tab)[0] == "The hare notices 15 cells."
    or (cut_length(tab) == 4 and tally(tab) == ["26 gold", "16 teal"])
  expect tab.is_enabled("Undo")
}

type Move = slit | shade | fail_and_sketch

// The verdict's words, or else the cut and the shading.
fn work(tab: BrowserTab) -> Text {
  if tab.count(css("h3")) == 1 { return status(tab).join(" ") }
  "{tab.attribute(css(".cut"), "d") else ""}, {tab.attribute(css(".shading.coat-0"), "d") else ""}"
}

test "however the work was made, pressing one key on Undo retraces every step of it" {
  set_time_limit(120s)
  (moves, key) = ([each(Move.all), Move.fail_and_sketch, each(Move.all)], each("enter", "space"))
  tab = open_game("/?race=1")
  var earlier = List<Text>()
  for i, move in moves {
    earlier.push(work(tab))
    tab.click(if move == :shade { "Pencil" } else { "Knife" })
    match move {
      :slit => drag(tab, [(0, 2), (i / 2, 1)])
      :shade => sweep(tab, rows(tab)[2 + i])
      :fail_and_sketch => {
        cut_and_wait(tab, cut_below_second_row)
        earlier.push(work(tab))
        tab.click("Sketch it")
      }
    }
  }

  tab_to_undo(tab)
  for step in reverse earlier {
    tab.press(key)
    expect work(tab) == step
  }

  expect tab.is_disabled("Undo")
}

// Where a button's left and right sides are in each of the windows.
fn spans(tab: BrowserTab, label: Str) -> List<(F64, F64)> {
  windows().map(((width, height)) => {
    tab.resize(width, height)
    box = tab.bounding_box(label)
    (box.x, box.x + box.width)
  })
}

// The rows move up and down as a verdict comes and goes, and as the page scrolls. So a button is
// only out of reach of a pointer that stays still if it's off to one side.
test "in every window, nothing that clears the cut can come under a pointer that was on Undo" {
  set_time_limit(180s)
  tab = open_game("/?race=1")
  cut_and_wait(tab, cut_below_second_row)
  tab.click("Sketch it")
  (undo, clear) = (spans(tab, "Undo"), spans(tab, "Clear"))
  tab.click("Undo")
  verdicts_undo = spans(tab, "Undo")
  for (pressed, next) in [
    (undo, spans(tab, "Cut again")),
    (undo, spans(tab, "Sketch it")),
    (verdicts_undo, clear),
  ] {
    var misfits = List<(Int, Int)>()
    for i, window in windows() {
      if pressed[i].0 < next[i].1 and next[i].0 < pressed[i].1 { misfits.push(window) }
    }

    expect misfits == []
  }
}
