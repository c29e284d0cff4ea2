// A key that's held acts once, unless it's Undo's shortcut.
import test_tabs { BrowserTab, css }
import ./helpers/player { drag, fail_race_4, hold, open_game }
import ./helpers/reading { counts, cut_length, drawn, held, rows, sheet_cells, status }

with test_tabs

test "holding H gives one hint, and pressing it again gives the next" {
  tab = open_game("/")
  hold(tab, "h", repeats: 10)
  expect status(tab)[1] == "One hedgehog is the other, flipped over."
  expect tab.is_visible("Show noses")
  expect tab.count(css(".peeking")) == 0 and drawn(tab, ".hinted").is_empty()
  tab.press("h")
  expect tab.count(css(".peeking")) == 2 and drawn(tab, ".hinted").is_empty()
}

// How many of the first race's hints are showing.
fn hints_shown(tab: BrowserTab) -> Int {
  (status(tab).size - 1) + tab.count(css(".peeking")) / 2 + drawn(tab, ".hinted").size / 8
}

// These are all the keys that ask for a hint. Shift and Enter presses a button too.
test "each press of a key gives one hint, however long it's held" {
  (key, has_shift) = each(("h", false), ("enter", false), ("enter", true), ("space", false))
  tab = open_game("/")
  tab.focus("Hint")
  if has_shift { tab.key_down("shift") }
  for presses, repeats in [1, 10, 0, 3] {
    expect hints_shown(tab) == presses
    hold(tab, key, repeats)
  }

  expect hints_shown(tab) == 4
}

test "a held key shades a cell, takes up a sheet, lays it or flips it just once" {
  tab = open_game("/?race=8")
  tab.press("p")
  for key in ["space", "t", "space", "f"] { hold(tab, key, repeats: 1) }
  expect counts(tab).0 == 1 and held(tab) == "Teal paper"
  tab.press("f")
  expect Set.of(sheet_cells(tab, 1)) == Set.of(rows(tab).flat_map(row => row))
}

test "an Enter that's held on Lay lays the sheet once" {
  tab = open_game("/")
  tab.click("Paper")
  tab.focus("Lay")
  hold(tab, "enter", repeats: 1)
  expect tab.count(css(".paper")) == 1
}

test "an Enter that's held on Undo stops at the verdict that it brings back" {
  tab = open_game("/?race=4")
  fail_race_4(tab)
  tab.click("Sketch it")
  tab.focus("Undo")
  tab.key_down("enter")
  expect tab.is_focused("Undo")
  for _ in 0..3 { tab.key_repeat("enter") }
  tab.key_up("enter")
  expect status(tab)[0] == "The hare notices 2 cells."
}

test "holding the key for Undo goes on taking steps back" {
  tab = open_game("/")
  for q in -2..1 { drag(tab, [(q, 1), (q + 1, 1)]) }
  tab.key_down("control")
  hold(tab, "z", repeats: 1)
  expect cut_length(tab) == 1
}
