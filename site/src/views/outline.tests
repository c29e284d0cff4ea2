import test_tabs { BrowserTab, css }
import ../page_tests/helpers/cuts { cut_below_second_row }
import ../page_tests/helpers/player { cut_and_wait, drag, hold, open_game }
import ../page_tests/helpers/reading { cut_length, drawn, status }

with test_tabs

test "each hint gives away more, cuts nothing, and is gone in another race" {
  tab = open_game("/")
  tab.click("Hint")
  expect status(tab)[1] == "One hedgehog is the other, flipped over."
  expect tab.count(css(".peeking")) == 0
  tab.click("Show noses")
  expect tab.count(css(".peeking")) == 2 and drawn(tab, ".hinted").is_empty()

  // The second face is the first one, mirrored in the line y = 86.6.
  expect drawn(tab, ".peeking + .peeking", attribute: "transform")
    == [1.0, 0.0, 0.0, -1.0, 0.0, 173.2]
  tab.click("Show half")
  expect drawn(tab, ".hinted") == [-150.0, 86.6, -50.0, 86.6, -50.0, 86.6, 50.0, 86.6]
  tab.click("Show all")
  expect drawn(tab, ".hinted")[8..] == [50.0, 86.6, 150.0, 86.6, 150.0, 86.6, 250.0, 86.6]
  expect tab.is_disabled("Show all") and cut_length(tab) == 0

  tab.click("Races")
  tab.click("Race 10")
  expect status(tab).size == 1 and drawn(tab, ".hinted").is_empty()
  tab.click("Hint")
  expect status(tab)[1]
    == "Compared with one of them, another is turned halfway round and the third is flipped over."
}

test "a failed cut leaves a faint trace, until the race changes" {
  tab = open_game("/")
  cut_and_wait(tab, cut_below_second_row)
  tab.click("Cut again")
  expect drawn(tab, ".last-try")
    == [-100.0, 0.0, 0.0, 0.0, 0.0, 0.0, 100.0, 0.0, 100.0, 0.0, 200.0, 0.0]
  tab.click("Races")
  tab.click("Race 2")
  expect drawn(tab, ".last-try").is_empty()
}

test "holding H gives one hint, and pressing it again gives the next" {
  tab = open_game("/")
  hold(tab, "h", repeats: 10)
  expect status(tab)[1] == "One hedgehog is the other, flipped over."
  expect tab.is_visible("Show noses")
  expect tab.count(css(".peeking")) == 0 and drawn(tab, ".hinted").is_empty()
  tab.press("h")
  expect tab.count(css(".peeking")) == 2 and drawn(tab, ".hinted").is_empty()
}

// How many of the first race's hints are showing.
fn hints_shown(tab: BrowserTab) -> Int {
  (status(tab).size - 1) + tab.count(css(".peeking")) / 2 + drawn(tab, ".hinted").size / 8
}

// These are all the keys that ask for a hint. Shift and Enter presses a button too.
test "each press of a key gives one hint, however long it's held" {
  (key, has_shift) = each(("h", false), ("enter", false), ("enter", true), ("space", false))
  tab = open_game("/")
  tab.focus("Hint")
  if has_shift { tab.key_down("shift") }
  for presses, repeats in [1, 10, 0, 3] {
    expect hints_shown(tab) == presses
    hold(tab, key, repeats)
  }

  expect hints_shown(tab) == 4
}

test "holding the key for Undo goes on taking steps back" {
  tab = open_game("/")
  for q in -2..1 { drag(tab, [(q, 1), (q + 1, 1)]) }
  tab.key_down("control")
  hold(tab, "z", repeats: 1)
  expect cut_length(tab) == 1
}

test "the sketch is drawn over the pieces and under the cut and the hints, whichever tool is held" {
  tab = open_game("/")
  for key in ["p", "space", "t", "space", "h", "h", "h", each("k", "p", "t")] { tab.press(key) }
  for mark in [".paper", ".shading.coat-0", ".shading.coat-1", ".clashes"] {
    expect tab.is_visible(css(".piece ~ {mark}"))
    for over in [".cut", ".hinted", ".peeking + .peeking"] {
      expect tab.count(css("{mark} ~ {over}")) == 1
    }
  }
}
