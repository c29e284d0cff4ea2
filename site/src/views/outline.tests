import test_tabs { css }
import ../page_tests/helpers/cuts { cut_below_second_row }
import ../page_tests/helpers/player { cut_and_wait, open_game }
import ../page_tests/helpers/reading { cut_length, drawn, status }

with test_tabs

test "each hint gives away more, cuts nothing, and is gone in another race" {
  tab = open_game("/")
  tab.click("Hint")
  expect status(tab)[1] == "One hedgehog is the other, flipped over."
  expect tab.count(css(".peeking")) == 0
  tab.click("Show noses")
  expect tab.count(css(".peeking")) == 2 and drawn(tab, ".hinted").is_empty()

  // The second face is the first one, mirrored in the line y = 86.6.
  expect drawn(tab, ".peeking + .peeking", attribute: "transform")
    == [1.0, 0.0, 0.0, -1.0, 0.0, 173.2]
  tab.click("Show half")
  expect drawn(tab, ".hinted") == [-150.0, 86.6, -50.0, 86.6, -50.0, 86.6, 50.0, 86.6]
  tab.click("Show all")
  expect drawn(tab, ".hinted")[8..] == [50.0, 86.6, 150.0, 86.6, 150.0, 86.6, 250.0, 86.6]
  expect tab.is_disabled("Show all") and cut_length(tab) == 0

  tab.click("Races")
  tab.click("Race 10")
  expect status(tab).size == 1 and drawn(tab, ".hinted").is_empty()
  tab.click("Hint")
  expect status(tab)[1]
    == "Compared with one of them, another is turned halfway round and the third is flipped over."
}

test "a failed cut leaves a faint trace, until the race changes" {
  tab = open_game("/")
  cut_and_wait(tab, cut_below_second_row)
  tab.click("Cut again")
  expect drawn(tab, ".last-try")
    == [-100.0, 0.0, 0.0, 0.0, 0.0, 0.0, 100.0, 0.0, 100.0, 0.0, 200.0, 0.0]
  tab.click("Races")
  tab.click("Race 2")
  expect drawn(tab, ".last-try").is_empty()
}

test "the sketch is drawn over the pieces and under the cut and the hints, whichever tool is held" {
  tab = open_game("/")
  for key in ["p", "space", "t", "space", "h", "h", "h", each("k", "p", "t")] { tab.press(key) }
  for mark in [".paper", ".shading.coat-0", ".shading.coat-1", ".clashes"] {
    expect tab.is_visible(css(".piece ~ {mark}"))
    for over in [".cut", ".hinted", ".peeking + .peeking"] {
      expect tab.count(css("{mark} ~ {over}")) == 1
    }
  }
}
