// What Cut again clears, and what it leaves.
import test_tabs { css }
import ./helpers/cuts { cut_below_second_row, unlike_halves_cut }
import ./helpers/player { cut_and_wait, open_game }
import ./helpers/reading { dot_at, drawn, status }

with test_tabs

test "the hints that were given stay through a verdict and Cut again, and H gives none meanwhile" {
  tab = open_game("/?race=1")
  for step in ["Hint", "Show noses"] { tab.click(step) }
  cut_and_wait(tab, cut_below_second_row)
  tab.press("h")
  tab.click("Cut again")
  expect tab.count(css(".peeking")) == 2 and drawn(tab, ".hinted").is_empty()
  expect tab.is_visible("Show half")
}

test "the faint last try has the latest cut, and nothing of the one before" {
  tab = open_game("/?race=1")
  cut_and_wait(tab, cut_below_second_row)
  tab.click("Cut again")
  cut_and_wait(tab, unlike_halves_cut)
  expect status(tab)[0] == "The hare notices 4 cells."
  expect tab.texts(css(".bubble")) == ["Same size, but I know those bristles!"]
  tab.click("Cut again")
  edges = drawn(tab, ".last-try")
    .chunks(4)
    .list()
    .map(it => { [dot_at(it[0], it[1]), dot_at(it[2], it[3])].sorted() })

  expect edges == [
    [(-2, 1), (-1, 1)],
    [(-1, 1), (0, 0)],
    [(0, 0), (0, 1)],
    [(0, 1), (0, 2)],
    [(0, 2), (1, 1)],
    [(1, 1), (2, 1)],
  ]
}
