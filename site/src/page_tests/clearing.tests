// What Clear, Cut again, a win and a change of race each clear, and what they leave.
import test_tabs { css }
import ./helpers/cuts { cut_below_second_row, half_cut, mirror_cut, unlike_halves_cut }
import ./helpers/player { choose_race, cut_and_wait, drag, open_game, sweep, with_pencil }
import ./helpers/reading { counts, cut_length, dot_at, drawn, gold_cells, held, status }

with test_tabs

test "Clear clears only the work of the tool that's held" {
  (tab, row) = with_pencil()
  sweep(tab, row[2])
  tab.click("Knife")
  expect tab.is_disabled("Clear")
  drag(tab, half_cut)
  tab.click("Clear")
  expect cut_length(tab) == 0 and gold_cells(tab).size == 8
  tab.click("Undo")
  tab.click("Pencil")
  tab.click("Clear")
  expect cut_length(tab) == 2 and gold_cells(tab).is_empty() and tab.is_disabled("Clear")
}

test "a failed verdict and Cut again leave the sketch, and the knife's win wipes it" {
  (tab, row) = with_pencil()
  sweep(tab, row[2])
  tab.click("Knife")
  cut_and_wait(tab, cut_below_second_row)
  tab.click("Cut again")
  expect counts(tab) == (8, 0, 24)
  cut_and_wait(tab, mirror_cut)
  tab.press("ctrl+z")
  expect counts(tab) == (8, 0, 24) and cut_length(tab) == 0
  cut_and_wait(tab, mirror_cut)
  tab.click("Cut again")
  expect counts(tab) == (0, 0, 32)
}

test "another race opens with the knife, and without the sketch" {
  (tab, row) = with_pencil()
  sweep(tab, row[2])
  choose_race(tab, 2)
  expect held(tab) == "Knife" and tab.is_visible("0 shaded of 18, 0 clashes, 36 bare")
}

test "a failed cut leaves a faint trace, until the race changes" {
  tab = open_game("/")
  cut_and_wait(tab, cut_below_second_row)
  tab.click("Cut again")
  expect drawn(tab, ".last-try")
    == [-100.0, 0.0, 0.0, 0.0, 0.0, 0.0, 100.0, 0.0, 100.0, 0.0, 200.0, 0.0]
  tab.click("Races")
  tab.click("Race 2")
  expect drawn(tab, ".last-try").is_empty()
}

test "the faint last try has the latest cut, and nothing of the one before" {
  tab = open_game("/?race=1")
  cut_and_wait(tab, cut_below_second_row)
  tab.click("Cut again")
  cut_and_wait(tab, unlike_halves_cut)
  expect status(tab)[0] == "The hare notices 4 cells."
  expect tab.texts(css(".bubble")) == ["Same size, but I know those bristles!"]
  tab.click("Cut again")
  edges = drawn(tab, ".last-try")
    .chunks(4)
    .list()
    .map(it => { [dot_at(it[0], it[1]), dot_at(it[2], it[3])].sorted() })

  expect edges == [
    [(-2, 1), (-1, 1)],
    [(-1, 1), (0, 0)],
    [(0, 0), (0, 1)],
    [(0, 1), (0, 2)],
    [(0, 2), (1, 1)],
    [(1, 1), (2, 1)],
  ]
}
