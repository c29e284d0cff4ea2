// What the hare and the hedgehogs do and say.
import test_tabs { css }
import ./helpers/cuts { cut_below_second_row, first_triplet_cut, mirror_cut, second_triplet_cut }
import ./helpers/player { cut_and_wait, drag, open_game }
import ./helpers/reading { drawn, status, tally }

with test_tabs

test "after a win, the same hedgehog waits at each end of the field" {
  tab = open_game("/")
  expect tab.count(css(".runner")) == 0
  cut_and_wait(tab, mirror_cut)
  expect tab.count(css(".racing .runner")) == 2
  expect drawn(tab, ".post-0 .facets").size == 16 * 6
  expect drawn(tab, ".post-0 .quills") == drawn(tab, ".post-1 .quills")
}

test "after a failure, the hare stays put and says what he saw" {
  tab = open_game("/")
  cut_and_wait(tab, cut_below_second_row)
  expect tab.count(css(".racing")) == 0
  expect tab.texts(css(".bubble")) == ["Ha! The teal one is fatter."]
  expect drawn(tab, ".post-0 .facets").size == 8 * 6
  expect drawn(tab, ".post-1 .facets").size == 24 * 6
}

test "the hare names the fattest of three" {
  tab = open_game("/?race=8")
  drag(tab, first_triplet_cut)
  cut_and_wait(tab, [(1, 1), (1, 4)])
  expect tally(tab) == ["14 gold", "8 teal", "20 plum"]
  expect status(tab)[0] == "The hare notices 18 cells."
  expect tab.texts(css(".bubble")) == ["Ha! The plum one is fatter."]
}

test "after a win, each triplet calls out, and the hare says nothing" {
  tab = open_game("/?race=8")
  drag(tab, first_triplet_cut)
  cut_and_wait(tab, second_triplet_cut)
  expect tab.texts(css(".runner .bubble"))
    == ["I’m already here!", "I’m already here!", "And here!"]
  expect tab.count(css(".hare .bubble")) == 0
}
