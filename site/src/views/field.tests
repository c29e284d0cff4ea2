import test_tabs { css }
import ../player { cut_and_wait, cut_below_second_row, drawn, mirror_cut, open_game }

with test_tabs

test "after a win, the same hedgehog waits at each end of the field" {
  tab = open_game("/")
  expect tab.count(css(".runner")) == 0
  cut_and_wait(tab, mirror_cut)
  expect tab.count(css(".racing .runner")) == 2
  expect drawn(tab, ".post-0 .facets").size == 16 * 6
  expect drawn(tab, ".post-0 .quills") == drawn(tab, ".post-1 .quills")
}

test "after a failure, the hare stays put and says what he saw" {
  tab = open_game("/")
  cut_and_wait(tab, cut_below_second_row)
  expect tab.count(css(".racing")) == 0
  expect tab.texts(css(".bubble")) == ["Ha! The teal one is fatter."]
  expect drawn(tab, ".post-0 .facets").size == 8 * 6
  expect drawn(tab, ".post-1 .facets").size == 24 * 6
}
