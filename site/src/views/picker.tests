import test_tabs { css }
import ../player { cut_length, drag, drawn, mirror_cut, open_game }
import ../rules/shapes { picture, published_race }

with test_tabs

test "the list shows each outline, and only gives away the cuts that have been found" {
  tab = open_game("/")
  outline = drawn(tab, "#board .facets").sorted()
  tab.click("Races")
  expect tab.count(css(".race")) == 74 and tab.count(css(".thumbnail .coat-1")) == 0
  expect drawn(tab, ".race[aria-current] path").sorted() == outline
  tab.click("Close")
  drag(tab, mirror_cut)
  tab.click("Races")
  expect tab.name_of(css(".race.won")) == "Race 1, won"
    and tab.count(css(".thumbnail .coat-1")) == 1
}

test "choosing the race that's open keeps its cut, and another race doesn't get it" {
  tab = open_game("/")
  drag(tab, [(-2, 1), (0, 1)])
  tab.click("Races")
  tab.click("Race 1")
  expect cut_length(tab) == 2
  tab.click("Races")
  tab.click("Race 40")
  expect tab.is_visible("Rematch 28") and cut_length(tab) == 0 and tab.is_disabled("Undo")
}

test "each rematch shows its own outline" {
  tab = open_game("/")
  tab.click("Races")
  for number in 13..=74 {
    cells = player.cells_drawn(tab, ".race[aria-label='Race {number}'] .thumbnail path")
    expect published_race(number).ends_with(" {picture(cells)}")
  }
}
