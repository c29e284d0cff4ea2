// What Races shows, and what choosing one does.
import test_tabs { css }
import ../rules/shapes { picture, published_race }
import ./helpers/cuts { first_triplet_cut, half_cut, mirror_cut }
import ./helpers/player { choose_race, drag, open_game, races_marked, sketch_mirror_halves }
import ./helpers/reading { cells_drawn, cut_length, drawn }

with test_tabs

test "the list shows each outline, and only gives away the cuts that have been found" {
  tab = open_game("/")
  outline = drawn(tab, "#board .facets").sorted()
  tab.click("Races")
  expect tab.count(css(".race")) == 74 and tab.count(css(".thumbnail .coat-1")) == 0
  expect drawn(tab, ".race[aria-current] path").sorted() == outline
  tab.click("Close")
  drag(tab, mirror_cut)
  tab.click("Races")
  expect tab.name_of(css(".race.won")) == "Race 1, won"
    and tab.count(css(".thumbnail .coat-1")) == 1
}

test "choosing the race that's open keeps its cut, and another race doesn't get it" {
  tab = open_game("/")
  drag(tab, half_cut)
  tab.click("Races")
  tab.click("Race 1")
  expect cut_length(tab) == 2
  tab.click("Races")
  tab.click("Race 40")
  expect tab.is_visible("Rematch 28") and cut_length(tab) == 0 and tab.is_disabled("Undo")
}

test "each rematch shows its own outline" {
  tab = open_game("/")
  tab.click("Races")
  for number in 13..=74 {
    cells = cells_drawn(tab, ".race[aria-label='Race {number}'] .thumbnail path")
    expect published_race(number).ends_with(" {picture(cells)}")
  }
}

test "a race is marked just while it would open with a cut or a sketch" {
  tab = open_game("/")
  expect races_marked(tab) == []
  drag(tab, half_cut)
  sketch_mirror_halves(tab)
  choose_race(tab, 40)
  for step in ["Paper", "Lay"] { tab.click(step) }
  choose_race(tab, 8)
  drag(tab, first_triplet_cut)
  tab.store(:local, "cut/2", `{"race":2,"edges":[{"q":41,"r":2}]}`)
  tab.store(:local, "sketch/3", `{"race":3,"shading":[{"q":31,"r":1}],"papers":[null]}`)
  tab.reload()
  expect races_marked(tab) == ["1. Sunday Morning", "8. A Cousin Calls", "40"]
  expect not tab.is_visible("1 won")

  tab.click("Clear")
  choose_race(tab, 1)
  tab.click("Cut it out")
  expect races_marked(tab) == ["40"] and tab.is_visible("1 won")
}
