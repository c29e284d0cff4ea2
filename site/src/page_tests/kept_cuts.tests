// How the browser keeps each race's unfinished cut. test/history.mjs has Back and Forward.
import test_tabs { css, wait }
import ./helpers/cuts { cut_below_second_row, first_triplet_cut, half_cut, mirror_cut }
import ./helpers/player { choose_race, cut_and_wait, drag, drag_and_hold, open_game, work_kept }
import ./helpers/reading { cut_length, drawn, status, tally }

with test_tabs

test "each race keeps its own cut through a reload or a visit to another, until it's won" {
  tab = open_game("/")
  drag(tab, half_cut)
  choose_race(tab, 8)
  expect cut_length(tab) == 0
  drag(tab, first_triplet_cut)
  triplet_cut = drawn(tab, ".cut")
  tab.reload()
  expect drawn(tab, ".cut") == triplet_cut and tally(tab) == ["14 gold", "28 teal"]
  expect tab.is_disabled("Undo") and tab.is_enabled("Clear")

  choose_race(tab, 1)
  expect drawn(tab, ".cut") == [-150.0, 86.6, -50.0, 86.6, -50.0, 86.6, 50.0, 86.6]
  cut_and_wait(tab, [(0, 1), (2, 1)])
  expect status(tab)[0] == "The hare is fooled!"
  tab.reload()
  expect tally(tab) == ["32 cells, so 16 each"] and cut_length(tab) == 0
  expect tab.stored(:local, "wins") == `{"races":[1]}`
  choose_race(tab, 8)
  expect drawn(tab, ".cut") == triplet_cut
}

test "Undo, Clear and Cut again change what's kept, and a verdict keeps nothing" {
  set_time_limit(120s)
  tab = open_game("/")
  drag(tab, half_cut)
  tab.click("Clear")
  expect work_kept(race: 1) == (0, 0)
  tab.click("Undo")
  expect work_kept(race: 1) == (2, 0)
  cut_and_wait(tab, [(0, 1), (0, 3)])
  expect work_kept(race: 1) == (0, 0)
  tab.click("Undo")
  expect work_kept(race: 1) == (2, 0)

  cut_and_wait(tab, [(0, 1), (0, 3)])
  drag(open_game("/"), half_cut)
  expect work_kept(race: 1) == (2, 0)
  tab.click("Cut again")
  expect work_kept(race: 1) == (0, 0)
}

test "a held drag, hints, the last try and Undo's steps aren't kept" {
  tab = open_game("/")
  cut_and_wait(tab, cut_below_second_row)
  tab.click("Cut again")
  tab.click("Hint")
  drag(tab, half_cut)
  drag_and_hold(tab, [(0, 1), (1, 1)])
  expect cut_length(tab) == 3 and status(tab).size == 2 and not drawn(tab, ".last-try").is_empty()
  if each(true, false) {
    tab.reload()
  } else {
    for step in ["Races", "Race 2", "Races", "Race 1"] { tab.press_in(step, "enter") }
  }

  expect cut_length(tab) == 2 and status(tab).size == 1 and drawn(tab, ".last-try").is_empty()
  expect tab.is_disabled("Undo")
}

test "a tab never drops another race's cut" {
  (first, second) = (open_game("/"), open_game("/?race=8"))
  drag(first, half_cut)
  drag(second, first_triplet_cut)
  third = open_game("/?race=8")
  expect cut_length(third) == 4
  choose_race(third, 1)
  expect cut_length(third) == 2
  third.click("Clear")
  third.reload()
  expect cut_length(third) == 0 and work_kept(race: 8) == (4, 0)
}

test "with two tabs on one race, the later change is kept, and nothing else counts as a change" {
  (first, second) = (open_game("/"), open_game("/"))
  drag(first, half_cut)
  drag(second, [(0, 0), (1, 0)])
  expect work_kept(race: 1) == (1, 0)
  first.click("Undo")
  expect work_kept(race: 1) == (0, 0)
  drag(second, [(1, 0), (2, 0)])

  // There's nothing left to undo, and this drag is along the outline.
  first.press("ctrl+z")
  drag(first, [(-2, 0), (-1, 0)])
  first.click("Hint")
  for race in [2, 1] { choose_race(first, race) }
  expect drawn(first, ".cut") == drawn(second, ".cut") and cut_length(first) == 2
}

test "a kept cut that's finished or damaged wins nothing, and harms nothing else" {
  half = `{"q":-3,"r":2},{"q":-1,"r":2}`
  rest = each(`{"q":1,"r":2},{"q":3,"r":2}]}`, `{"q":9007199254740991,"r":2}]}`, `{"q":1,`)
  tab = open_game("/?race=8")
  drag(tab, first_triplet_cut)
  tab.store(:local, "wins", `{"races":[3]}`)
  tab.store(:local, "cut/1", "\{\"race\":1,\"edges\":[{half},{rest}")
  tab.visit("/?race=1")
  wait(3s)
  expect tally(tab) == ["32 cells, so 16 each"] and cut_length(tab) == 0
  expect tab.count(css("h3")) == 0 and tab.stored(:local, "wins") == `{"races":[3]}`
  cut_and_wait(tab, mirror_cut)
  expect tab.stored(:local, "wins") == `{"races":[3,1]}` and work_kept(race: 8) == (4, 0)
}

test "when storage is full, a cut lasts until a reload, and no earlier one comes back" {
  tab = open_game("/")
  drag(tab, half_cut)
  tab.set_storage_full(true)
  drag(tab, [(0, 1), (1, 1)])
  choose_race(tab, 8)
  drag(tab, first_triplet_cut)
  for (race, edges) in [(1, 3), (8, 4), (1, 3)] {
    choose_race(tab, race)
    expect cut_length(tab) == edges
  }

  tab.reload()
  expect tab.is_visible("Race 1 of 74") and cut_length(tab) == 0
}

test "a cut that storage refused gives way to a later change, from this tab or another" {
  (tab, other) = (open_game("/"), open_game("/"))
  tab.set_storage_full(true)
  drag(tab, half_cut)
  tab.set_storage_full(false)
  changer = if each(true, false) { tab } else { other }
  drag(changer, [(0, 0), (1, 0)])
  changer.click("Clear")
  for race in [2, 1] { choose_race(tab, race) }
  expect cut_length(tab) == 0
}
