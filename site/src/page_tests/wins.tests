// When a win is recorded, and under which race.
import test_tabs { css, wait }
import ./helpers/cuts {
  cut_below_second_row, first_triplet_cut, mirror_cut, race_2_unplanned_cut, second_triplet_cut,
  second_triplet_near_miss,
}
import ./helpers/player { cut_and_wait, drag, drag_and_hold, open_game }
import ./helpers/reading { cut_length, status, tally }

with test_tabs

test "a win is remembered and leads to the next race, but a failure isn't" {
  tab = open_game("/")
  cut_and_wait(tab, cut_below_second_row)
  expect not tab.is_visible("1 won") and not tab.is_visible("Next race")
  for _ in 0..2 {
    tab.click("Cut again")
    cut_and_wait(tab, mirror_cut)
  }

  tab.click("Next race")
  expect tab.is_visible("Race 2 of 74") and tab.address() == "/?race=2"
  expect cut_length(tab) == 0 and tab.is_disabled("Undo")
  tab.visit("/")
  expect tab.is_visible("Race 2 of 74") and tab.is_visible("1 won")
}

test "leaving while a piece is in the air keeps the win, and doesn't disturb the next race" {
  tab = open_game("/")
  drag(tab, mirror_cut)
  tab.click("Races")
  tab.click("Race 8")
  wait(3s)
  expect tally(tab) == ["42 cells, so 14 each"]
  expect status(tab)[0].starts_with("There are three") and tab.is_visible("1 won")
}

test "a win is saved under its own race's number, once the winning stroke is let go" {
  tab = open_game("/")
  drag(tab, [(-2, 1), (1, 1)])
  tab.click("Races")
  tab.click("Race 8")

  // Neither the first race's cut nor its Undo comes along, and two pieces aren't a win here.
  tab.press("ctrl+z")
  expect cut_length(tab) == 0 and tab.is_visible("Race 8 of 74")
  drag(tab, first_triplet_cut)
  drag_and_hold(tab, second_triplet_cut)
  expect tab.count(css("#board .piece")) == 3
  tab.press("escape")
  tab.pointer_up()
  expect tab.stored(:local, "wins") is none
  drag(tab, second_triplet_cut)
  expect tab.stored(:local, "wins") == `{"races":[8]}`

  // A win isn't lost to Undo, or to a later failure.
  tab.press("ctrl+z")
  cut_and_wait(tab, second_triplet_near_miss)
  expect status(tab)[0] == "The hare notices 3 cells."
  expect tab.stored(:local, "wins") == `{"races":[8]}`
}

test "a winning stroke that's still held when the race changes wins neither race" {
  tab = open_game("/")
  drag_and_hold(tab, mirror_cut)
  expect tab.count(css("#board .piece")) == 2
  tab.press_in("Races", "enter")
  tab.press_in("Race 2", "enter")
  expect tab.is_visible("Race 2 of 74") and cut_length(tab) == 0
  tab.pointer_up()
  expect tally(tab) == ["36 cells, so 18 each"]
  expect tab.stored(:local, "wins") is none
}

test "a win that the browser has no room for is still shown, and the player is told" {
  tab = open_game("/")
  tab.set_storage_full(true)
  cut_and_wait(tab, mirror_cut)
  expect status(tab)[0] == "The hare is fooled!" and tab.stored(:local, "wins") is none
  expect tab.is_visible("Your changes couldn't be saved on this device.")
}

test "wins in two tabs are both kept" {
  (first, second) = (open_game("/"), open_game("/?race=2"))
  drag(first, mirror_cut)
  drag(second, race_2_unplanned_cut)
  first.reload()
  expect first.is_visible("2 won")
}
