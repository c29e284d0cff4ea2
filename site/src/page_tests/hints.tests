// What each hint shows, and how long it lasts.
import test_tabs { css, wait }
import ./helpers/cuts { cut_below_second_row }
import ./helpers/player { cut_and_wait, open_game }
import ./helpers/reading { board, cut_length, drawn, status }

with test_tabs

test "each hint gives away more, cuts nothing, and is gone in another race" {
  tab = open_game("/")
  tab.click("Hint")
  expect status(tab)[1] == "One hedgehog is the other, flipped over."
  expect tab.count(css(".peeking")) == 0
  tab.click("Show noses")
  expect tab.count(css(".peeking")) == 2 and drawn(tab, ".hinted").is_empty()

  // The second face is the first one, mirrored in the line y = 86.6.
  expect drawn(tab, ".peeking + .peeking", attribute: "transform")
    == [1.0, 0.0, 0.0, -1.0, 0.0, 173.2]
  tab.click("Show half")
  expect drawn(tab, ".hinted") == [-150.0, 86.6, -50.0, 86.6, -50.0, 86.6, 50.0, 86.6]
  tab.click("Show all")
  expect drawn(tab, ".hinted")[8..] == [50.0, 86.6, 150.0, 86.6, 150.0, 86.6, 250.0, 86.6]
  expect tab.is_disabled("Show all") and cut_length(tab) == 0

  tab.click("Races")
  tab.click("Race 10")
  expect status(tab).size == 1 and drawn(tab, ".hinted").is_empty()
  tab.click("Hint")
  expect status(tab)[1]
    == "Compared with one of them, another is turned halfway round and the third is flipped over."
}

test "the hints that were given stay through a verdict and Cut again, and H gives none meanwhile" {
  tab = open_game("/?race=1")
  for step in ["Hint", "Show noses"] { tab.click(step) }
  cut_and_wait(tab, cut_below_second_row)
  tab.press("h")
  tab.click("Cut again")
  expect tab.count(css(".peeking")) == 2 and drawn(tab, ".hinted").is_empty()
  expect tab.is_visible("Show half")
}

test "following the last hint wins the tale's last race, and the last rematch" {
  (number, ending) = each((12, "wants a rematch…"), (74, "The end."))
  set_time_limit(120s)
  tab = open_game("/?race={number}")
  for _ in 0..4 { tab.press("h") }
  for line in drawn(tab, ".hinted").chunks(4) {
    tab.point_at(board(), (line[0] + line[2]) / 2.0, (line[1] + line[3]) / 2.0)
    tab.pointer_down()
    tab.pointer_up()
  }

  wait(5s)
  expect status(tab).size == 3 and status(tab)[2].ends_with(ending)
  expect tab.is_visible("Next race") == (number == 12)
  expect tab.stored(:local, "wins") == "\{\"races\":[{number}]}"
}
