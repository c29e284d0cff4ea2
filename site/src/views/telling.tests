// Pressing Undo again and again.
import test_tabs { BrowserTab, css, wait }
import ../page_tests/helpers/cuts { cut_below_second_row }
import ../page_tests/helpers/player {
  cut_and_wait, drag, fail_race_8, open_game, press_at, sweep, tab_to_undo,
}
import ../page_tests/helpers/reading { counts, cut_length, middle_of, rows, status, tally }

with test_tabs

test "the key that brings back a verdict steps back again" {
  key = each("enter", "space")
  tab = open_game("/?race=1")
  drag(tab, [(-1, 0), (1, 0)])
  cut_and_wait(tab, [(1, 0), (2, 0)])
  expect tab.is_focused("Cut again")
  tab.click("Sketch it")
  tab_to_undo(tab)
  tab.press(key)
  expect status(tab)[0] == "The hare notices 16 cells."
  tab.press(key)
  expect cut_length(tab) == 2 and counts(tab) == (0, 0, 32) and tab.is_enabled("Undo")
  tab.reload()
  expect cut_length(tab) == 2
}

test "a second click or tap where Undo was isn't Cut again" {
  (is_finger, pause) = (each(false, true), each(550ms, 3s))
  tab = open_game("/?race=8")
  if is_finger { tab.resize(390, 844) }
  fail_race_8(tab)
  tab.click("Sketch it")
  tab.hover("Undo")
  place = middle_of(tab, "Undo")
  for _ in 0..2 {
    press_at(tab, place, is_finger)
    wait(pause)
  }

  expect status(tab)[0] == "The hare notices 15 cells."
    or (cut_length(tab) == 4 and tally(tab) == ["26 gold", "16 teal"])
  expect tab.is_enabled("Undo")
}

type Move = slit | shade | fail_and_sketch

// The verdict's words, or else the cut and the shading.
fn work(tab: BrowserTab) -> Text {
  if tab.count(css("h3")) == 1 { return status(tab).join(" ") }
  "{tab.attribute(css(".cut"), "d") else ""}, {tab.attribute(css(".shading.coat-0"), "d") else ""}"
}

test "however the work was made, pressing one key on Undo retraces every step of it" {
  set_time_limit(120s)
  (moves, key) = ([each(Move.all), Move.fail_and_sketch, each(Move.all)], each("enter", "space"))
  tab = open_game("/?race=1")
  var earlier = List<Text>()
  for i, move in moves {
    earlier.push(work(tab))
    tab.click(if move == :shade { "Pencil" } else { "Knife" })
    match move {
      :slit => drag(tab, [(0, 2), (i / 2, 1)])
      :shade => sweep(tab, rows(tab)[2 + i])
      :fail_and_sketch => {
        cut_and_wait(tab, cut_below_second_row)
        earlier.push(work(tab))
        tab.click("Sketch it")
      }
    }
  }

  tab_to_undo(tab)
  for step in reverse earlier {
    tab.press(key)
    expect work(tab) == step
  }

  expect tab.is_disabled("Undo")
}
