// Where the focus goes as a verdict comes and goes.
import test_tabs { BrowserTab }
import ./helpers/cuts { cut_below_second_row }
import ./helpers/player { cut_and_wait, drag, open_game, tab_to_undo }
import ./helpers/reading { board, drawn, status }

with test_tabs

const first_two_edges = [-100.0, 0.0, 0.0, 0.0, 0.0, 0.0, 100.0, 0.0]

fn fail_in_two_drags() -> BrowserTab {
  tab = open_game("/?race=1")
  drag(tab, [(-1, 0), (1, 0)])
  cut_and_wait(tab, [(1, 0), (2, 0)])
  tab
}

test "Undo at a fresh verdict gives the focus to the board, where Enter changes nothing" {
  tab = fail_in_two_drags()
  tab_to_undo(tab)
  for _ in 0..2 {
    tab.press("enter")
    expect drawn(tab, ".cut") == first_two_edges and tab.is_focused(board())
  }
}

test "a verdict is fresh even if Undo has brought back an earlier one" {
  tab = fail_in_two_drags()
  for step in ["Sketch it", "Undo", "Cut again"] { tab.click(step) }
  cut_and_wait(tab, cut_below_second_row)
  expect tab.is_focused("Cut again")
  tab.press_in("Undo", "enter")
  expect tab.is_focused(board())
}

test "Undo's shortcut gives the focus to the board, however the verdict came back" {
  is_by_button = each(false, true)
  tab = fail_in_two_drags()
  tab.click("Sketch it")
  if is_by_button { tab.press_in("Undo", "enter") } else { tab.press("ctrl+z") }
  expect status(tab)[0] == "The hare notices 16 cells."
  expect tab.is_focused(if is_by_button { "Undo" } else { "Cut again" })
  tab.press("ctrl+z")
  expect drawn(tab, ".cut") == first_two_edges and tab.is_focused(board())
}
