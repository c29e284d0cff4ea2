// README.md's example, as it's given there.
import test_tabs { wait }
import ../rules/shapes { picture }
import ./helpers/player { drag, open_game }
import ./helpers/reading { cells_drawn, status }

with test_tabs

test "a first visit opens race 1, which one drag wins, and so do seven keys" {
  tab = open_game("/")
  expect picture(cells_drawn(tab, "#board .facets"))
    == "..^.^... v^v^v^.. ^v^v^v^v v^v^v^v^ ^v^v^v.. ..v.v..."
  if each(true, false) {
    drag(tab, [(-2, 1), (2, 1)])
  } else {
    for key in ["k", "down", "down", "d", "d", "d", "d"] { tab.press(key) }
  }

  wait(3s)
  expect status(tab)
    == ["The hare is fooled!", "They match cell for cell, with the teal piece flipped over."]
}
