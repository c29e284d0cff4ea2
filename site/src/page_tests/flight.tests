// How the pieces go over to each other, before the verdict and on Replay.
import test_tabs { wait }
import ./helpers/cuts { mirror_cut }
import ./helpers/player { cut_and_wait, drag, open_game }
import ./helpers/reading { landing, status }

with test_tabs

test "the slider takes the pieces apart, and Replay puts them back" {
  tab = open_game("/")
  cut_and_wait(tab, mirror_cut)
  tab.click("Replay")
  wait(1s)
  expect tab.value("Lay the pieces over") != "0"
  tab.type("Lay the pieces over", "0")
  wait(1s)
  expect not landing(tab, 1).has_any(landing(tab, 0))
  tab.click("Replay")
  wait(3s)
  expect landing(tab, 1) == landing(tab, 0)
}

test "with reduced motion, the verdict comes without the flight" {
  tab = open_game("/")
  tab.set_reduced_motion(true)
  drag(tab, mirror_cut)
  wait(500ms)
  expect status(tab)[0] == "The hare is fooled!"
}
