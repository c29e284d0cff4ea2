// Where the notice goes that a win couldn't be saved.
import test_tabs { BrowserTab, css, role, wait }
import ./helpers/cuts { mirror_cut, race_2_unplanned_cut }
import ./helpers/player { choose_race, drag, open_game }
import ./helpers/windows {
  is_in_window, shows_without_scrolling, stages, tools_and_counts, windows,
}

with test_tabs

const unsaved = "Your changes couldn't be saved on this device."

fn is_under_notice(tab: BrowserTab, target: Str) -> Bool {
  notice = tab.bounding_box(role(:alert))
  tab.bounding_boxes(target).any(box => box.overlaps(notice))
}

test "a phone shows at once that a win couldn't be saved, and then all of the win too" {
  (width, height) = each((360, 550), (390, 664), (568, 320))
  tab = open_game("/")
  tab.resize(width, height)
  tab.set_storage_full(true)
  drag(tab, mirror_cut)
  expect tab.is_visible(unsaved) and shows_without_scrolling(tab, role(:alert), width, height)
  wait(3s)
  expect tab.texts(css("h3")) == ["The hare is fooled!"]
  expect shows_without_scrolling(tab, css("#stack, h3, [role=alert]"), width, height)
  expect not is_under_notice(tab, css("#stack, h3"))
}

// The notice stays until it's dismissed, so it may be there at any stage of any later race.
test "in every window, a notice neither covers nor pushes out anything that has to be in view" {
  (race, cuts) = each(stages)
  set_time_limit(180s)
  tab = open_game("/?race=2")
  tab.set_storage_full(true)
  drag(tab, race_2_unplanned_cut)
  choose_race(tab, race)
  tab.press("h")
  for cut in cuts { drag(tab, cut) }
  wait(5s)
  expect tab.is_visible(unsaved) and tab.count(css("h3")) == min(cuts.size, 1)
  promised = css(".table > svg, h3, {tools_and_counts}")
  misfits = windows().filter(((width, height)) => {
    tab.resize(width, height)
    not shows_without_scrolling(tab, promised, width, height)
      or is_under_notice(tab, promised)
      or (not cuts.is_empty() and not is_in_window(tab, role(:alert), width, height))
  })

  expect misfits == []
  tab.click("Dismiss")
  expect not tab.is_visible(unsaved)
}

test "a window that's too small for everything scrolls to a new notice" {
  tab = open_game("/")
  tab.resize(400, 300)
  tab.set_storage_full(true)
  drag(tab, mirror_cut)
  expect is_in_window(tab, css(".notice span"), 400, 300)
}
