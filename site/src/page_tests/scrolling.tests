// The arrows and Space don't scroll the page from the board.
import test_tabs { BrowserTab, css }
import ./helpers/player { drag_and_hold, hold, open_game }
import ./helpers/reading { board, drawn, knife_at }

with test_tabs

fn has_scrolled(tab: BrowserTab) -> Bool { tab.bounding_box(css(".page")).y != 0.0 }

test "the knife stops at the board's edge, with the board in view" {
  tab = open_game("/?race=1")
  tab.resize(640, 400)
  tab.press("k")
  hold(tab, "down", repeats: 14)
  expect knife_at(tab) == (-4, 4) and not has_scrolled(tab)
  for key in ["space", "up", "up", "up", "d"] { tab.press(key) }
  expect drawn(tab, ".cut") == [-150.0, 86.6, -50.0, 86.6] and not has_scrolled(tab)
}

test "the pencil stops at the board's edge too" {
  (width, height) = each((640, 400), (568, 320), (360, 550))
  tab = open_game("/?race=1")
  tab.resize(width, height)
  tab.press("p")
  hold(tab, "down", repeats: 14)
  expect not has_scrolled(tab)
}

// The page starts a little way down, so that it could scroll either way.
test "no arrow or Space scrolls from the board, whatever is held, but other keys still do" {
  set_time_limit(120s)
  (tool, is_dragging) = (each("k", "p", "t"), each(false, true))
  tab = open_game("/?race=1")
  tab.resize(640, 400)
  tab.press(tool)
  tab.scroll_by(board(), 0.0, 20.0)
  if is_dragging { drag_and_hold(tab, [(-2, 1), (-1, 1)]) }
  page = tab.bounding_box(css(".page"))
  expect page.y == -20.0
  for key in ["up", "left", "down", "right", "space"] {
    hold(tab, key, repeats: 15)
    expect tab.bounding_box(css(".page")) == page
    tab.press("shift+{key}")
    expect tab.bounding_box(css(".page")) == page
  }

  tab.press("end")
  expect tab.bounding_box(css(".page")).y < page.y
}

test "the arrows and Space still scroll when the board hasn't the focus" {
  tab = open_game("/?race=1")
  tab.resize(640, 400)
  tab.press(each("down", "space"))
  expect has_scrolled(tab)
}
