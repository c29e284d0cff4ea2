// One finger works the board, and several change nothing. test/pinch.mjs has the zooming.
import test_tabs { BrowserTab, css, open_blank_tab, wait }
import ./helpers/reading { board, counts, cut_length, place, status }

with test_tabs

fn open_phone() -> BrowserTab {
  tab = open_blank_tab()
  tab.add_touch_screen()
  tab.visit("/?race=1")
  tab.set_frame_rate(4)
  tab
}

test "a touch that's canceled cuts nothing" {
  tab = open_phone()
  (start, middle, other) = (place(-2.0, 1.0), place(0.0, 1.0), place(1.0, 0.5))
  tab.finger_down(board(), start.0, start.1)
  tab.finger_move(board(), middle.0, middle.1)
  expect cut_length(tab) == 2
  tab.cancel_touch()
  expect cut_length(tab) == 0

  tab.finger_down(board(), other.0, other.1)
  tab.finger_up()
  expect cut_length(tab) == 1
}

test "a finger shades and slides, and a canceled touch changes nothing" {
  tab = open_phone()
  tab.tap("Pencil")
  (start, end) = (place(-1.33, 0.67), place(2.33, 0.33))
  tab.finger_down(board(), start.0, start.1)
  tab.finger_move(board(), end.0, end.1)
  tab.finger_up()
  expect counts(tab) == (8, 0, 24)

  tab.tap("Paper")
  for is_canceled in [true, false] {
    tab.finger_down(board(), 0.0, 0.0)
    tab.finger_move(board(), 50.0, 86.6)
    if is_canceled { tab.cancel_touch() } else { tab.finger_up() }
    expect counts(tab) == if is_canceled { (8, 0, 24) } else { (8, 1, 17) }
  }
}

test "a second finger drops the drag, and the next drag of one finger works" {
  tab = open_phone()
  (start, middle, end) = (place(-2.0, 1.0), place(0.0, 1.0), place(2.0, 1.0))
  tab.finger_down(board(), start.0, start.1)
  tab.finger_move(board(), middle.0, middle.1)
  expect cut_length(tab) == 2
  tab.finger_down(board(), 0.0, 200.0, finger: 2)
  tab.finger_up(finger: 2)
  tab.finger_move(board(), end.0, end.1)
  tab.finger_up()
  expect tab.count(board()) == 1 and cut_length(tab) == 0 and tab.is_disabled("Undo")

  tab.finger_down(board(), start.0, start.1)
  tab.finger_move(board(), end.0, end.1)
  tab.finger_up()
  wait(3s)
  expect status(tab)[0] == "The hare is fooled!"
}

// The browser may or may not cancel the first finger, depending on how far it had gone. A finger
// beside the board zooms too, and one that lands while any other is down is no fresh start.
test "once two fingers are down, nothing changes until they have all lifted" {
  set_time_limit(120s)
  (tool, has_moved) = (each("Knife", "Pencil", "Paper"), each(false, true))
  (target, x, y, lifted) = each(
    (board(), 0.0, 200.0, 1),
    (board(), 0.0, 200.0, 2),
    (css(".story"), 9.0, 30.0, 1),
    ("Hint", 20.0, 20.0, 2),
  )
  tab = open_phone()
  tab.tap(tool)
  tab.finger_down(board(), -100.0, 86.6)
  if has_moved { tab.finger_move(board(), 50.0, 86.6) }
  tab.finger_down(target, x, y, finger: 2)
  if has_moved { tab.finger_move(board(), 150.0, 86.6) }
  tab.finger_up(finger: lifted)
  tab.finger_down(board(), 50.0, 0.0, finger: 3)
  for finger in [3, 3 - lifted] { tab.finger_up(finger: finger) }
  expect tab.is_disabled("Undo") and tab.stored_keys(:local) == []
  expect cut_length(tab) == 0 and counts(tab) == (0, 0, 32) and tab.count(css(".paper")) == 0

  tab.finger_down(board(), 50.0, 0.0)
  tab.finger_up()
  expect tab.is_enabled("Undo")
}
