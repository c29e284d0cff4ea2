// Where the board and the verdict are, in windows of every size.
import test_tabs { BrowserTab, css }
import ./player { board, cut_and_wait, cut_below_second_row, open_game }

with test_tabs

// A test's pointer scrolls to its target, so this also asks that the page is still at its top.
fn shows_without_scrolling(tab: BrowserTab, target: Str, width: Int, height: Int) -> Bool {
  boxes = tab.bounding_boxes(target)
  tab.bounding_box(css(".page")).y == 0.0 and not boxes.is_empty() and boxes.all(box => {
    0.0 <= box.x <= F64(width) - box.width and 0.0 <= box.y <= F64(height) - box.height
  })
}

test "a phone shows the whole board either way up, and then the spots and the headline" {
  (width, height) = each((667, 331), (844, 340), (568, 320), (360, 550), (375, 553))
  tab = open_game("/")
  tab.resize(width, height)
  expect shows_without_scrolling(tab, board(), width, height)
  expect tab.bounding_box(board()).width >= 240.0
  cut_and_wait(tab, cut_below_second_row)
  expect tab.count(css(".spot")) == 16 and tab.texts(css("h3")) == ["The hare notices 16 cells."]
  expect shows_without_scrolling(tab, css(".spot, h3"), width, height)
}
