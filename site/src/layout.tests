// Where the board and the verdict are, in windows of every size.
import test_tabs { BrowserTab }
import ./page_tests/helpers/cuts { cut_below_second_row }
import ./page_tests/helpers/player { cut_and_wait, open_game }
import ./page_tests/helpers/windows { windows }

with test_tabs

// Where a button's left and right sides are in each of the windows.
fn spans(tab: BrowserTab, label: Str) -> List<(F64, F64)> {
  windows().map(((width, height)) => {
    tab.resize(width, height)
    box = tab.bounding_box(label)
    (box.x, box.x + box.width)
  })
}

// The rows move up and down as a verdict comes and goes, and as the page scrolls. So a button is
// only out of reach of a pointer that stays still if it's off to one side.
test "in every window, nothing that clears the cut can come under a pointer that was on Undo" {
  set_time_limit(180s)
  tab = open_game("/?race=1")
  cut_and_wait(tab, cut_below_second_row)
  tab.click("Sketch it")
  (undo, clear) = (spans(tab, "Undo"), spans(tab, "Clear"))
  tab.click("Undo")
  verdicts_undo = spans(tab, "Undo")
  for (pressed, next) in [
    (undo, spans(tab, "Cut again")),
    (undo, spans(tab, "Sketch it")),
    (verdicts_undo, clear),
  ] {
    var misfits = List<(Int, Int)>()
    for i, window in windows() {
      if pressed[i].0 < next[i].1 and next[i].0 < pressed[i].1 { misfits.push(window) }
    }

    expect misfits == []
  }
}
