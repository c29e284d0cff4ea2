// The sizes of window that the page is tried in, and what's in view in one.
import test_tabs { BrowserTab, css }
import ./cuts { Dot, cut_below_second_row, mirror_cut, race_9_first_cut, race_9_second_miss }

// These have the smallest windows, each side of every point where the styles change, and a spread
// of others, from a slot to a tower.
pub fn windows() -> List<(Int, Int)> {
  widths = [360, 440, 567, 568, 720, 721, 1000, 2560]
  heights = [320, 390, 450, 451, 549, 550, 599, 600, 700, 701, 901, 902, 1600]
  widths
    .flat_map(width => heights.map(height => (width, height)).list())
    .filter(((width, height)) => width >= 568 or height >= 550)
}

// Race 9 has the longest name, and failed twins have the most beside their headline.
pub const stages: List<(Int, List<List<Dot>>)> = [
  (9, []),
  (9, [race_9_first_cut, race_9_second_miss]),
  (1, [cut_below_second_row]),
  (1, [mirror_cut]),
]

pub const tools_and_counts = ".toolbox button, .toolbox p"

// A test's pointer scrolls to its target, so this also asks that the page is still at its top.
pub fn shows_without_scrolling(tab: BrowserTab, target: Str, width: Int, height: Int) -> Bool {
  tab.bounding_box(css(".page")).y == 0.0 and is_in_window(tab, target, width, height)
}

pub fn is_in_window(tab: BrowserTab, target: Str, width: Int, height: Int) -> Bool {
  boxes = tab.bounding_boxes(target)
  not boxes.is_empty() and boxes.all(box => {
    0.0 <= box.x <= F64(width) - box.width and 0.0 <= box.y <= F64(height) - box.height
  })
}
