// Where the board and the verdict are, in windows of every size.
import test_tabs { BrowserTab, css, role, wait }
import ./page_tests/helpers/cuts {
  Dot, cut_below_second_row, mirror_cut, race_2_unplanned_cut, race_9_first_cut, race_9_second_miss,
}
import ./page_tests/helpers/player {
  choose_race, cut_and_wait, drag, fail_race_8, open_game, sketch_mirror_halves, sweep,
}
import ./page_tests/helpers/reading { board, rows }

with test_tabs

// A test's pointer scrolls to its target, so this also asks that the page is still at its top.
fn shows_without_scrolling(tab: BrowserTab, target: Str, width: Int, height: Int) -> Bool {
  tab.bounding_box(css(".page")).y == 0.0 and is_in_window(tab, target, width, height)
}

fn is_in_window(tab: BrowserTab, target: Str, width: Int, height: Int) -> Bool {
  boxes = tab.bounding_boxes(target)
  not boxes.is_empty() and boxes.all(box => {
    0.0 <= box.x <= F64(width) - box.width and 0.0 <= box.y <= F64(height) - box.height
  })
}

test "a phone shows the whole board either way up, and then the spots and the headline" {
  (width, height) = each((667, 331), (844, 340), (568, 320), (360, 550), (375, 553))
  tab = open_game("/")
  tab.resize(width, height)
  expect shows_without_scrolling(tab, board(), width, height)
  expect tab.bounding_box(board()).width >= 240.0
  cut_and_wait(tab, cut_below_second_row)
  expect tab.count(css(".spot")) == 16 and tab.texts(css("h3")) == ["The hare notices 16 cells."]
  expect shows_without_scrolling(tab, css(".spot, h3"), width, height)
}

// These have the smallest windows, each side of every point where the styles change, and a spread
// of others, from a slot to a tower.
fn windows() -> List<(Int, Int)> {
  widths = [360, 440, 567, 568, 720, 721, 1000, 2560]
  heights = [320, 390, 450, 451, 549, 550, 599, 600, 700, 701, 901, 902, 1600]
  widths
    .flat_map(width => heights.map(height => (width, height)).list())
    .filter(((width, height)) => width >= 568 or height >= 550)
}

// Race 9 has the longest name, and failed twins have the most beside their headline.
const stages: List<(Int, List<List<Dot>>)> = [
  (9, []),
  (9, [race_9_first_cut, race_9_second_miss]),
  (1, [cut_below_second_row]),
  (1, [mirror_cut]),
]

test "every window that's big enough shows the whole board, and a verdict's headline with it" {
  (race, cuts) = each(stages)
  set_time_limit(180s)
  tab = open_game("/?race={race}")
  for cut in cuts { drag(tab, cut) }
  wait(5s)
  expect tab.count(css("h3")) == min(cuts.size, 1)
  misfits = windows().filter(((width, height)) => {
    tab.resize(width, height)
    not shows_without_scrolling(tab, css(".table > svg, h3"), width, height)
      or tab.bounding_box(css(".table > svg")).width < 240.0
  })

  expect misfits == []
}

const tools_and_counts = ".toolbox button, .toolbox p"

test "a small phone shows the whole board with the tools, Turn, Flip and the counts" {
  (width, height) = each((568, 320), (360, 550))
  tab = open_game("/?race=8")
  tab.resize(width, height)
  fail_race_8(tab)
  for step in ["Sketch it", "Teal paper"] { tab.click(step) }
  wanted = [board(), "Knife", "Pencil", "Teal paper", "Plum paper", "Turn", "Flip", css(".counts")]

  // The player has scrolled down to Sketch it, which has to bring the board back.
  for target in wanted { expect is_in_window(tab, target, width, height) }

  unscrolled = open_game("/?race=8")
  unscrolled.resize(width, height)
  unscrolled.click("Teal paper")
  expect unscrolled.bounding_box(board()).width >= 240.0 and unscrolled.is_enabled("Turn")
  for target in wanted {
    expect shows_without_scrolling(unscrolled, target, width, height)
  }
}

// Race 9 has the longest name and the most tools. A hint adds to the words that share their column.
test "every window that's big enough shows the tools and the counts, whatever else is said" {
  set_time_limit(180s)
  is_scattered = each(false, true)
  tab = open_game(if is_scattered { "/?race=1" } else { "/?race=9" })
  tab.press("h")
  if is_scattered {
    sketch_mirror_halves(tab)
    tab.click("Pencil")
    for row in [0, 5] { sweep(tab, rows(tab)[row][..1]) }
  }

  expect tab.count(css(".scattered")) == Int(is_scattered)
  misfits = windows().filter(((width, height)) => {
    tab.resize(width, height)
    not shows_without_scrolling(tab, css("#board, {tools_and_counts}"), width, height)
  })

  expect misfits == []
}

test "on a phone on its side, the counts wrap without parting a number from its word" {
  tab = open_game("/")
  tab.resize(568, 320)
  expect tab.texts(css(".counts span")) == ["0 shaded of 16", "0 clashes", "32 bare"]
  two_lines = tab.bounding_box(css(".counts")).height
  expect two_lines > 30.0
  for box in tab.bounding_boxes(css(".counts span")) { expect box.height < 0.6 * two_lines }
}

// Where a button's left and right sides are in each of the windows.
fn spans(tab: BrowserTab, label: Str) -> List<(F64, F64)> {
  windows().map(((width, height)) => {
    tab.resize(width, height)
    box = tab.bounding_box(label)
    (box.x, box.x + box.width)
  })
}

// The rows move up and down as a verdict comes and goes, and as the page scrolls. So a button is
// only out of reach of a pointer that stays still if it's off to one side.
test "in every window, nothing that clears the cut can come under a pointer that was on Undo" {
  set_time_limit(180s)
  tab = open_game("/?race=1")
  cut_and_wait(tab, cut_below_second_row)
  tab.click("Sketch it")
  (undo, clear) = (spans(tab, "Undo"), spans(tab, "Clear"))
  tab.click("Undo")
  verdicts_undo = spans(tab, "Undo")
  for (pressed, next) in [
    (undo, spans(tab, "Cut again")),
    (undo, spans(tab, "Sketch it")),
    (verdicts_undo, clear),
  ] {
    var misfits = List<(Int, Int)>()
    for i, window in windows() {
      if pressed[i].0 < next[i].1 and next[i].0 < pressed[i].1 { misfits.push(window) }
    }

    expect misfits == []
  }
}

const unsaved = "Your changes couldn't be saved on this device."

fn is_under_notice(tab: BrowserTab, target: Str) -> Bool {
  notice = tab.bounding_box(role(:alert))
  tab.bounding_boxes(target).any(box => box.overlaps(notice))
}

test "a phone shows at once that a win couldn't be saved, and then all of the win too" {
  (width, height) = each((360, 550), (390, 664), (568, 320))
  tab = open_game("/")
  tab.resize(width, height)
  tab.set_storage_full(true)
  drag(tab, mirror_cut)
  expect tab.is_visible(unsaved) and shows_without_scrolling(tab, role(:alert), width, height)
  wait(3s)
  expect tab.texts(css("h3")) == ["The hare is fooled!"]
  expect shows_without_scrolling(tab, css("#stack, h3, [role=alert]"), width, height)
  expect not is_under_notice(tab, css("#stack, h3"))
}

// The notice stays until it's dismissed, so it may be there at any stage of any later race.
test "in every window, a notice neither covers nor pushes out anything that has to be in view" {
  (race, cuts) = each(stages)
  set_time_limit(180s)
  tab = open_game("/?race=2")
  tab.set_storage_full(true)
  drag(tab, race_2_unplanned_cut)
  choose_race(tab, race)
  tab.press("h")
  for cut in cuts { drag(tab, cut) }
  wait(5s)
  expect tab.is_visible(unsaved) and tab.count(css("h3")) == min(cuts.size, 1)
  promised = css(".table > svg, h3, {tools_and_counts}")
  misfits = windows().filter(((width, height)) => {
    tab.resize(width, height)
    not shows_without_scrolling(tab, promised, width, height)
      or is_under_notice(tab, promised)
      or (not cuts.is_empty() and not is_in_window(tab, role(:alert), width, height))
  })

  expect misfits == []
  tab.click("Dismiss")
  expect not tab.is_visible(unsaved)
}

test "a window that's too small for everything scrolls to a new notice" {
  tab = open_game("/")
  tab.resize(400, 300)
  tab.set_storage_full(true)
  drag(tab, mirror_cut)
  expect is_in_window(tab, css(".notice span"), 400, 300)
}
