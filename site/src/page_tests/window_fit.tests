// What shows without scrolling, in windows of every size.
import test_tabs { BrowserTab, css, wait }
import ./helpers/cuts {
  Dot, cut_below_second_row, first_triplet_cut, mirror_cut, second_triplet_cut,
  second_triplet_near_miss,
}
import ./helpers/player { cut_and_wait, drag, fail_race_8, open_game, sketch_mirror_halves, sweep }
import ./helpers/reading { board, rows }
import ./helpers/windows {
  is_in_window, shows_without_scrolling, stages, tools_and_counts, windows,
}

with test_tabs

test "a phone shows the whole board either way up, and then the spots and the headline" {
  (width, height) = each((667, 331), (844, 340), (568, 320), (360, 550), (375, 553))
  tab = open_game("/")
  tab.resize(width, height)
  expect shows_without_scrolling(tab, board(), width, height)
  expect tab.bounding_box(board()).width >= 240.0
  cut_and_wait(tab, cut_below_second_row)
  expect tab.count(css(".spot")) == 16 and tab.texts(css("h3")) == ["The hare notices 16 cells."]
  expect shows_without_scrolling(tab, css(".spot, h3"), width, height)
}

test "every window that's big enough shows the whole board, and a verdict's headline with it" {
  (race, cuts) = each(stages)
  set_time_limit(180s)
  tab = open_game("/?race={race}")
  for cut in cuts { drag(tab, cut) }
  wait(5s)
  expect tab.count(css("h3")) == min(cuts.size, 1)
  misfits = windows().filter(((width, height)) => {
    tab.resize(width, height)
    not shows_without_scrolling(tab, css(".table > svg, h3"), width, height)
      or tab.bounding_box(css(".table > svg")).width < 240.0
  })

  expect misfits == []
}

test "a small phone shows the whole board with the tools, Turn, Flip and the counts" {
  (width, height) = each((568, 320), (360, 550))
  tab = open_game("/?race=8")
  tab.resize(width, height)
  fail_race_8(tab)
  for step in ["Sketch it", "Teal paper"] { tab.click(step) }
  wanted = [board(), "Knife", "Pencil", "Teal paper", "Plum paper", "Turn", "Flip", css(".counts")]

  // The player has scrolled down to Sketch it, which has to bring the board back.
  for target in wanted { expect is_in_window(tab, target, width, height) }

  unscrolled = open_game("/?race=8")
  unscrolled.resize(width, height)
  unscrolled.click("Teal paper")
  expect unscrolled.bounding_box(board()).width >= 240.0 and unscrolled.is_enabled("Turn")
  for target in wanted {
    expect shows_without_scrolling(unscrolled, target, width, height)
  }
}

// Race 9 has the longest name and the most tools. A hint adds to the words that share their column.
test "every window that's big enough shows the tools and the counts, whatever else is said" {
  set_time_limit(180s)
  is_scattered = each(false, true)
  tab = open_game(if is_scattered { "/?race=1" } else { "/?race=9" })
  tab.press("h")
  if is_scattered {
    sketch_mirror_halves(tab)
    tab.click("Pencil")
    for row in [0, 5] { sweep(tab, rows(tab)[row][..1]) }
  }

  expect tab.count(css(".scattered")) == Int(is_scattered)
  misfits = windows().filter(((width, height)) => {
    tab.resize(width, height)
    not shows_without_scrolling(tab, css("#board, {tools_and_counts}"), width, height)
  })

  expect misfits == []
}

test "on a phone on its side, the counts wrap without parting a number from its word" {
  tab = open_game("/")
  tab.resize(568, 320)
  expect tab.texts(css(".counts span")) == ["0 shaded of 16", "0 clashes", "32 bare"]
  two_lines = tab.bounding_box(css(".counts")).height
  expect two_lines > 30.0
  for box in tab.bounding_boxes(css(".counts span")) { expect box.height < 0.6 * two_lines }
}

test "the outline, the field and the buttons all fit on a phone, a tablet or a small laptop" {
  (width, height) = each((360, 740), (780, 1100), (1366, 650))
  tab = open_game("/")
  tab.resize(width, height)
  expect not tab.overflows_horizontally(css("html"))
  cut_and_wait(tab, mirror_cut)
  expect not tab.overflows_horizontally(css("html"))
  for target in [css(".field"), css("#stack"), css("button.primary")] {
    box = tab.bounding_box(target)
    expect box.y >= 0.0 and box.y + box.height <= F64(height)
  }
}

const endings: List<(Int, List<List<Dot>>, Text)> = [
  (1, [mirror_cut], "Next race"),
  (1, [cut_below_second_row], "Cut again"),
  (8, [first_triplet_cut, second_triplet_cut], "Next race"),
  (8, [first_triplet_cut, second_triplet_near_miss], "Cut again"),
]

fn height_in_view(tab: BrowserTab, window_height: Int) -> F64 {
  box = tab.bounding_box(css("#stack"))
  min(box.y + box.height, F64(window_height)) - max(box.y, 0.0)
}

// The screens are as a browser's bars leave them: phones either way up, and a small laptop.
test "no verdict takes the picture out of view, and the keyboard is ready for the next step" {
  (width, height) = each((360, 560), (390, 664), (640, 400), (844, 340), (1366, 650))
  (race, cuts, next_step) = each(endings)
  set_time_limit(120s)
  tab = open_game("/?race={race}")
  tab.resize(width, height)
  for cut in cuts { drag(tab, cut) }
  in_flight = height_in_view(tab, height)
  expect tab.count(css("h3")) == 0 and in_flight > 200.0
  wait(5s)
  expect height_in_view(tab, height) > in_flight - 1.0
  expect tab.is_focused(next_step)
}
