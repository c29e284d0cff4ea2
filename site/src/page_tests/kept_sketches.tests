// How the browser keeps each race's sketch.
import test_tabs { css, wait }
import ./helpers/cuts { cut_below_second_row, half_cut, mirror_cut }
import ./helpers/player {
  choose_race, cut_and_wait, drag, open_game, shade, sketch_mirror_halves, sweep_and_hold,
  work_kept,
}
import ./helpers/reading { counts, cut_length, held, rows, sheet_cells }

with test_tabs

test "a race keeps its whole sketch, which wins nothing by itself, and damage to it spares the cut" {
  tab = open_game("/?race=1")
  drag(tab, half_cut)
  sketch_mirror_halves(tab)
  sheet = sheet_cells(tab, 1)
  choose_race(tab, 2)
  expect counts(tab) == (0, 0, 36) and tab.count(css(".paper")) == 0
  tab.reload()
  choose_race(tab, 1)
  wait(3s)
  expect cut_length(tab) == 2 and counts(tab) == (16, 0, 0) and sheet_cells(tab, 1) == sheet
  expect held(tab) == "Knife" and tab.is_disabled("Undo") and tab.is_enabled("Cut it out")
  expect tab.count(css("h3")) == 0 and tab.stored(:local, "wins") is none

  text = tab.stored(:local, "sketch/1") else panic("not saved")
  (outside, far) = (`{"q":31,"r":1}`, `"q":9007199254740991,"r":2}]`)
  for damaged in [text.replace(`{"q":2,"r":-4}`, outside), text.replace(`"q":-1,"r":2}]`, far)] {
    tab.store(:local, "sketch/1", damaged)
    tab.reload()
    expect cut_length(tab) == 2 and counts(tab) == (0, 0, 32) and tab.count(css(".paper")) == 0
  }
}

test "Undo, Clear, Sketch it and a win change the sketch that's kept, and a held drag doesn't" {
  set_time_limit(120s)
  tab = open_game("/?race=1")
  shade(tab, [rows(tab)[1]])
  sweep_and_hold(tab, rows(tab)[2])
  expect counts(tab).0 == 14 and work_kept(race: 1) == (0, 6)
  tab.press("escape")
  tab.pointer_up()
  tab.click("Clear")
  expect work_kept(race: 1) == (0, 0)
  for step in ["Undo", "Knife"] { tab.click(step) }
  cut_and_wait(tab, cut_below_second_row)
  expect work_kept(race: 1) == (0, 6)
  tab.click("Sketch it")
  expect work_kept(race: 1) == (0, 8)
  for step in ["Undo", "Cut again"] { tab.click(step) }
  expect work_kept(race: 1) == (0, 6)
  cut_and_wait(tab, mirror_cut)
  expect work_kept(race: 1) == (0, 0)
  tab.press("ctrl+z")
  expect work_kept(race: 1) == (0, 6)
}

test "with two tabs on one race, one's sketching never touches the other's cut, nor the reverse" {
  set_time_limit(120s)
  (cutter, sketcher) = (open_game("/"), open_game("/"))
  drag(cutter, half_cut)
  for row in [0, 1] { shade(sketcher, [rows(sketcher)[row]]) }
  sketcher.click("Undo")
  expect work_kept(race: 1) == (2, 2)
  drag(cutter, [(0, 1), (1, 1)])
  cutter.click("Undo")
  expect work_kept(race: 1) == (2, 2)
  shade(cutter, [rows(cutter)[2]])
  expect work_kept(race: 1) == (2, 8)

  // A win wipes the sketch, even one that the winning tab never saw.
  cutter.click("Undo")
  shade(sketcher, [rows(sketcher)[1]])
  cutter.click("Knife")
  drag(cutter, [(0, 1), (2, 1)])
  expect work_kept(race: 1) == (0, 0)
}

test "when storage is full, a sketch lasts until a reload, and the cut that was saved stays" {
  tab = open_game("/?race=1")
  drag(tab, half_cut)
  shade(tab, [rows(tab)[0]])
  tab.set_storage_full(true)
  shade(tab, [rows(tab)[1]])
  for race in [8, 1] { choose_race(tab, race) }
  expect counts(tab) == (8, 0, 24)
  tab.reload()
  expect counts(tab) == (0, 0, 32) and cut_length(tab) == 2
}
