// From a failed cut to a sketch.
import test_tabs { css }
import ./helpers/player { cut_it_out, fail_race_4, open_game, sweep }
import ./helpers/reading { counts, cut_length, held, marked, rows, status, tally }

with test_tabs

test "Sketch it turns a near miss into a sketch, which one tap mends" {
  tab = open_game("/?race=4")
  fail_race_4(tab)
  tab.click("Sketch it")
  expect cut_length(tab) == 0 and held(tab) == "Pencil"
  expect tab.is_visible("13 shaded of 14, 0 clashes, 2 bare")
  row = rows(tab)
  colored = marked(tab, ".shading.coat-0").union(marked(tab, ".shading.coat-1"))
  expect row.flat_map(cells => cells.filter(cell => not colored.has(cell)))
    == [row[2][4], row[5][0]]
  tab.click("Undo")
  expect status(tab)[0] == "The hare notices 2 cells." and tab.count(css(".spot")) == 2
  expect tally(tab) == ["13 gold", "15 teal"]
  tab.click("Sketch it")
  sweep(tab, row[2][4..5])
  expect counts(tab) == (14, 0, 0)
  cut_it_out(tab)
}
