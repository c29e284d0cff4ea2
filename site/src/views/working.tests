import test_tabs { BrowserTab, css }
import ../player { cut_and_wait, drawn, mirror_cut, open_game, status }

with test_tabs

test "mirror images only match by one flip, which is singled out" {
  tab = open_game("/")
  cut_and_wait(tab, mirror_cut)
  counts = tab.texts(css(".working li"))
  expect counts.size == 12 and counts.find("0") == 6 and counts.find_last("0") == 6
  expect tab.texts(css(".working .best")) == ["0"]
}

test "pieces of the same size can fail, and the verdict is the least of the twelve counts" {
  tab = open_game("/")
  cut_and_wait(tab, [(-2, 1), (-1, 1), (0, 0), (0, 2), (1, 1), (2, 1)])
  expect tab.texts(css(".tally li")) == ["16 gold", "16 teal"]
  least = tab.texts(css(".working li")).filter_map(count => count.to_int()).min() else 0
  expect least > 0 and status(tab)[0] == "The hare notices {least} cells."
  expect tab.texts(css(".working .best")) == ["{least}"]
}

fn triangles(tab: BrowserTab, selector: Str) -> Set<Text> {
  Set.of(drawn(tab, selector).chunks(6).list().map(it => it.map(n => n.to_fixed(0)).join(" ")))
}

test "each count is the number of cells that stick out in its picture" {
  tab = open_game("/")
  cut_and_wait(tab, mirror_cut)
  for i, count in tab.texts(css(".working li")) {
    gold = triangles(tab, ".working li:nth-child({i + 1}) .coat-0")
    teal = triangles(tab, ".working li:nth-child({i + 1}) .coat-1")
    expect count == "{gold.difference(teal).size + teal.difference(gold).size}"
  }
}

test "each picture keeps the gold piece where it was cut, and moves the teal one" {
  tab = open_game("/")
  cut_and_wait(tab, player.cut_below_second_row)
  gold = triangles(tab, ".layer .coat-0 .facets")
  for n in 1..=12 {
    expect triangles(tab, ".working li:nth-child({n}) .coat-0") == gold
    expect triangles(tab, ".working li:nth-child({n}) .coat-1").size == 24
  }
}
