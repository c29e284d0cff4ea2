// Which race the page opens on, and its outline.
import test_tabs { css }
import ../rules/shapes { picture, published_race }
import ./helpers/player { open_game }
import ./helpers/reading { cells_drawn, status }

with test_tabs

test "the page opens on the first race's 32 cells" {
  tab = open_game("/")
  expect tab.is_visible("Sunday Morning")
  expect tab.attribute(css("#board .facets"), "d")?.bytes.count(byte => byte == 'Z') == 32
}

// The rules' tests run as native code, but the outlines that people play are grown in JavaScript.
test "the browser grows the published outline for every race" {
  set_time_limit(5m)
  tab = open_game("/")
  for number in 1..=74 {
    tab.visit("/?race={number}")
    hedgehogs = if status(tab)[0].starts_with("There are two") { 2 } else { 3 }
    outline = picture(cells_drawn(tab, "#board .facets"))
    expect "{number} {hedgehogs} {outline}" == published_race(number)
  }
}

test "the page resumes after the furthest win, and stops at the last race" {
  (saved, title) = each(("[9, 3]", "Race 10 of 74"), ("[74]", "Race 74 of 74"))
  tab = open_game("/")
  tab.store(:local, "wins", "\{\"races\": {saved}}")
  tab.visit("/")
  expect tab.is_visible(title)
}

test "an address that names no race, or a damaged save, opens the first" {
  tab = open_game("/?race={each("0", "75", "hare")}")
  tab.store(:local, "wins", `{"races": [900]}`)
  tab.reload()
  expect tab.is_visible("Race 1 of 74")
}
