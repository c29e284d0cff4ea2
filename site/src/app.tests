import test_tabs { css, wait }
import ./player {
  cut_and_wait, cut_below_second_row, cut_length, drag, mirror_cut, open_game, status,
}
import ./rules/shapes { picture, published_race }

with test_tabs

test "the page opens on the first race's 32 cells" {
  tab = open_game("/")
  expect tab.is_visible("Sunday Morning")
  expect tab.attribute(css("#board .facets"), "d")?.bytes.count(byte => byte == 'Z') == 32
}

// The rules' tests run as native code, but the outlines that people play are grown in JavaScript.
test "the browser grows the published outline for every race" {
  set_time_limit(120s)
  tab = open_game("/")
  for number in 1..=74 {
    tab.visit("/?race={number}")
    hedgehogs = if status(tab)[0].starts_with("There are two") { 2 } else { 3 }
    outline = picture(player.cells_drawn(tab, "#board .facets"))
    expect "{number} {hedgehogs} {outline}" == published_race(number)
  }
}

test "a win is remembered and leads to the next race, but a failure isn't" {
  tab = open_game("/")
  cut_and_wait(tab, cut_below_second_row)
  expect not tab.is_visible("1 won") and not tab.is_visible("Next race")
  for _ in 0..2 {
    tab.click("Cut again")
    cut_and_wait(tab, mirror_cut)
  }

  tab.click("Next race")
  expect tab.is_visible("Race 2 of 74") and tab.address() == "/?race=2"
  expect cut_length(tab) == 0 and tab.is_disabled("Undo")
  tab.visit("/")
  expect tab.is_visible("Race 2 of 74") and tab.is_visible("1 won")
}

test "a cut that wasn't planned wins too" {
  tab = open_game("/?race=2")
  cut_and_wait(tab, [(-1, 0), (-1, 1), (0, 1), (0, 2), (1, 2), (1, 3)])
  expect status(tab)[0] == "The hare is fooled!" and status(tab).size == 2
  tab.click("Cut again")
  cut_and_wait(tab, [(0, -1), (0, 4)])
  expect status(tab)[0] == "The hare is fooled!"
  expect status(tab)[2] == "Even the hedgehogs hadn’t thought of that cut."
}

test "leaving while a piece is in the air keeps the win, and doesn't disturb the next race" {
  tab = open_game("/")
  drag(tab, mirror_cut)
  tab.click("Races")
  tab.click("Race 8")
  wait(3s)
  expect tab.texts(css(".tally li")) == ["42 cells, so 14 each"]
  expect status(tab)[0].starts_with("There are three") and tab.is_visible("1 won")
}

test "wins in two tabs are both kept" {
  (first, second) = (open_game("/"), open_game("/?race=2"))
  drag(first, mirror_cut)
  drag(second, [(0, -1), (0, 4)])
  first.reload()
  expect first.is_visible("2 won")
}

test "an address that names no race, or a damaged save, opens the first" {
  tab = open_game("/?race={each("0", "75", "hare")}")
  tab.store(:local, "wins", `{"races": [900]}`)
  tab.reload()
  expect tab.is_visible("Race 1 of 74")
}

test "the outline, the field and the buttons all fit on a phone, a tablet or a small laptop" {
  (width, height) = each((360, 740), (780, 1100), (1366, 650))
  tab = open_game("/")
  tab.resize(width, height)
  expect not tab.overflows_horizontally(css("html"))
  cut_and_wait(tab, mirror_cut)
  expect not tab.overflows_horizontally(css("html"))
  for target in [css(".field"), css("#stack"), css("button.primary")] {
    box = tab.bounding_box(target)
    expect box.y >= 0.0 and box.y + box.height <= F64(height)
  }
}

test "following the last hint wins the tale's last race, and the last rematch" {
  (number, ending) = each((12, "wants a rematch…"), (74, "The end."))
  set_time_limit(120s)
  tab = open_game("/?race={number}")
  for _ in 0..4 { tab.press("h") }
  for line in player.drawn(tab, ".hinted").chunks(4) {
    tab.point_at(player.board(), (line[0] + line[2]) / 2.0, (line[1] + line[3]) / 2.0)
    tab.pointer_down()
    tab.pointer_up()
  }

  wait(5s)
  expect status(tab).size == 3 and status(tab)[2].ends_with(ending)
  expect tab.is_visible("Next race") == (number == 12)
}

test "with reduced motion, the verdict comes without the flight" {
  tab = open_game("/")
  tab.set_reduced_motion(true)
  drag(tab, mirror_cut)
  wait(500ms)
  expect status(tab)[0] == "The hare is fooled!"
}

test "Undo while a piece is in the air calls the verdict off" {
  tab = open_game("/")
  drag(tab, cut_below_second_row)
  tab.press("ctrl+z")
  wait(3s)
  expect cut_length(tab) == 0
  drag(tab, mirror_cut)
  expect status(tab) == ["The hare tries every turn and flip…"]
}

test "random use doesn't break the page" {
  set_time_limit(120s)
  open_game("/?race={each(1, 9)}").run_random_steps(60)
}
