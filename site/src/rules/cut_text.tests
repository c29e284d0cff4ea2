import random
import ./grid { inner_edges }
import ./races { races_in_tale }

// These are the first race's mirror line, from (-2, 1) to (2, 1).
const left_half = `{"q":-3,"r":2},{"q":-1,"r":2}`
const right_half = `{"q":1,"r":2},{"q":3,"r":2}`

fn saved(edges: Str, race: Int = 1) -> Text { "\{\"race\":{race},\"edges\":[{edges}]}" }

test "a cut comes back at every stage until it's finished, and only in its own race" {
  race = Race(each(1..=races_in_tale))
  other = Race(race.number % races_in_tale + 1)
  var cut = Cut(race), edges = inner_edges(Set.of(race.shape)).keys()
  var rng = random.new(each(0..3))
  rng.shuffle(edit edges)
  for edge in edges {
    cut.snip(edge)
    expect from_text(race, to_text(cut)) == if cut.is_finished() { Cut(race) } else { cut }
    expect from_text(other, to_text(cut)).edges.is_empty()
  }
}

test "a cut is read as it's written today" {
  cut = from_text(Race(1), saved(left_half))
  expect cut.edges == [Edge { q: -3, r: 2 }, Edge { q: -1, r: 2 }]
  expect to_text(cut) == saved(left_half)
}

test "one bad edge spoils the whole cut" {
  (repeated, on_the_outline, outside) = (`{"q":-1,"r":2}`, `{"q":-3,"r":0}`, `{"q":41,"r":2}`)
  (a_corner, far_away) = (`{"q":0,"r":2}`, `{"q":9223372036854775807,"r":2}`)
  bad = each(repeated, on_the_outline, outside, a_corner, far_away, `{"q":1}`, "null")
  expect from_text(Race(1), saved("{left_half},{bad}")) == Cut(Race(1))
}

test "a cut that's damaged, is another race's, or makes too many pieces opens uncut" {
  below_second_row = `{"q":-1,"r":0},{"q":1,"r":0},{"q":3,"r":0}`
  text = each(
    "",
    "[]",
    saved(left_half)[..30],
    saved(left_half, race: 2),
    saved(left_half, race: 900),
    saved("{left_half},{right_half}"),
    saved(below_second_row),
    saved("{left_half},{right_half},{below_second_row}"),
  )

  expect from_text(Race(1), text) == Cut(Race(1))
}
