import ./motion { Pose }

const top_cell = `{"q":2,"r":-4}`
const mirror = `{"pose":{"is_flipped":true,"turns":0},"q":-1,"r":2}`

fn saved(shading: Str, placings: Str, race: Int = 1) -> Text {
  "\{\"race\":{race},\"shading\":[{shading}],\"papers\":[{placings}]}"
}

const triplets = Race(8)

test "a sketch comes back with its sheets, and only in its own race" (
  cells: List<u8>,
  teal: (Pose, i8, i8)?,
  plum: (Pose, i8, i8)?,
) {
  var sketch = Sketch(triplets)
  for at in cells { sketch.shade(triplets.shape[at % 42], true) }
  for sheet, placing in [teal, plum] {
    if placing is some((pose, q, r)) { sketch.lay(sheet, Motion { pose, q, r }) }
  }

  expect from_text(triplets, to_text(sketch)) == sketch
  expect from_text(triplets, to_text(sketch).replace(`"race":8`, `"race":9`)).is_blank()
}

test "a sketch is read as it's written today" {
  sketch = from_text(Race(1), saved(top_cell, mirror))
  expect sketch.colors() == [[Cell { q: 2, r: -4 }], [Cell { q: -5, r: 10 }]]
  expect to_text(sketch) == saved(top_cell, mirror)
}

test "one bad cell or sheet spoils the whole sketch" {
  far = "9223372036854775807"
  text = each(
    "",
    saved(top_cell, mirror)[..40],
    saved(top_cell, mirror, race: 900),
    saved("{top_cell},{top_cell}", mirror),
    saved(top_cell + `,{"q":31,"r":1}`, mirror),
    saved(top_cell + `,{"q":0,"r":0}`, mirror),
    saved("{top_cell},\{\"q\":{far},\"r\":1}", mirror),
    saved(top_cell, ""),
    saved(top_cell, "{mirror},null"),
    saved(top_cell, mirror.replace(`"turns":0`, `"turns":6`)),
    saved(top_cell, mirror.replace("-1", "9")),
    saved(top_cell, mirror.replace("-1", far)),
  )

  expect from_text(Race(1), text) == Sketch(Race(1))
}
