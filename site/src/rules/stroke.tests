import ./grid { Edge }
import ./races { Race }

// Counts from the middle of the first race's mirror line, which is four edges long.
fn at(q: Int, r: Int) -> Corner { Corner { q, r: r + 1 } }

fn pulled(corners: [Corner]) -> Sheet {
  var stroke = Stroke(Sheet(Race(1)), corners[0])
  for corner in corners { stroke.pull_to(corner) }
  stroke.sheet()
}

fn along(corners: [Corner]) -> List<Edge> {
  List.filled_by(corners.size - 1, i => corners[i].edge_to(corners[i + 1]))
}

test "one quick pull from outside cuts straight across" {
  sheet = pulled([at(-5, 0), at(5, 0)])
  expect sheet.cut == along([at(-2, 0), at(-1, 0), at(0, 0), at(1, 0), at(2, 0)])
  expect sheet.pieces.map(piece => Int(piece.cells.size)) == [16, 16]
}

test "going back mends the cut, but a sharp turn doesn't" {
  sharp = [at(-2, 0), at(-1, 0), at(0, 0), at(-1, 1)]
  expect pulled(sharp).cut == along(sharp)
  expect pulled(sharp.list() + [at(0, 0)]).cut == along(sharp[..3])
  expect pulled(sharp.list() + [at(-1, 0)]).cut == along(sharp[..2])
}

test "a finished cut goes no further, but can be drawn back" {
  expect pulled([at(-2, 0), at(2, 0), at(0, 1)]).cut.size == 4
  expect pulled([at(-2, 0), at(2, 0), at(-1, 0)]).cut == along([at(-2, 0), at(-1, 0)])
}
