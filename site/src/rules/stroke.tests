import ./grid { Direction, Edge, inner_edges }
import ./pieces { split }
import ./races { Race }

// Counts from the middle of the first race's mirror line, which is four edges long.
fn at(q: Int, r: Int) -> Corner { Corner { q, r: r + 1 } }

fn pulled(corners: [Corner]) -> Cut {
  var stroke = Stroke(Cut(Race(1)), corners[0])
  for corner in corners { stroke.pull_to(corner) }
  stroke.cut()
}

fn along(corners: [Corner]) -> List<Edge> {
  List.filled_by(corners.size - 1, i => corners[i].edge_to(corners[i + 1]))
}

test "one quick pull from outside cuts straight across" {
  cut = pulled([at(-5, 0), at(5, 0)])
  expect cut.edges == along([at(-2, 0), at(-1, 0), at(0, 0), at(1, 0), at(2, 0)])
  expect cut.pieces.map(piece => Int(piece.cells.size)) == [16, 16]
}

test "going back mends the cut, but a sharp turn doesn't" {
  sharp = [at(-2, 0), at(-1, 0), at(0, 0), at(-1, 1)]
  expect pulled(sharp).edges == along(sharp)
  expect pulled(sharp.list() + [at(0, 0)]).edges == along(sharp[..3])
  expect pulled(sharp.list() + [at(-1, 0)]).edges == along(sharp[..2])
}

test "a finished cut goes no further, but can be drawn back" {
  expect pulled([at(-2, 0), at(2, 0), at(0, 1)]).edges.size == 4
  expect pulled([at(-2, 0), at(2, 0), at(-1, 0)]).edges == along([at(-2, 0), at(-1, 0)])
}

test "a slow drag cuts the inner edges of its trail, until the pieces are all there" (
  steps: List<Direction>,
) {
  race = Race(each(1, 9))
  inner = inner_edges(Set.of(race.shape))
  var trail: List<Corner> = [at(0, 0)], stroke = Stroke(Cut(race), at(0, 0))
  var edges = List<Edge>()
  for step in steps {
    next = trail[trail.size - 1].step(step)
    is_finished = split(race.shape, edges).size == race.hedgehogs
    can_go_back_to = if is_finished { trail[..] } else { trail.last_items(3) }
    if can_go_back_to.has(next) {
      while trail.last() != next { _ = trail.pop() }
    } else if not is_finished {
      trail.push(next)
    }

    stroke.pull_to(next)
    edges = Set.of(along(trail).filter(edge => inner.has(edge))).keys()
    expect stroke.tip() == trail.last() and stroke.cut().edges == edges
  }
}

test "a quick pull in any direction takes a shortest way to the pointer" (q: i8, r: i8) {
  var stroke = Stroke(Cut(Race(1)), at(0, 0))
  stroke.pull_to(at(q, r))

  // From the middle, a pull only makes a slit.
  expect stroke.tip() == at(q, r)
  expect 2 * (stroke.stops.size - 1) == Int(q).abs() + Int(r).abs() + (Int(q) + Int(r)).abs()
}
