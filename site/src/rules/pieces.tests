import ./grid { Corner, Direction, inner_edges }

const middle = Corner { q: 0, r: 0 }

fn hexagon_sizes(spokes: [Direction]) -> List<Int> {
  cut = spokes.map(direction => middle.edge_to(middle.step(direction)))
  split(middle.cells(), cut).map(piece => Int(piece.cells.size)).sorted()
}

test "a hexagon stays whole until a cut goes all the way across" {
  expect hexagon_sizes([]) == [6]
  expect hexagon_sizes([:left]) == [6]
  expect hexagon_sizes([:left, :right]) == [3, 3]
  expect hexagon_sizes([:left, :up_left, :right]) == [1, 2, 3]
}

test "cells that only meet at a corner are separate pieces" {
  cells = middle.cells()
  expect split([cells[0], cells[3]], []).size == 2
  expect split([], []).is_empty()
}

test "two cells share a piece just when uncut edges lead from one to the other" (
  is_cut: [Bool; 30],
) {
  shape = Set.of(middle.neighbors().flat_map(corner => corner.cells()))
  var cut = List<Edge>(), labels = Map.of(shape.keys(), cell => (cell, cell))
  for i, edge in inner_edges(shape).keys() {
    if is_cut[i] {
      cut.push(edge)
      continue
    }

    [kept, lost] = edge.cells().map(cell => labels[cell]) else panic("an edge has two sides")
    for cell in shape {
      if labels[cell] == lost { labels[cell] = kept }
    }
  }

  for piece in split(shape.keys(), cut) {
    expect Set.of(piece.cells) == shape.filter(cell => labels[cell] == labels[piece.cells[0]])
  }
}
