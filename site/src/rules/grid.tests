test "the six cells around a corner all have it, and each is a neighbor of the next" (
  q: i8,
  r: i8,
) {
  corner = Corner { q, r }
  cells = corner.cells()
  expect Set.of(cells).size == 6 and cells.count(cell => cell.points_up()) == 3
  for i, cell in cells {
    expect cell.corners().has(corner)
    expect cell.neighbors().has(cells[(i + 1) % 6])
    expect not cell.neighbors().has(cells[(i + 3) % 6])
  }
}

test "neighbors share two corners, which are the ends of their edge" (q: i8, r: i8) {
  for cell in Corner { q, r }.cells() {
    for neighbor in cell.neighbors() {
      [a, b] = cell.corners().filter(it => neighbor.corners().has(it)) else panic("not two")
      edge = cell.edge_with(neighbor)
      expect a.neighbors().has(b) and edge == a.edge_to(b)
      expect edge.ends() == (a, b) or edge.ends() == (b, a)
      expect Set.of(edge.cells()) == Set.of([cell, neighbor])
    }
  }
}

test "a hexagon has six spokes, six sides and seven corners" {
  middle = Corner { q: -2, r: 1 }
  hexagon = middle.cells()
  expect inner_edges(Set.of(hexagon)) == Set.of(middle.neighbors().map(it => middle.edge_to(it)))
  expect corners_of(hexagon).size == 7
  rim = middle.neighbors()
  expect border(hexagon) == List.filled_by(6, i => (rim[i], rim[(i + 1) % 6]))
}
