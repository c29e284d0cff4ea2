test "a point is nearest to a corner until it's halfway to the next" (q: i8, r: i8, degrees: u16) {
  corner = Corner { q, r }
  offset = Point { x: 49.0, y: 0.0 }.turned(F64(degrees).to_radians())
  expect nearest_corner(point_of(corner).plus(offset)) == corner
  for neighbor in corner.neighbors() {
    expect point_of(neighbor).distance_to(point_of(corner)).is_near(100.0, 0.001)
  }
}

test "a frame is a square around the cells, with a margin" {
  expect Frame.around(Corner { q: 3, r: 0 }.cells(), margin: 10.0).view_box()
    == "190.0 -110.0 220.0 220.0"
}

test "a point on a line, or a little to one side, picks that line" (q: i8, r: i8) {
  corner = Corner { q, r }
  for neighbor in corner.neighbors() {
    (start, end) = (point_of(corner), point_of(neighbor))
    across = end.minus(start).turned(90.0.to_radians())
    for share in [0.25, 0.5, 0.75] {
      for aside in [-0.12, 0.0, 0.12] {
        point = start.toward(end, share).plus(across.times(aside))
        expect nearest_edge(point) == corner.edge_to(neighbor)
      }
    }
  }
}

test "a move passes the corners that it comes near, in order, and not those that it goes between" {
  (a, b, c) = (Corner { q: 0, r: 0 }, Corner { q: 1, r: 0 }, Corner { q: 2, r: 0 })
  (left, right) = (Point { x: -50.0, y: 30.0 }, Point { x: 250.0, y: 30.0 })
  expect corners_passed(left, right, 40.0) == [a, b, c]
  expect corners_passed(right, left, 40.0) == [c, b, a]
  expect corners_passed(left, right, 25.0).is_empty()
  expect corners_passed(point_of(b), point_of(b), 40.0) == [b]
}

test "a move crosses the cell under every point on its way, and goes from neighbor to neighbor" (
  x: i8,
  y: i8,
  across: i8,
  down: i8,
) {
  from = Point { x: 3.0 * F64(x) + 0.37, y: 3.0 * F64(y) + 0.11 }
  to = from.plus(Point { x: F64(across), y: F64(down) }.times(4.0))
  cells = cells_crossed(from, to)
  expect cells.first() == cell_at(from) and cells.last() == cell_at(to)
  for i in 1..cells.size { expect cells[i - 1].neighbors().has(cells[i]) }
  for step in 0..=200 {
    point = from.toward(to, F64(step) / 200.0)
    cell = cell_at(point)
    expect cells.has(cell)
    for other in cell.neighbors() {
      expect center_of(cell).distance_to(point) <= center_of(other).distance_to(point)
    }
  }
}

test "a move through a dot crosses just the cells on each side of it" {
  (above, below) = (Cell { q: 1, r: -2 }, Cell { q: -1, r: 2 })
  expect cells_crossed(center_of(above), center_of(below)) == [above, below]
}
