// The triangular grid. The axis q runs to the right, and r runs down and to the right, 60° from it.
//
// An edge is named by the sum of its two corners, and a cell by the sum of its three. So each has
// just one name, and the same arithmetic turns and flips a corner and a cell.

pub data Corner { q: Int, r: Int }
pub data Edge { q: Int, r: Int } where q % 2 != 0 or r % 2 != 0
pub data Cell { q: Int, r: Int } where q.floor_mod(3) != 0 and q.floor_mod(3) == r.floor_mod(3)

// These go clockwise.
pub table Direction | q: Int | r: Int {
  right             | 1      | 0
  down_right        | 0      | 1
  down_left         | -1     | 1
  left              | -1     | 0
  up_left           | 0      | -1
  up_right          | 1      | -1
}

// The square of the distance that's covered by going so far along each axis.
pub fn length_squared(q: Int, r: Int) -> Int { q * q + q * r + r * r }

// The same for claims, where numbers have no limit. It's the law of cosines, for axes 60° apart.
pub spec fn norm(q: Int, r: Int) -> Int { q * q + q * r + r * r }

// The square of the distance between two corners.
pub spec fn gap(a: Corner, b: Corner) -> Int { norm(b.q - a.q, b.r - a.r) }

pub fn Corner.step(self, direction: Direction) -> Corner {
  Corner { q: @q + direction.q, r: @r + direction.r }
}

pub fn Corner.neighbors(self) -> List<Corner> { Direction.all.map(direction => @step(direction)) }

// The six cells that meet here, clockwise.
pub fn Corner.cells(self) -> List<Cell> {
  offsets = [(1, 1), (-1, 2), (-2, 1), (-1, -1), (1, -2), (2, -1)]
  offsets.map(((q, r)) => Cell { q: 3 * @q + q, r: 3 * @r + r })
}

pub fn Corner.edge_to(self, neighbor: Corner) -> Edge {
  Edge { q: @q + neighbor.q, r: @r + neighbor.r }
}

pub fn Edge.ends(self) -> (Corner, Corner) {
  claim are_ends_of(self, result.0, result.1)

  along: Direction = if @r % 2 == 0 {
    :right
  } else if @q % 2 == 0 {
    :down_right
  } else {
    :down_left
  }

  start = Corner { q: (@q - along.q) / 2, r: (@r - along.r) / 2 }
  (start, start.step(along))
}

// The two cells that this edge separates.
pub fn Edge.cells(self) -> [Cell; 2] {
  claim is_between(self, result[0], result[1])

  // This is the step across the edge, from one cell to the other.
  (q, r) = if @r % 2 == 0 { (1, -2) } else if @q % 2 == 0 { (-2, 1) } else { (1, 1) }
  [
    Cell { q: (3 * @q - q) / 2, r: (3 * @r - r) / 2 },
    Cell { q: (3 * @q + q) / 2, r: (3 * @r + r) / 2 },
  ]
}

pub fn Cell.points_up(self) -> Bool { @q.floor_mod(3) == 2 }

// These go clockwise.
pub fn Cell.corners(self) -> [Corner; 3] {
  claim is_triangle(result[0], result[1], result[2])
  claim result.sum(corner => corner.q) == @q and result.sum(corner => corner.r) == @r

  (q, r) = (@q.floor_div(3), @r.floor_div(3))
  (top_right, bottom_left) = (Corner { q: q + 1, r }, Corner { q, r: r + 1 })
  if @points_up() {
    [top_right, Corner { q: q + 1, r: r + 1 }, bottom_left]
  } else {
    [Corner { q, r }, top_right, bottom_left]
  }
}

// Whether two cells share an edge. Sharing only a corner doesn't count.
pub spec fn touches(a: Cell, b: Cell) -> Bool {
  (q, r) = if a.q.floor_mod(3) == 1 { (b.q - a.q, b.r - a.r) } else { (a.q - b.q, a.r - b.r) }
  (q == 1 and r == 1) or (q == -2 and r == 1) or (q == 1 and r == -2)
}

// Whether the edge is the one that these cells share.
pub spec fn is_between(edge: Edge, a: Cell, b: Cell) -> Bool {
  touches(a, b) and 3 * edge.q == a.q + b.q and 3 * edge.r == a.r + b.r
}

pub fn Cell.neighbors(self) -> [Cell; 3] {
  claim every other: Cell { result.has(other) == touches(self, other) }

  way = if @points_up() { -1 } else { 1 }
  [
    Cell { q: @q + way, r: @r + way },
    Cell { q: @q - 2 * way, r: @r + way },
    Cell { q: @q + way, r: @r - 2 * way },
  ]
}

pub fn Cell.edge_with(self, neighbor: Cell) -> Edge {
  claim if touches(self, neighbor) { is_between(result, self, neighbor) }

  Edge { q: (@q + neighbor.q) / 3, r: (@r + neighbor.r) / 3 }
}

// The edges that have one of these cells on each side.
pub fn inner_edges(cells: Set<Cell>) -> Set<Edge> {
  var edges = Set<Edge>()
  for cell in cells {
    for neighbor in cell.neighbors() {
      if cells.has(neighbor) { edges.add(cell.edge_with(neighbor)) }
    }
  }

  edges
}

// The ends of each edge around these cells, in the order that keeps the cells on the right.
pub fn border(cells: [Cell]) -> List<(Corner, Corner)> {
  inner = inner_edges(Set.of(cells))
  var sides = List<(Corner, Corner)>()
  for cell in cells {
    [a, b, c] = cell.corners()
    for (from, to) in [(a, b), (b, c), (c, a)] {
      if not inner.has(from.edge_to(to)) { sides.push((from, to)) }
    }
  }

  sides
}

pub fn corners_of(cells: [Cell]) -> List<Corner> {
  Set.of(cells.flat_map(cell => cell.corners().list())).keys()
}

// The rules do sums on the names of cells and edges. What follows shows that those sums agree with
// the corners, which are what the page draws.

pub spec fn is_triangle(a: Corner, b: Corner, c: Corner) -> Bool {
  gap(a, b) == 1 and gap(b, c) == 1 and gap(c, a) == 1
}

pub proof fn neighbors_share_two_corners(a: Cell, b: Cell) {
  claim touches(a, b) == (a.corners().count(corner => b.corners().has(corner)) == 2)
}

pub proof fn an_edge_is_between_the_cells_that_have_its_ends(
  edge: Edge,
  ends: (Corner, Corner),
  a: Cell,
  b: Cell,
) {
  require are_ends_of(edge, ends.0, ends.1)
  claim is_between(edge, a, b) == (a != b and has_both(a, ends) and has_both(b, ends))

  six_steps(ends.1.q - ends.0.q, ends.1.r - ends.0.r)
}

spec fn are_ends_of(edge: Edge, a: Corner, b: Corner) -> Bool {
  gap(a, b) == 1 and a.q + b.q == edge.q and a.r + b.r == edge.r
}

spec fn has_both(cell: Cell, ends: (Corner, Corner)) -> Bool {
  cell.corners().has(ends.0) and cell.corners().has(ends.1)
}

// Only the six directions are one edge long.
pub proof fn six_steps(q: Int, r: Int) {
  claim (norm(q, r) == 1) == (-1 <= q <= 1 and -1 <= r <= 1 and q != r)
}
