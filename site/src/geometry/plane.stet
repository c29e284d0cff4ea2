// Where the grid lies in a drawing, whose y runs down.
import ../rules/grid { Cell, Corner, Edge }

pub const edge_length = 100.0
const row_height = edge_length * 0.75.sqrt()

pub data Point { x: F64, y: F64 }

pub fn Point.plus(self, other: Point) -> Point { Point { x: @x + other.x, y: @y + other.y } }
pub fn Point.minus(self, other: Point) -> Point { Point { x: @x - other.x, y: @y - other.y } }
pub fn Point.times(self, factor: F64) -> Point { Point { x: @x * factor, y: @y * factor } }
pub fn Point.distance_to(self, other: Point) -> F64 { (@x - other.x).hypot(@y - other.y) }
pub fn Point.with_length(self, length: F64) -> Point { @times(length / @x.hypot(@y)) }

pub fn Point.toward(self, other: Point, share: F64) -> Point {
  @plus(other.minus(self).times(share))
}

// The angle is in radians, clockwise.
pub fn Point.turned(self, angle: F64) -> Point {
  Point { x: @x * angle.cos() - @y * angle.sin(), y: @x * angle.sin() + @y * angle.cos() }
}

pub fn Point.svg(self) -> Text { "{@x.to_fixed(1)} {@y.to_fixed(1)}" }

fn along_axes(q: Int, r: Int) -> Point {
  Point { x: (F64(q) + F64(r) / 2.0) * edge_length, y: F64(r) * row_height }
}

pub fn point_of(corner: Corner) -> Point { along_axes(corner.q, corner.r) }
pub fn center_of(cell: Cell) -> Point { middle_of([cell]) }

pub fn middle_of(cells: [Cell]) -> Point {
  along_axes(cells.sum(cell => cell.q), cells.sum(cell => cell.r)).times(1.0 / F64(3 * cells.size))
}

// How far along each axis the point is.
fn Point.on_axes(self) -> (F64, F64) {
  r = @y / row_height
  (@x / edge_length - r / 2.0, r)
}

pub fn nearest_corner(point: Point) -> Corner {
  (q, r) = point.on_axes()

  // Rounding along slanted axes can be one corner out.
  guess = Corner { q: q.round().to_int_clamped(), r: r.round().to_int_clamped() }
  ([guess] + guess.neighbors()).min_by(corner => point_of(corner).distance_to(point)) else guess
}

// The corners that a straight move comes within reach of, in order. It looks at points along the
// way, so it may miss one that it barely grazes.
pub fn corners_passed(from: Point, to: Point, reach: F64) -> List<Corner> {
  steps = max(1, (20.0 * from.distance_to(to) / edge_length).ceil().to_int_clamped())
  var passed = List<Corner>()
  for step in 1..=steps {
    point = from.toward(to, F64(step) / F64(steps))
    corner = nearest_corner(point)
    is_in_reach = point_of(corner).distance_to(point) < reach
    if is_in_reach and passed.last() != corner { passed.push(corner) }
  }

  passed
}

pub fn nearest_edge(point: Point) -> Edge {
  corner = nearest_corner(point)
  other = corner.neighbors().min_by(it => point_of(it).distance_to(point))
  corner.edge_to(other else panic("a corner has six neighbors"))
}

pub fn cell_at(point: Point) -> Cell {
  (q, r) = point.on_axes()
  offset = if (q - q.floor()) + (r - r.floor()) < 1.0 { 1 } else { 2 }
  Cell { q: 3 * q.floor().to_int_clamped() + offset, r: 3 * r.floor().to_int_clamped() + offset }
}

// Each cell that a straight move goes through, in order, however little of it.
pub fn cells_crossed(from: Point, to: Point) -> List<Cell> {
  ((q, r), (to_q, to_r)) = (from.on_axes(), to.on_axes())

  // The grid's lines are where q, r or their sum is whole. These are the shares of the move there.
  var shares: List<F64> = [0.0, 1.0]
  for (start, end) in [(q, to_q), (r, to_r), (q + r, to_q + to_r)] {
    for line in min(start, end).floor().to_int_clamped() + 1
        ..max(start, end).ceil().to_int_clamped() {
      shares.push((F64(line) - start) / (end - start))
    }
  }

  shares.sort_with((a, b) => a < b)
  var cells = List<Cell>()
  for i in 1..shares.size {
    // Three lines meet at a dot, with no cell between them.
    if shares[i] - shares[i - 1] < 1e-9 { continue }
    cells.push(cell_at(from.toward(to, (shares[i - 1] + shares[i]) / 2.0)))
  }

  cells
}

// The square of the drawing that's in view.
pub data Frame { middle: Point, side: F64 }

pub fn Frame.around(cells: [Cell], margin: F64 = 65.0) -> Frame {
  points = grid.corners_of(cells).map(point_of)
  var low = points[0], high = points[0]
  for point in points {
    low = Point { x: min(low.x, point.x), y: min(low.y, point.y) }
    high = Point { x: max(high.x, point.x), y: max(high.y, point.y) }
  }

  Frame { middle: low.toward(high, 0.5), side: max(high.x - low.x, high.y - low.y) + 2.0 * margin }
}

pub fn Frame.has(self, point: Point) -> Bool {
  max((point.x - @middle.x).abs(), (point.y - @middle.y).abs()) < @side / 2.0
}

// Where a line from the middle to a point that's out of view comes this close to the frame's edge.
pub fn Frame.edge_toward(self, point: Point, margin: F64) -> Point {
  away = point.minus(@middle)
  @middle.toward(point, (@side / 2.0 - margin) / max(away.x.abs(), away.y.abs()))
}

pub fn Frame.toward(self, other: Frame, share: F64) -> Frame {
  Frame { middle: @middle.toward(other.middle, share), side: @side + (other.side - @side) * share }
}

// The point that's these shares of the way across and down.
pub fn Frame.point_at(self, across: F64, down: F64) -> Point {
  @middle.plus(Point { x: across - 0.5, y: down - 0.5 }.times(@side))
}

pub fn Frame.view_box(self) -> Text {
  "{@point_at(0.0, 0.0).svg()} {@side.to_fixed(1)} {@side.to_fixed(1)}"
}
