// Finds the hedgehog in any piece: where its face is, and how its quills lie.
import math { pi }
import ../rules/grid { Cell, Corner, border, corners_of, length_squared }
import ../rules/motion { Motion }
import ./flight { Transform }
import ./plane { Point, center_of, middle_of, point_of }

const face_length = 125.0

// These read the same both ways, so that a flipped hedgehog hides its twin exactly.
const quill_lengths = [28.0, 42.0, 32.0, 42.0, 28.0]

pub data Anatomy { cells: List<Cell>, nose: Point, eye: Point, face: List<Cell> }

// Ties are settled by where the motion lands the piece, so that identical pieces get identical
// faces.
pub fn Anatomy.new(cells: [Cell], motion: Motion) -> Anatomy {
  nose = point_of(nose_of(cells, motion))
  face = cells.filter(cell => center_of(cell).distance_to(nose) < face_length)
  Anatomy { cells, nose, eye: nose.toward(middle_of(face), 1.1), face }
}

// The nose is the sharpest corner, and of those the farthest out.
fn nose_of(cells: [Cell], motion: Motion) -> Corner {
  tip = corners_of(cells).min_by(corner => {
    bluntness = cells.count(cell => cell.corners().has(corner))
    distance = cells.sum(cell => length_squared(cell.q - 3 * corner.q, cell.r - 3 * corner.r))
    landed = motion.move_corner(corner)
    (bluntness, -distance, landed.q, landed.r)
  })

  tip else panic("a piece has corners")
}

// Path data for spikes along the outline, swept back from the nose.
pub fn Anatomy.quills(self) -> Text {
  var path = ""
  for (from, to) in border(@cells) {
    (start, end) = (point_of(from), point_of(to))
    if start.toward(end, 0.5).distance_to(@nose) < face_length { continue }
    outward = end.minus(start).turned(-pi / 2.0)
    step = end.minus(start).times(1.0 / F64(quill_lengths.size))
    for at, length in quill_lengths {
      (left, right) = (start.plus(step.times(F64(at))), start.plus(step.times(F64(at + 1))))
      root = left.toward(right, 0.5)
      lean = outward.plus(root.minus(@nose).with_length(75.0))
      tip = root.plus(lean.with_length(length))
      path += "M{left.svg()}L{tip.svg()}L{right.svg()}Z"
    }
  }

  path
}

// Stands the hedgehog with its middle at the origin, its nose to the right and its humped side up.
pub fn Anatomy.upright(self) -> Transform {
  middle = middle_of(@cells)
  Point { x, y } = @nose.minus(middle).with_length(1.0)
  depths = @cells.map(cell => center_of(cell).minus(middle)).map(it => x * it.y - y * it.x)
  down = if depths.sum(depth => depth * depth * depth) > 0.0 { -1.0 } else { 1.0 }
  turn = Transform {
    across: Point { x, y: -y * down },
    down: Point { x: y, y: x * down },
    origin: Point { x: 0.0, y: 0.0 },
  }

  Transform { ..turn, origin: turn.apply(middle.times(-1.0)) }
}
