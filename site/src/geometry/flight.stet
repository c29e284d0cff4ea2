// The way that a piece travels, from where it was cut to where its motion puts it.
import math { pi }
import ../rules/grid { Cell }
import ../rules/motion { Motion, Pose }
import ./plane { Point, middle_of }

// Where a drawing's two axes and its origin go.
pub data Transform { across: Point, down: Point, origin: Point }

pub fn Transform.apply(self, point: Point) -> Point {
  @origin.plus(@across.times(point.x)).plus(@down.times(point.y))
}

pub fn Transform.svg(self) -> Text {
  axes = [@across.x, @across.y, @down.x, @down.y].map(number => number.to_fixed(4))
  "matrix({axes.join(" ")} {@origin.svg()})"
}

// `time` runs from 0 to 1. A piece looks larger while it's in the air.
pub fn in_flight(cells: [Cell], motion: Motion, time: F64) -> Transform {
  size = 1.0 + 0.1 * height(time)
  start = middle_of(cells)
  end = middle_of(cells.map(cell => motion.move(cell)))
  about_middle = Transform {
    across: partly_posed(Point { x: size, y: 0.0 }, motion.pose, eased(time)),
    down: partly_posed(Point { x: 0.0, y: size }, motion.pose, eased(time)),
    origin: start.toward(end, eased(time)),
  }

  Transform { ..about_middle, origin: about_middle.apply(start.times(-1.0)) }
}

pub fn height(time: F64) -> F64 { (pi * eased(time)).sin() }
pub fn eased(time: F64) -> F64 { (1.0 - (pi * time).cos()) / 2.0 }

// The layers fly one after another, so each has its own part of the whole time. The first, which
// doesn't move, has always landed.
pub fn time_for_layer(time: F64, layer: Int, layer_count: Int) -> F64 {
  (time * F64(layer_count - 1) - F64(layer - 1)).clamp(0.0, 1.0)
}

// A flip and a turn together are a single flip about a slanted line. Seen from above, each point
// of a piece that's turning over goes straight to its mirror image.
fn partly_posed(point: Point, pose: Pose, share: F64) -> Point {
  shortest = if pose.turns > 3 { pose.turns - 6 } else { Int(pose.turns) }
  angle = F64(shortest) * pi / 3.0
  if not pose.is_flipped { return point.turned(angle * share) }
  point.toward(Point { x: point.x, y: -point.y }.turned(angle), share)
}
