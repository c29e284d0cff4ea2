// SVG path data for things on the grid.
import math { pi }
import ../rules/grid { Cell, Corner, Edge, border }
import ./plane { Frame, center_of, middle_of, nearest_corner, point_of }

pub fn area(cells: [Cell]) -> Text {
  cells.map(cell => "M{cell.corners().map(it => point_of(it).svg()).join("L")}Z").join("")
}

// The cell, shrunk about its center to this share of its size.
pub fn inset(cell: Cell, share: F64) -> Text {
  "M{cell.corners().map(it => center_of(cell).toward(point_of(it), share).svg()).join("L")}Z"
}

pub fn outline(cells: [Cell]) -> Text { border(cells).map(line).join("") }

pub fn lines(edges: [Edge]) -> Text { edges.map(edge => line(edge.ends())).join("") }

// Lines of no length, which a round cap makes into dots.
pub fn dots(corners: [Corner]) -> Text { corners.map(corner => line((corner, corner))).join("") }

fn line(ends: (Corner, Corner)) -> Text { "M{point_of(ends.0).svg()}L{point_of(ends.1).svg()}" }

// The grid's lines, far enough out to fill the frame.
pub fn backdrop(frame: Frame) -> Text {
  Corner { q, r } = nearest_corner(frame.middle)
  reach = (frame.side / plane.edge_length).to_int_clamped()
  var path = ""
  for i in -reach..=reach {
    path += line((Corner { q: q - reach, r: r + i }, Corner { q: q + reach, r: r + i }))
    path += line((Corner { q: q + i, r: r - reach }, Corner { q: q + i, r: r + reach }))
    path += line(
      (Corner { q: q + i + reach, r: r - reach }, Corner { q: q + i - reach, r: r + reach })
    )
  }

  path
}

// An arrowhead at the frame's edge, which points to a cell that's out of view.
pub fn pointer_to(cell: Cell, frame: Frame) -> Text {
  tip = frame.edge_toward(center_of(cell), 8.0)
  back = frame.middle.minus(tip).with_length(28.0)
  "M{tip.svg()}L{tip.plus(back.turned(0.4)).svg()}L{tip.plus(back.turned(-0.4)).svg()}Z"
}

// Fine hairs along the outline, which lean away from the middle.
pub fn bristles(cells: [Cell]) -> Text {
  middle = middle_of(cells)
  var path = ""
  for side, (from, to) in border(cells) {
    (start, end) = (point_of(from), point_of(to))
    outward = end.minus(start).turned(-pi / 2.0)
    for hair in 0..7 {
      root = start.toward(end, (F64(hair) + 0.5) / 7.0)
      length = 15.0 + 3.5 * F64((side * 2 + hair * 3) % 5)
      lean = outward.plus(root.minus(middle).with_length(80.0))
      path += "M{root.svg()}l{lean.with_length(length).svg()}"
    }
  }

  path
}
