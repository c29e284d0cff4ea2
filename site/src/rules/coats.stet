// Which piece of a finished cut is gold, which is teal and which is plum.
import ./grid { Cell }
import ./pieces { Piece }
import ./sketch { Sketch }

// The pieces in the order of their coats.
pub fn coated(pieces: [Piece], sketch: Sketch) -> List<Piece> {
  proved require 2 <= pieces.size <= 3

  colors = sketch.colors()
  var rest = pieces.list()
  gold = rest.remove(fullest(rest, colors[0]))
  teal = rest.remove(fullest(rest, colors[1]))
  [gold, teal] + rest
}

// The first of the pieces that have most of these cells.
fn fullest(pieces: [Piece], cells: [Cell]) -> Int {
  pieces.find_max_by(piece => piece.cells.count(cell => cells.has(cell)))
    else panic("there's a piece for each coat")
}
