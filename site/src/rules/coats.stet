// Which piece of a finished cut is gold, which is teal and which is plum.
import ./pieces { Piece }
import ./sketch { Sketch }

pub spec fn cells_colored(piece: Piece, sketch: Sketch, color: Int) -> Int {
  piece.cells.count(cell => sketch.has_color(cell, color))
}

// Whether one piece has more cells of the color than the other, or as many and doesn't come later.
spec fn outranks(pieces: [Piece], one: Int, other: Int, sketch: Sketch, color: Int) -> Bool {
  lead = cells_colored(pieces[one], sketch, color) - cells_colored(pieces[other], sketch, color)
  lead > 0 or lead == 0 and one <= other
}

// Whether the first of `order` has the most gold cells, and the second the most teal of the rest.
pub spec fn are_coated(order: [Piece], pieces: [Piece], sketch: Sketch) -> Bool {
  any gold in 0..pieces.size {
    any teal in 0..pieces.size {
      gold != teal
        and order[0] == pieces[gold]
        and order[1] == pieces[teal]
        and every other in 0..pieces.size {
          outranks(pieces, gold, other, sketch, 0)
            and (other == gold or outranks(pieces, teal, other, sketch, 1))
        }
    }
  }
}

// The pieces in the order of their coats.
pub fn coated(pieces: [Piece], sketch: Sketch) -> List<Piece> {
  proved require 2 <= pieces.size <= 3
  claim is_permutation(result, pieces) and are_coated(result, pieces, sketch)
  claim if sketch.shading.is_empty() { result == pieces }

  gold = fullest(pieces, sketch, 0)
  var rest = pieces.list()
  rest.remove(gold)
  teal = fullest(rest, sketch, 1)
  spec teal_at = if teal < gold { teal } else { teal + 1 }
  prove every other in 0..pieces.size {
    outranks(pieces, gold, other, sketch, 0)
      and (other == gold or outranks(pieces, teal_at, other, sketch, 1))
  } by {
    if other != gold {
      prove outranks(rest, teal, if other < gold { other } else { other - 1 }, sketch, 1)
    }
  }

  [pieces[gold], rest.remove(teal)] + rest
}

// The first of the pieces that have most of this color.
fn fullest(pieces: [Piece], sketch: Sketch, color: Int) -> Int {
  proved require 0 <= color < 2
  claim 0 <= result < pieces.size
    and every other in 0..pieces.size { outranks(pieces, result, other, sketch, color) }
  claim if sketch.shading.is_empty() { result == 0 }

  cells = sketch.colors()[color]
  prove if sketch.shading.is_empty() {
    every piece in pieces { cells_colored(piece, sketch, color) == 0 }
  }

  pieces.find_max_by(piece => piece.cells.count(cell => cells.has(cell)))
    else panic("there's a piece for each coat")
}
