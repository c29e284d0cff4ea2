// Turns a sketch into a cut, and a verdict into a sketch.
import ./fit { covers }
import ./grid { Cell }
import ./motion { Motion }
import ./pieces {
  Piece, are_parts_of, borders_of, borders_split_off_the_parts, is_one_piece, one_piece,
}
import ./races { Race }
import ./sheet { Sheet }
import ./sketch { Sketch }
import ./verdict { Verdict, are_identical, copies_are_identical, is_copy_of }
import ./winning { cut_along, ends_as_wanted, is_valid }

part proofs/tracing

// A sketch is `scattered` if all that's wrong is that its shading isn't in one piece.
pub type Readiness = unfinished | scattered | ready

// Whether every sheet is laid, each of the outline's cells has one color, and no other has any.
spec fn fills_outline(sketch: Sketch) -> Bool {
  (every paper in sketch.papers { paper is not none })
    and (every cell: Cell { sketch.is_colored(cell) == sketch.race.shape.has(cell) })
    and every cell: Cell { not sketch.has_several_colors(cell) }
}

// Whether the shading and its copies divide the outline into connected hedgehogs.
spec fn divides_outline(sketch: Sketch) -> Bool {
  fills_outline(sketch) and is_one_piece(sketch.shading)
}

spec fn is_color(piece: Piece, sketch: Sketch, color: Int) -> Bool {
  every cell: Cell { piece.cells.has(cell) == sketch.has_color(cell, color) }
}

pub fn readiness(sketch: Sketch) -> Readiness {
  claim (result == :ready) == divides_outline(sketch)
  claim (result == :unfinished) == not fills_outline(sketch)

  is_laid = sketch.papers.all(paper => paper is not none)
  (clashes, bare) = (sketch.clashes(), sketch.bare())
  prove clashes.is_empty() or clashes.has(clashes[0])
  prove bare.is_empty() or bare.has(bare[0])
  if not (is_laid and clashes.is_empty() and bare.is_empty()) { return :unfinished }
  if one_piece(sketch.shading) is none { :scattered } else { :ready }
}

// A fresh outline, cut along the borders between the colors. The knife refuses those that are on
// the outline itself.
pub fn cut_out(sketch: Sketch) -> Sheet? {
  claim (result is not none) == divides_outline(sketch)
  claim if result is some(sheet) {
    sheet.race == sketch.race and sheet.is_solved() and every piece in sheet.pieces {
      any color in 0..sketch.race.hedgehogs { is_color(piece, sketch, color) }
    }
  }

  if readiness(sketch) != :ready { return none }
  wanted = hedgehogs(sketch, try one_piece(sketch.shading))
  edges = borders_of(wanted)
  sheet = cut_along(sketch.race, edges)
  proof borders_split_off_the_parts(wanted, sketch.race.shape, edges)
  proof ends_as_wanted(sketch.race, edges, wanted, sheet.cut, sheet.pieces)
  sheet
}

fn hedgehogs(sketch: Sketch, gold: Piece) -> List<Piece> {
  proved require fills_outline(sketch) and is_color(gold, sketch, 0)
  claim is_valid(result, sketch.race) and are_parts_of(result, sketch.race.shape)
  claim every color, piece in result { is_color(piece, sketch, color) }

  lies = [Motion {}] + sketch.papers.map(paper => paper else panic("every sheet is laid"))
  pieces = lies.map(lie => gold.moved(lie))
  prove every color, piece in pieces { is_copy_of(piece, gold.cells, lies[color]) }
  prove every color in 1..lies.size { sketch.papers[color - 1] == lies[color] }
  prove every color, piece in pieces { is_color(piece, sketch, color) } by {
    a_copy_is_a_color(sketch, gold, lies[color], piece, color)
  }

  proof colors_are_parts(sketch, pieces)
  prove every i, a in pieces {
    every j, b in pieces { are_identical(a, b) }
  } by {
    copies_are_identical(gold.cells, a, lies[i], b, lies[j])
  }

  pieces
}

// The verdict lays each piece on the gold one, so each sheet has to go the opposite way.
pub fn traced(race: Race, verdict: Verdict) -> Sketch {
  var sketch = Sketch(race)
  for cell in verdict.layers[0].cells { sketch.shade(cell, true) }
  for paper, layer in verdict.layers[1..] { sketch.lay(paper, layer.motion.reversed()) }
  sketch
}
