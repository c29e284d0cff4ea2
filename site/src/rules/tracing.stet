// Turns a sketch into a cut, and a verdict into a sketch.
import ./coats { are_coated, cells_colored }
import ./cut { Cut }
import ./fit { covers, lands_in }
import ./grid { Cell }
import ./motion { Motion, lands, undoes }
import ./placing { overlaps }
import ./pieces {
  Piece, are_parts_of, borders_of, borders_split_off_the_parts, is_one_piece, one_piece,
}
import ./races { Race }
import ./sketch { Sketch }
import ./verdict {
  Verdict, a_win_coincides, are_identical, coincide, coinciding_is_closest, copies_are_identical,
  is_closest, is_closest_fit, is_copy_of,
}
import ./winning { cut_along, ends_as_wanted, is_valid }

part proofs/tracing

// A sketch is `scattered` if all that's wrong is that its shading isn't in one piece.
pub type Readiness = unfinished | scattered | ready

// Whether every sheet is laid, each of the outline's cells has one color, and no other has any.
spec fn fills_outline(sketch: Sketch) -> Bool {
  (every placing in sketch.placings { placing is not none })
    and (every cell: Cell { sketch.is_colored(cell) == sketch.race.shape.has(cell) })
    and every cell: Cell { not sketch.has_several_colors(cell) }
}

// Whether the shading and its copies divide the outline into connected hedgehogs.
spec fn divides_outline(sketch: Sketch) -> Bool {
  fills_outline(sketch) and is_one_piece(sketch.shading)
}

// Whether each laid sheet has a copy of every shaded cell in the outline.
spec fn copies_are_whole(sketch: Sketch) -> Bool {
  every placing in sketch.placings {
    if placing is some(motion) {
      every cell in sketch.shading { lands_in(motion, cell, sketch.race.shape) }
    }
  }
}

spec fn is_color(piece: Piece, sketch: Sketch, color: Int) -> Bool {
  every cell: Cell { piece.cells.has(cell) == sketch.has_color(cell, color) }
}

pub fn readiness(sketch: Sketch) -> Readiness {
  claim (result == :ready) == divides_outline(sketch)
  claim (result == :unfinished) == not fills_outline(sketch)

  is_laid = sketch.placings.all(placing => placing is not none)
  (clashes, bare) = (sketch.clashes(), sketch.bare())
  prove clashes.is_empty() or clashes.has(clashes[0])
  prove bare.is_empty() or bare.has(bare[0])
  if not (is_laid and clashes.is_empty() and bare.is_empty()) { return :unfinished }
  if one_piece(sketch.shading) is none { :scattered } else { :ready }
}

// A fresh outline, cut along the borders between the colors. The knife refuses those that are on
// the outline itself.
pub fn cut_out(sketch: Sketch) -> Cut? {
  claim (result is not none) == divides_outline(sketch)
  claim if result is some(cut) {
    cut.race == sketch.race and cut.is_solved() and every piece in cut.pieces {
      any color in 0..sketch.race.hedgehogs { is_color(piece, sketch, color) }
    }
  }

  claim result is none or copies_are_whole(sketch)

  if readiness(sketch) != :ready { return none }
  wanted = hedgehogs(sketch, try one_piece(sketch.shading))
  edges = borders_of(wanted)
  cut = cut_along(sketch.race, edges)
  proof borders_split_off_the_parts(wanted, sketch.race.shape, edges)
  proof ends_as_wanted(sketch.race, edges, wanted, cut.edges, cut.pieces)
  cut
}

// After Cut it out, every cell keeps its color, and each piece goes back the way that its sheet was
// laid.
pub proof fn cutting_out_keeps_the_sketch(sketch: Sketch, cut: Cut, verdict: Verdict) {
  require cut_out(sketch) == cut and cut.verdict(sketch) == verdict
  claim verdict.layers.size == sketch.race.hedgehogs and every color, layer in verdict.layers {
    every cell: Cell { layer.cells.has(cell) == sketch.has_color(cell, color) }
  }

  claim verdict.layers[0].motion == Motion {} and every at, placing in sketch.placings {
    placing is some(motion) and undoes(verdict.layers[at + 1].motion, motion)
  }

  colors_get_their_coats(sketch, cut.pieces, verdict.pieces)
  own_fit_is_closest(sketch, sketch.own_fit(), verdict.pieces)
}

fn hedgehogs(sketch: Sketch, gold: Piece) -> List<Piece> {
  proved require fills_outline(sketch) and is_color(gold, sketch, 0)
  claim is_valid(result, sketch.race) and are_parts_of(result, sketch.race.shape)
  claim every color, piece in result { is_color(piece, sketch, color) }
  claim copies_are_whole(sketch)

  placings = [Motion {}] + sketch.placings.map(placing => placing else panic("every sheet is laid"))
  pieces = placings.map(placing => gold.moved(placing))
  prove every color, piece in pieces { is_copy_of(piece, gold.cells, placings[color]) }
  prove every color, piece in pieces { is_color(piece, sketch, color) } by {
    a_copy_is_a_color(sketch, gold, placings[color], piece, color)
  }

  proof colors_are_parts(sketch, pieces)
  prove every at, placing in sketch.placings {
    if placing is some(motion) {
      every cell in sketch.shading { lands_in(motion, cell, sketch.race.shape) }
    }
  } by {
    a_copy_is_whole(sketch, gold, placings[at + 1], pieces[at + 1])
  }

  prove every i, a in pieces {
    every j, b in pieces { are_identical(a, b) }
  } by {
    copies_are_identical(gold.cells, a, placings[i], b, placings[j])
  }

  pieces
}

// The verdict lays each piece on the gold one, so each sheet has to go the opposite way.
pub fn traced(cut: Cut, verdict: Verdict) -> Sketch {
  proved require cut.is_finished() and is_permutation(verdict.pieces, cut.pieces)
  proved require is_closest(verdict, verdict.pieces)
  claim result.race == cut.race and is_color(verdict.pieces[0], result, 0)

  // The page only traces failures. This shows that the pencil and the paper can make any valid cut.
  claim if verdict.is_win() {
    divides_outline(result)
      and every color, piece in verdict.pieces { is_color(piece, result, color) }
  }

  gold = verdict.pieces[0]
  var sketch = shaded_in(gold, cut.race)
  for sheet in 0..cut.race.hedgehogs - 1 {
    motion = verdict.layers[sheet + 1].motion
    placing = motion.reversed()
    prove if verdict.is_win() {
      is_copy_of(verdict.pieces[sheet + 1], gold.cells, placing)
        and overlaps(placing, cut.race.shape)
    } by {
      a_win_coincides(verdict, verdict.pieces, sheet + 1)
      the_way_back_makes_a_copy(gold, verdict.pieces[sheet + 1], motion, placing, cut.race.shape)
    }

    sketch.lay(sheet, placing)
  }

  prove if verdict.is_win() {
    divides_outline(sketch)
      and every color, piece in verdict.pieces { is_color(piece, sketch, color) }
  } by {
    copies_divide_the_outline(sketch, verdict.pieces)
  }

  sketch
}

fn shaded_in(piece: Piece, race: Race) -> Sketch {
  proved require every cell in piece.cells { race.shape.has(cell) }
  claim result.race == race and is_color(piece, result, 0)

  var sketch = Sketch(race)
  for cell in piece.cells { sketch.shade(cell, true) }

  sketch
}
