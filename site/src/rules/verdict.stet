// What the hare makes of a cut: the pieces are stacked, and he looks for cells that stick out.
//
// A cell is matched if every other piece has a cell in the same place, and is left over otherwise.
// A place that has any leftovers is shown as one red triangle.
import ./fit {
  DoubleFit, Fit, best_double_fit, best_fit, covers, double_fit_for, fit_for, lands_in, lands_on,
  spill, under,
}
import ./grid { Cell }
import ./motion { Motion, a_motion_leads_between_any_two, lands, leads_between }
import ./pieces { Piece, have_same_cells }

part proofs/verdict

const stay = Motion {}

// One piece in the stack. Its cells and its leftovers are where they were before it moved.
pub data Layer { cells: List<Cell>, motion: Motion, leftovers: List<Cell> }

pub fn Layer.landed(self) -> List<Cell> { @cells.map(cell => @motion.move(cell)) }

// Each piece has a layer, and both lists are in the order of the coats. The first layer stays where
// it is, and the others are laid over it.
pub type Verdict {
  pub readonly pieces: List<Piece>,
  pub readonly layers: List<Layer>,
  pub readonly mismatches: Int,
}
  claim @mismatches == @layers.sum(layer => layer.leftovers.size)

pub fn Verdict.is_win(self) -> Bool { @mismatches == 0 }

// The judge is only given the pieces, so it can't favor the cut that was planned.
pub fn judge(pieces: [Piece]) -> Verdict {
  proved require 2 <= pieces.size <= 3

  // No valid cut ever loses, and no other cut ever wins.
  claim result.is_win() == are_all_identical(pieces)
  claim result.pieces == pieces and is_closest(result, pieces)

  match pieces {
    [a, b] => judge_twins(a, b)
    [a, b, c] => judge_triplets(a, b, c)
    else => panic("hedgehogs come in twos and threes")
  }
}

// `motions` has one for each piece but the first. They're only taken if no others are closer.
pub fn judge_preferring(pieces: [Piece], motions: [Motion]) -> Verdict {
  proved require 2 <= pieces.size <= 3
  claim result.is_win() == are_all_identical(pieces)
  claim result.pieces == pieces and is_closest(result, pieces)
  claim if is_closest_fit(motions, pieces) {
    result.moves_by(motions)
  } else {
    result == judge(pieces)
  }

  closest = judge(pieces)
  match (pieces, motions) {
    ([a, b], [for_b]) => twins_as_close(closest, a, b, for_b) else closest
    ([a, b, c], [for_b, for_c]) => triplets_as_close(closest, a, b, for_b, c, for_c) else closest
    else => closest
  }
}

fn twins_as_close(closest: Verdict, a: Piece, b: Piece, for_b: Motion) -> Verdict? {
  proved require is_closest_for_twins(closest, a, b)
  claim (result is not none) == is_closest_fit([for_b], [a, b])
  claim if result is some(own) {
    own.pieces == [a, b]
      and own.moves_by([for_b])
      and own.mismatches == closest.mismatches
      and is_closest_for_twins(own, a, b)
  }

  own = stack_twins(a, b, fit_for(a.cells, b.cells, for_b))
  if own.mismatches == closest.mismatches { own } else { none }
}

fn triplets_as_close(
  closest: Verdict,
  a: Piece,
  b: Piece,
  for_b: Motion,
  c: Piece,
  for_c: Motion,
) -> Verdict? {
  proved require is_closest_for_triplets(closest, a, b, c)
  claim (result is not none) == is_closest_fit([for_b, for_c], [a, b, c])
  claim if result is some(own) {
    own.pieces == [a, b, c]
      and own.moves_by([for_b, for_c])
      and own.mismatches == closest.mismatches
      and is_closest_for_triplets(own, a, b, c)
  }

  (best_b, best_c) = (closest.layers[1].motion, closest.layers[2].motion)
  best = double_fit_for(a.cells, b.cells, best_b, c.cells, best_c)
  own = double_fit_for(a.cells, b.cells, for_b, c.cells, for_c)
  proof count_triplets(a, b, best_b, c, best_c)
  proof count_triplets(a, b, for_b, c, for_c)
  proof count_reds(a, b, best_b, c, best_c)
  proof count_reds(a, b, for_b, c, for_c)
  proof counts_its_own_fit(closest, a, b, c)
  if own.covered.size != best.covered.size or own.spilled != best.spilled { return none }
  stack_triplets(a, b, c, own)
}

fn judge_twins(a: Piece, b: Piece) -> Verdict {
  claim result.pieces == [a, b] and is_closest_for_twins(result, a, b)
  claim result.is_win() == are_identical(a, b)

  proof twins_add_up(a, b)
  stack_twins(a, b, best_fit(a.cells, b.cells))
}

fn judge_triplets(a: Piece, b: Piece, c: Piece) -> Verdict {
  claim result.pieces == [a, b, c] and is_closest_for_triplets(result, a, b, c)
  claim result.is_win() == (are_identical(a, b) and are_identical(a, c))

  proof triplets_add_up(a, b, c)
  stack_triplets(a, b, c, best_double_fit(a.cells, b.cells, c.cells))
}

fn stack_twins(a: Piece, b: Piece, fit: Fit) -> Verdict {
  (bottom, top) = (layer(a, stay, fit.covered), layer(b, fit.motion, fit.covered))
  mismatches = bottom.leftovers.size + top.leftovers.size
  Verdict { pieces: [a, b], layers: [bottom, top], mismatches }
}

fn stack_triplets(a: Piece, b: Piece, c: Piece, fit: DoubleFit) -> Verdict {
  bottom = layer(a, stay, fit.covered)
  (middle, top) = (layer(b, fit.first, fit.covered), layer(c, fit.second, fit.covered))
  mismatches = bottom.leftovers.size + middle.leftovers.size + top.leftovers.size
  Verdict { pieces: [a, b, c], layers: [bottom, middle, top], mismatches }
}

fn layer(piece: Piece, motion: Motion, matched: [Cell]) -> Layer {
  claim result.motion == motion and shows(result, piece, matched)

  var leftovers = List<Cell>()
  for at, cell in piece.cells {
    invariant leftovers == strays(piece.cells[..at], motion, matched)

    if not matched.has(motion.move(cell)) { leftovers.push(cell) }
  }

  Layer { cells: piece.cells, motion, leftovers }
}

pub spec fn are_all_identical(pieces: [Piece]) -> Bool {
  every i in 1..pieces.size { are_identical(pieces[0], pieces[i]) }
}

// The rule in the spec: they coincide cell for cell after some slide, turn or flip.
pub spec fn are_identical(a: Piece, b: Piece) -> Bool {
  any motion: Motion { coincide(a, b, motion) }
}

pub spec fn coincide(a: Piece, b: Piece, motion: Motion) -> Bool {
  (every cell in a.cells { covers(b.cells, motion, cell) })
    and every cell in b.cells { lands_in(motion, cell, a.cells) }
}

// Whether the piece is just where the motion puts these cells.
pub spec fn is_copy_of(piece: Piece, cells: [Cell], motion: Motion) -> Bool {
  (every cell: Cell { piece.cells.has(cell) == covers(cells, motion, cell) })
    and every cell in cells { lands_in(motion, cell, piece.cells) }
}

// The cells that the motion doesn't carry onto a matched place.
spec fn strays(cells: [Cell], motion: Motion, matched: [Cell]) -> [Cell] {
  cells.filter(cell => not lands_in(motion, cell, matched))
}

// Whether the layer is this piece, and its leftovers are just the cells that aren't matched.
spec fn shows(layer: Layer, piece: Piece, matched: [Cell]) -> Bool {
  layer.cells == piece.cells and layer.leftovers == strays(piece.cells, layer.motion, matched)
}

// Whether the verdict marks the right cells, and no slide, turn or flip would leave fewer. For
// triplets, none that leaves as many turns fewer triangles red.
pub spec fn is_closest(verdict: Verdict, pieces: [Piece]) -> Bool {
  match pieces {
    [a, b] => is_closest_for_twins(verdict, a, b)
    [a, b, c] => is_closest_for_triplets(verdict, a, b, c)
    else => false
  }
}

spec fn is_closest_for_twins(verdict: Verdict, a: Piece, b: Piece) -> Bool {
  [bottom, top] = verdict.layers else return false
  matched = under(a.cells, b.cells, top.motion)
  bottom.motion == stay
    and shows(bottom, a, matched)
    and shows(top, b, matched)
    and every motion: Motion { verdict.mismatches <= twin_mismatches(a, b, motion) }
}

spec fn is_closest_for_triplets(verdict: Verdict, a: Piece, b: Piece, c: Piece) -> Bool {
  [bottom, middle, top] = verdict.layers else return false
  matched = under(under(a.cells, b.cells, middle.motion), c.cells, top.motion)
  bottom.motion == stay
    and shows(bottom, a, matched)
    and shows(middle, b, matched)
    and shows(top, c, matched)
    and every for_b: Motion {
      every for_c: Motion {
        verdict.mismatches <= triplet_mismatches(a, b, for_b, c, for_c)
          and if verdict.mismatches == triplet_mismatches(a, b, for_b, c, for_c) {
            red_triangles(a, b, middle.motion, c, top.motion)
              <= red_triangles(a, b, for_b, c, for_c)
          }
      }
    }
}

pub spec fn Verdict.moves_by(self, motions: [Motion]) -> Bool {
  @layers.size == motions.size + 1
    and every at, motion in motions { @layers[at + 1].motion == motion }
}

// Whether there's a motion for each piece but the first, and no others would leave fewer cells
// over, or for triplets, as many in fewer red triangles.
pub spec fn is_closest_fit(motions: [Motion], pieces: [Piece]) -> Bool {
  match (pieces, motions) {
    ([a, b], [for_b]) => every other: Motion {
      twin_mismatches(a, b, for_b) <= twin_mismatches(a, b, other)
    }
    ([a, b, c], [for_b, for_c]) => every other_b: Motion {
      every other_c: Motion {
        lead =
          triplet_mismatches(a, b, other_b, c, other_c) - triplet_mismatches(a, b, for_b, c, for_c)
        lead > 0
          or lead == 0
            and red_triangles(a, b, for_b, c, for_c) <= red_triangles(a, b, other_b, c, other_c)
      }
    }
    else => false
  }
}

pub spec fn twin_mismatches(a: Piece, b: Piece, motion: Motion) -> Int {
  matched = under(a.cells, b.cells, motion)
  strays(a.cells, stay, matched).size + strays(b.cells, motion, matched).size
}

spec fn triplet_mismatches(a: Piece, b: Piece, for_b: Motion, c: Piece, for_c: Motion) -> Int {
  matched = under(under(a.cells, b.cells, for_b), c.cells, for_c)
  strays(a.cells, stay, matched).size
    + strays(b.cells, for_b, matched).size
    + strays(c.cells, for_c, matched).size
}

// The places that have a leftover. One that has two is only counted for the lower layer.
spec fn red_triangles(a: Piece, b: Piece, for_b: Motion, c: Piece, for_c: Motion) -> Int {
  matched = under(under(a.cells, b.cells, for_b), c.cells, for_c)
  bottom = strays(a.cells, stay, matched)
  (middle, top) = (strays(b.cells, for_b, matched), strays(c.cells, for_c, matched))
  bottom.size
    + middle.count(cell => not lands_on(for_b, cell, bottom, stay))
    + top.count(
      cell => not lands_on(for_c, cell, bottom, stay) and not lands_on(for_c, cell, middle, for_b)
    )
}
