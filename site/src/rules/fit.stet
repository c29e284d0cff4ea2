// Tries every slide, turn and flip, to lay pieces over as much of a target as they can cover.
import ./grid { Cell }
import ./motion { Motion, Pose, all_poses, lands, place }

part proofs/fit

// One way to lay a piece down, the cells of the target that it then covers, and the places outside
// the target that it covers.
pub data Fit { motion: Motion, covered: List<Cell>, outside: List<Cell> }

// One way to lay two pieces down, and the cells of the target that both of them cover. `spilled` is
// how many places outside the target either of them covers.
pub data DoubleFit { first: Motion, second: Motion, covered: List<Cell>, spilled: Int }

pub spec fn covers(piece: [Cell], motion: Motion, cell: Cell) -> Bool {
  any from in piece { lands(motion, from, cell) }
}

// The cells of the target that are under the piece once it has moved.
pub spec fn under(target: [Cell], piece: [Cell], motion: Motion) -> [Cell] {
  target.filter(cell => covers(piece, motion, cell))
}

pub spec fn lands_in(motion: Motion, cell: Cell, places: [Cell]) -> Bool {
  any onto in places { lands(motion, cell, onto) }
}

// Whether the cell lands in the same place as one of the others, which have a motion of their own.
pub spec fn lands_on(motion: Motion, cell: Cell, others: [Cell], for_others: Motion) -> Bool {
  any other in others { place(for_others, other) == place(motion, cell) }
}

// How many places outside the target are under one of the two pieces, or both.
pub spec fn spill(target: [Cell], first: [Cell], a: Motion, second: [Cell], b: Motion) -> Int {
  first.count(cell => not lands_in(a, cell, target))
    + second.count(cell => not lands_in(b, cell, target) and not lands_on(b, cell, first, a))
}

pub fn best_fit(target: [Cell], piece: [Cell]) -> Fit {
  claim result.covered == under(target, piece, result.motion)
  claim every motion: Motion { under(target, piece, motion).size <= result.covered.size }

  all_fits(target, piece).min_by(fit => -fit.covered.size) else fit_for(target, piece, Motion {})
}

// The two motions are chosen together. Each piece's own best fit may cover a different part of the
// target, and so leave more cells without a match. Of the pairs that cover most, this spills least.
pub fn best_double_fit(target: [Cell], first: [Cell], second: [Cell]) -> DoubleFit {
  claim result.covered == under(under(target, first, result.first), second, result.second)
  claim result.spilled == spill(target, first, result.first, second, result.second)
  claim is_best(result, target, first, second)

  // With the best fits first, nearly all the rest can be skipped.
  first_fits = all_fits(target, first).sorted_by(fit => -fit.covered.size)
  second_fits = all_fits(target, second)
  proof pairs_add_up(target, first, first_fits, second, second_fits)
  var best = DoubleFit { first: Motion {}, second: Motion {}, covered: [], spilled: 0 }
  for at, first_fit in first_fits {
    invariant best.covered.is_empty() and best.spilled == 0 or any one in first_fits {
      any other in second_fits { is_pair(best, one, other) }
    }

    invariant every seen in first_fits[..at] { is_as_good_as_all(best, seen, second_fits) }

    if first_fit.covered.size >= best.covered.size { improve(edit best, first_fit, second_fits) }
  }

  if best.covered.is_empty() { panic("any cell can be laid on any other") }
  proof tries_every_pair(best, target, first, first_fits, second, second_fits)
  best
}

// Whether no two motions cover more of the target, or cover as much and spill less.
pub spec fn is_best(best: DoubleFit, target: [Cell], first: [Cell], second: [Cell]) -> Bool {
  every a: Motion {
    every b: Motion {
      is_as_good(
        best,
        under(under(target, first, a), second, b).size,
        spill(target, first, a, second, b),
      )
    }
  }
}

spec fn is_as_good(best: DoubleFit, covered: Int, spilled: Int) -> Bool {
  covered < best.covered.size or covered == best.covered.size and best.spilled <= spilled
}

// Whether the fit has the right cells for its motion.
spec fn is_fit_of(fit: Fit, target: [Cell], piece: [Cell]) -> Bool {
  overhang = piece.filter(cell => not lands_in(fit.motion, cell, target))
  fit.covered == under(target, piece, fit.motion)
    and fit.outside.size == overhang.size
    and every at, cell in overhang { lands(fit.motion, cell, fit.outside[at]) }
}

// Tries one fit of the first piece with each fit of the second.
fn improve(edit best: DoubleFit, first: Fit, seconds: [Fit]) {
  proved require every second in seconds { covered_by(first, second).size <= second.covered.size }
  claim is_as_good_as_all(best, first, seconds)
    and is_as_good(best, (old best).covered.size, (old best).spilled)
  claim best == old best or any second in seconds { is_pair(best, first, second) }

  taken = Set.of(first.outside)
  for at, second in seconds {
    invariant is_as_good_as_all(best, first, seconds[..at])
      and is_as_good(best, (old best).covered.size, (old best).spilled)
    invariant best == old best or any other in seconds { is_pair(best, first, other) }

    if second.covered.size < best.covered.size { continue }
    covered = first.covered.filter(cell => second.covered.has(cell))
    if covered.size < best.covered.size { continue }
    spilled = first.outside.size + second.outside.count(cell => not taken.has(cell))
    if covered.size > best.covered.size or spilled < best.spilled {
      best = DoubleFit { first: first.motion, second: second.motion, covered, spilled }
    }
  }
}

// Whether these are each way of laying the piece down that covers any of the target.
pub spec fn are_all_fits(fits: [Fit], target: [Cell], piece: [Cell]) -> Bool {
  (every fit in fits { is_fit_of(fit, target, piece) }) and every motion: Motion {
    under(target, piece, motion).size == 0 or any fit in fits { fit.motion == motion }
  }
}

pub fn all_fits(target: [Cell], piece: [Cell]) -> List<Fit> {
  claim are_all_fits(result, target, piece)

  touching_motions(target, piece).keys().map(motion => fit_for(target, piece, motion))
}

fn touching_motions(target: [Cell], piece: [Cell]) -> Set<Motion> {
  claim every motion: Motion {
    if meets(target, piece, motion) { result.has(motion) }
  }

  poses = all_poses()
  var motions = Set<Motion>()
  for at, pose in poses {
    invariant every motion: Motion {
      if poses[..at].has(motion.pose) and meets(target, piece, motion) { motions.has(motion) }
    }

    motions.add_all(touching_slides(target, piece, pose))
  }

  motions
}

fn touching_slides(target: [Cell], piece: [Cell], pose: Pose) -> Set<Motion> {
  claim every motion: Motion {
    if motion.pose == pose and meets(target, piece, motion) { result.has(motion) }
  }

  var motions = Set<Motion>()
  for onto in target { motions.extend(slides_onto(onto, piece, pose)) }

  motions
}

fn slides_onto(onto: Cell, piece: [Cell], pose: Pose) -> List<Motion> {
  claim every motion: Motion {
    if motion.pose == pose and covers(piece, motion, onto) { result.has(motion) }
  }

  piece.filter_map(from => pose.carrying(from, onto))
}

spec fn meets(target: [Cell], piece: [Cell], motion: Motion) -> Bool {
  any cell in target { covers(piece, motion, cell) }
}

pub fn fit_for(target: [Cell], piece: [Cell], motion: Motion) -> Fit {
  claim result.motion == motion and is_fit_of(result, target, piece)

  moved = piece.map(cell => motion.move(cell))
  prove every cell in target { moved.has(cell) == covers(piece, motion, cell) }
  covered = target.filter(cell => moved.has(cell))
  overhang = piece.filter(cell => not covered.has(motion.move(cell)))
  prove overhang == piece.filter(cell => not lands_in(motion, cell, target))
  Fit { motion, covered, outside: overhang.map(cell => motion.move(cell)) }
}

pub fn double_fit_for(
  target: [Cell],
  first: [Cell],
  a: Motion,
  second: [Cell],
  b: Motion,
) -> DoubleFit {
  claim result.first == a and result.second == b
  claim result.covered == under(under(target, first, a), second, b)
  claim result.spilled == spill(target, first, a, second, b)

  (one, other) = (fit_for(target, first, a), fit_for(target, second, b))
  proof count_pair(target, first, one, second, other)
  covered = one.covered.filter(cell => other.covered.has(cell))
  spilled = one.outside.size + other.outside.count(cell => not one.outside.has(cell))
  DoubleFit { first: a, second: b, covered, spilled }
}
