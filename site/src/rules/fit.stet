// Tries every slide, turn and flip, to lay pieces over as much of a target as they can cover.
import ./grid { Cell }
import ./motion { Motion, Pose, all_poses, lands }

// One way to lay a piece down, the cells of the target that it then covers, and the places outside
// the target that it covers.
pub data Fit { motion: Motion, covered: List<Cell>, outside: List<Cell> }

// One way to lay two pieces down, and the cells of the target that both of them cover. `spilled` is
// how many places outside the target either of them covers.
pub data DoubleFit { first: Motion, second: Motion, covered: List<Cell>, spilled: Int }

pub spec fn covers(piece: [Cell], motion: Motion, cell: Cell) -> Bool {
  any from in piece { lands(motion, from, cell) }
}

// The cells of the target that are under the piece once it has moved.
pub spec fn under(target: [Cell], piece: [Cell], motion: Motion) -> [Cell] {
  target.filter(cell => covers(piece, motion, cell))
}

pub fn best_fit(target: [Cell], piece: [Cell]) -> Fit {
  claim result.covered == under(target, piece, result.motion)
  claim every motion: Motion { under(target, piece, motion).size <= result.covered.size }

  all_fits(target, piece).min_by(fit => -fit.covered.size) else lay(target, piece, Motion {})
}

// The two motions are chosen together. Each piece's own best fit may cover a different part of the
// target, and so leave more cells without a match. Of the pairs that cover most, this spills least.
pub fn best_double_fit(target: [Cell], first: [Cell], second: [Cell]) -> DoubleFit {
  claim result.covered == under(under(target, first, result.first), second, result.second)
  claim every a: Motion {
    every b: Motion {
      under(under(target, first, a), second, b).size <= result.covered.size
    }
  }

  // With the best fits first, nearly all the rest can be skipped.
  first_fits = all_fits(target, first).sorted_by(fit => -fit.covered.size)
  second_fits = all_fits(target, second)
  var best = DoubleFit { first: Motion {}, second: Motion {}, covered: [], spilled: 0 }
  for first_fit in first_fits {
    if first_fit.covered.size >= best.covered.size { improve(edit best, first_fit, second_fits) }
  }

  if best.covered.is_empty() { panic("any cell can be laid on any other") }
  best
}

// Tries one fit of the first piece with each fit of the second.
fn improve(edit best: DoubleFit, first: Fit, seconds: [Fit]) {
  taken = Set.of(first.outside)
  for second in seconds {
    if second.covered.size < best.covered.size { continue }
    covered = first.covered.filter(cell => second.covered.has(cell))
    if covered.size < best.covered.size { continue }
    spilled = first.outside.size + second.outside.count(cell => not taken.has(cell))
    if covered.size > best.covered.size or spilled < best.spilled {
      best = DoubleFit { first: first.motion, second: second.motion, covered, spilled }
    }
  }
}

// Whether these are each way of laying the piece down that covers any of the target.
pub spec fn are_all_fits(fits: [Fit], target: [Cell], piece: [Cell]) -> Bool {
  (every fit in fits { fit.covered == under(target, piece, fit.motion) }) and every motion: Motion {
    under(target, piece, motion).size == 0 or any fit in fits { fit.motion == motion }
  }
}

pub fn all_fits(target: [Cell], piece: [Cell]) -> List<Fit> {
  claim are_all_fits(result, target, piece)

  touching_motions(target, piece).keys().map(motion => lay(target, piece, motion))
}

fn touching_motions(target: [Cell], piece: [Cell]) -> Set<Motion> {
  claim every motion: Motion {
    if meets(target, piece, motion) { result.has(motion) }
  }

  poses = all_poses()
  var motions = Set<Motion>()
  for at, pose in poses {
    invariant every motion: Motion {
      if poses[..at].has(motion.pose) and meets(target, piece, motion) { motions.has(motion) }
    }

    motions.add_all(touching_slides(target, piece, pose))
  }

  motions
}

fn touching_slides(target: [Cell], piece: [Cell], pose: Pose) -> Set<Motion> {
  claim every motion: Motion {
    if motion.pose == pose and meets(target, piece, motion) { result.has(motion) }
  }

  var motions = Set<Motion>()
  for onto in target { motions.extend(slides_onto(onto, piece, pose)) }

  motions
}

fn slides_onto(onto: Cell, piece: [Cell], pose: Pose) -> List<Motion> {
  claim every motion: Motion {
    if motion.pose == pose and covers(piece, motion, onto) { result.has(motion) }
  }

  piece.filter_map(from => pose.carrying(from, onto))
}

spec fn meets(target: [Cell], piece: [Cell], motion: Motion) -> Bool {
  any cell in target { covers(piece, motion, cell) }
}

pub fn lay(target: [Cell], piece: [Cell], motion: Motion) -> Fit {
  claim result.motion == motion and result.covered == under(target, piece, motion)

  moved = piece.map(cell => motion.move(cell))
  prove every cell in target { moved.has(cell) == covers(piece, motion, cell) }
  covered = target.filter(cell => moved.has(cell))
  Fit { motion, covered, outside: moved.filter(cell => not covered.has(cell)) }
}
