import ./grid { Corner }
import ./shapes { Walk, blob, strip }

// Tries every motion in a wide box, without asking which ones could touch the target.
fn coverings(target: [Cell], piece: [Cell]) -> Set<List<Cell>> {
  var found = Set<List<Cell>>()
  for pose in all_poses() {
    for q in -7..=7 {
      for r in -7..=7 {
        motion = Motion { pose, q, r }
        found.add(piece.map(cell => motion.move(cell)).filter(cell => target.has(cell)))
      }
    }
  }

  found
}

test "a straight strip covers no more than half of a hexagon" {
  expect best_fit(Corner { q: 9, r: -4 }.cells(), strip(6)).covered.size == 3
}

test "a strip of four has to be flipped to cover its mirror image" {
  mirror = Motion { pose: Pose { is_flipped: true }, q: 20, r: 3 }
  fit = best_fit(strip(4).map(cell => mirror.move(cell)), strip(4))
  expect fit.covered.size == 4 and fit.motion == mirror
}

test "the best fits cover as much as a blind search does" (a: Walk, b: Walk, c: Walk) {
  (target, first, second) = (blob(a), blob(b), blob(c))
  (firsts, seconds) = (coverings(target, first), coverings(target, second))
  expect best_fit(target, first).covered.size == firsts.map(covered => covered.size).max()

  var most = 0
  for one in firsts {
    for other in seconds { most = max(most, one.count(cell => other.has(cell))) }
  }

  expect best_double_fit(target, first, second).covered.size == most
}
