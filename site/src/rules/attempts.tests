import ./grid { Cell }
import ./pieces { split }
import ./shapes { Walk, blob, strip }

fn counts(target: [Cell], piece: [Cell]) -> List<Int> {
  attempts = best_in_each_pose(split(target, [])[0], split(piece, [])[0], Motion {})
  attempts.map(attempt => attempt.mismatches)
}

// Two strips of four share all their cells, three if they lie along each other but slant opposite
// ways, or two if they cross.
test "a strip of four only fits itself as it is, or turned halfway round" {
  expect counts(strip(4), strip(4)) == [0, 4, 4, 4, 4, 0, 2, 4, 4, 4, 4, 2]
}

test "two lone cells get a count for every pose, even where they can't overlap" {
  expect counts(strip(1), strip(1)) == [0, 2, 2, 0, 0, 2, 2, 0, 0, 2, 2, 0]
}

test "each count is the least that a blind search finds for its pose" (a: Walk, b: Walk) {
  (target, piece) = (blob(a), blob(b))
  expect counts(target, piece) == all_poses().map(pose => fewest_left_over(target, piece, pose))
}

fn fewest_left_over(target: [Cell], piece: [Cell], pose: Pose) -> Int {
  var fewest: Int = target.size + piece.size
  for q in -9..=9 {
    for r in -9..=9 {
      moved = piece.map(cell => Motion { pose, q, r }.move(cell))
      left_over = moved.count(it => not target.has(it)) + target.count(it => not moved.has(it))
      fewest = min(fewest, left_over)
    }
  }

  fewest
}

test "a preferred slide is shown for its pose just when no other leaves fewer" (a: Walk, b: Walk) {
  (target, piece) = (split(blob(a), [])[0], split(blob(b), [])[0])
  for fit in all_fits(target.cells, piece.cells).filter(it => it.motion.pose.turns == 2) {
    left_over = target.cells.size + piece.cells.size - 2 * fit.covered.size
    is_shown = best_in_each_pose(target, piece, fit.motion).any(it => it.motion == fit.motion)
    expect is_shown == (left_over == fewest_left_over(target.cells, piece.cells, fit.motion.pose))
  }
}
