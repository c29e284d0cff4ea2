// The hare's working for a pair of pieces: how close he can get with each turn and flip.
import ./fit { Fit, all_fits, are_all_fits, fit_for, some_fit_covers_a_cell }
import ./motion { Motion, Pose, all_poses }
import ./pieces { Piece }
import ./verdict { is_closest_fit, twin_mismatches, twins_add_up }

pub data Attempt { motion: Motion, mismatches: Int }

// The preferred motion wins a tie with the other slides of its pose.
pub fn best_in_each_pose(target: Piece, piece: Piece, preferred: Motion) -> List<Attempt> {
  claim result.size == all_poses().size
  claim every at, attempt in result { is_best_in(all_poses()[at], attempt, target, piece) }
  claim if is_closest_fit([preferred], [target, piece]) {
    every attempt in result {
      (attempt.motion == preferred) == (attempt.motion.pose == preferred.pose)
    }
  }

  fits = all_fits(target.cells, piece.cells)
  all_poses().map(pose => best_in(pose, fits, target, piece, preferred))
}

// Whether the attempt counts the cells that it leaves over, and no slide of that pose leaves fewer.
spec fn is_best_in(pose: Pose, attempt: Attempt, target: Piece, piece: Piece) -> Bool {
  attempt.motion.pose == pose
    and attempt.mismatches == twin_mismatches(target, piece, attempt.motion)
    and every motion: Motion {
      if motion.pose == pose { attempt.mismatches <= twin_mismatches(target, piece, motion) }
    }
}

fn best_in(pose: Pose, fits: [Fit], target: Piece, piece: Piece, preferred: Motion) -> Attempt {
  proved require are_all_fits(fits, target.cells, piece.cells)
  claim is_best_in(pose, result, target, piece)
  claim if pose == preferred.pose and is_closest_fit([preferred], [target, piece]) {
    result.motion == preferred
  }

  // Two lone cells that point opposite ways can't be slid onto each other at all.
  best = fits
      .filter(fit => fit.motion.pose == pose)
      .min_by(fit => (-fit.covered.size, fit.motion != preferred))
    else fit_for(target.cells, piece.cells, Motion { pose })
  proof twins_add_up(target, piece)
  proof some_fit_covers_a_cell(target.cells, piece.cells)
  cells = target.cells.size + piece.cells.size
  Attempt { motion: best.motion, mismatches: cells - 2 * best.covered.size }
}
