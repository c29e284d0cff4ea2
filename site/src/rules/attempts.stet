// The hare's working for a pair of pieces: how close he can get with each turn and flip.
import ./fit { all_fits }
import ./grid { Cell }
import ./motion { Motion, all_poses }

pub data Attempt { motion: Motion, mismatches: Int }

pub fn best_in_each_pose(target: [Cell], piece: [Cell]) -> List<Attempt> {
  fits = all_fits(target, piece)
  all_poses().filter_map(pose => {
    in_pose = fits.filter(fit => fit.motion.pose == pose)
    best = try in_pose.min_by(fit => -fit.covered.size)
    Attempt { motion: best.motion, mismatches: target.size + piece.size - 2 * best.covered.size }
  })
}
