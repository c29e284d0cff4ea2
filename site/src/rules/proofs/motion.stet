// Shows that a pose keeps lengths, and that a triangle's new place settles the pose.
part of motion

proof fn keeps_length(pose: Pose, q: Int, r: Int) {
  claim norm(posed(pose, q, r).0, posed(pose, q, r).1) == norm(q, r)
}

spec fn pose_of(a: Corner, b: Corner, c: Corner) -> Pose {
  turns: Turns = match (b.q - a.q, b.r - a.r) {
    (1, 0) => 0
    (0, 1) => 1
    (-1, 1) => 2
    (-1, 0) => 3
    (0, -1) => 4
    else => 5
  }

  Pose { turns, is_flipped: posed(Pose { turns }, 0, 1) != (c.q - a.q, c.r - a.r) }
}

proof fn finds_the_pose(a: Corner, b: Corner, c: Corner) {
  require is_triangle(a, b, c)
  claim posed(pose_of(a, b, c), 1, 0) == (b.q - a.q, b.r - a.r)
  claim posed(pose_of(a, b, c), 0, 1) == (c.q - a.q, c.r - a.r)

  six_steps(b.q - a.q, b.r - a.r)
  six_steps(a.q - c.q, a.r - c.r)
}

// A point is settled by its distances from the three corners of a triangle.
proof fn one_place_fits(pose: Pose, q: Int, r: Int, onto_q: Int, onto_r: Int) {
  require norm(onto_q, onto_r) == norm(q, r)
  require norm(onto_q - posed(pose, 1, 0).0, onto_r - posed(pose, 1, 0).1) == norm(q - 1, r)
  require norm(onto_q - posed(pose, 0, 1).0, onto_r - posed(pose, 0, 1).1) == norm(q, r - 1)
  claim posed(pose, q, r) == (onto_q, onto_r)
}
