// Shows that a pose keeps lengths, and that a triangle's new place settles the pose.
part of motion

proof fn keeps_length(pose: Pose, q: Int, r: Int) {
  claim norm(posed(pose, q, r).0, posed(pose, q, r).1) == norm(q, r)
}

spec fn pose_of(a: Corner, b: Corner, c: Corner) -> Pose {
  turns: Turns = match (b.q - a.q, b.r - a.r) {
    (1, 0) => 0
    (0, 1) => 1
    (-1, 1) => 2
    (-1, 0) => 3
    (0, -1) => 4
    else => 5
  }

  Pose { turns, is_flipped: posed(Pose { turns }, 0, 1) != (c.q - a.q, c.r - a.r) }
}

proof fn finds_the_pose(a: Corner, b: Corner, c: Corner) {
  require is_triangle(a, b, c)
  claim posed(pose_of(a, b, c), 1, 0) == (b.q - a.q, b.r - a.r)
  claim posed(pose_of(a, b, c), 0, 1) == (c.q - a.q, c.r - a.r)

  six_steps(b.q - a.q, b.r - a.r)
  six_steps(a.q - c.q, a.r - c.r)
}

// A point is settled by its distances from the three corners of a triangle.
proof fn one_place_fits(pose: Pose, q: Int, r: Int, onto_q: Int, onto_r: Int) {
  require norm(onto_q, onto_r) == norm(q, r)
  require norm(onto_q - posed(pose, 1, 0).0, onto_r - posed(pose, 1, 0).1) == norm(q - 1, r)
  require norm(onto_q - posed(pose, 0, 1).0, onto_r - posed(pose, 0, 1).1) == norm(q, r - 1)
  claim posed(pose, q, r) == (onto_q, onto_r)
}

spec fn pose_between(from: Pose, onto: Pose) -> Pose {
  is_flipped = from.is_flipped != onto.is_flipped
  Pose {
    is_flipped,
    turns: (onto.turns + if is_flipped { from.turns } else { 6 - from.turns }) % 6,
  }
}

proof fn lands_between(from: Motion, onto: Motion, cell: Cell, a: Cell, b: Cell) {
  require lands(from, cell, a) and lands(onto, cell, b)

  spec pose = pose_between(from.pose, onto.pose)
  claim posed(pose, a.q, a.r).0 + 3 * (onto.q - posed(pose, from.q, from.r).0) == b.q
  claim posed(pose, a.q, a.r).1 + 3 * (onto.r - posed(pose, from.q, from.r).1) == b.r

  finds_the_pose_between(from.pose, onto.pose, cell.q, cell.r)
}

proof fn finds_the_pose_between(from: Pose, onto: Pose, q: Int, r: Int) {
  claim posed(pose_between(from, onto), posed(from, q, r).0, posed(from, q, r).1)
    == posed(onto, q, r)
}
