import ./grid { Direction }

const origin = Corner { q: 0, r: 0 }

// A rigid move is settled by where it puts one triangle, so this shows that no pose is missing.
test "the poses put a triangle on each of the six around a corner, either side up" {
  (first, second) = (origin.step(:right), origin.step(:down_right))
  motions = all_poses().map(pose => Motion { pose })
  images = motions.map(motion => (motion.move_corner(first), motion.move_corner(second)))
  expect images.size == 12
  for a in origin.neighbors() {
    for b in origin.neighbors() { expect images.has((a, b)) == a.neighbors().has(b) }
  }
}

test "a turn is clockwise, and a flip swaps up and down" {
  corner = origin.step(:down_right)
  expect Motion { pose: Pose { turns: 2 } }.move_corner(corner) == origin.step(:left)
  expect Motion { pose: Pose { is_flipped: true } }.move_corner(corner) == origin.step(:up_right)
}

test "a cell goes where its corners go" (pose: Pose, q: i8, r: i8, at_q: i8, at_r: i8) {
  motion = Motion { pose, q, r }
  for cell in Corner { q: at_q, r: at_r }.cells() {
    moved = motion.move(cell)
    expect Set.of(moved.corners()) == Set.of(cell.corners().map(it => motion.move_corner(it)))
    expect pose.carrying(cell, moved) == motion
    expect pose.carrying(cell, moved.neighbors()[0]) is none
  }
}
