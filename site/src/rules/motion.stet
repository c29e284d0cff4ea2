// The slides, turns and flips that carry the grid onto itself.
import ./grid { Cell, Corner, gap, is_triangle, norm, six_steps, touches }

part proofs/motion

// Sixths of a full turn, clockwise.
pub type Turns = Int where 0 <= it <= 5

// Which way a piece lies. It's flipped top to bottom first, and then turned.
pub data Pose { is_flipped: Bool = false, turns: Turns = 0 }

// A pose, and then a slide of so many edges along each axis.
pub data Motion { pose: Pose = Pose {}, q: Int = 0, r: Int = 0 }

// The smaller moves come first, so that they win ties.
pub fn all_poses() -> List<Pose> {
  claim result.size == 12 and every pose: Pose { result.has(pose) }

  by_size: [Turns; 6] = [0, 1, 5, 2, 4, 3]
  by_size.map(turns => Pose { turns }) + by_size.map(turns => Pose { is_flipped: true, turns })
}

// What a pose does to a point, for claims, where numbers have no limit.
pub spec fn posed(pose: Pose, q: Int, r: Int) -> (Int, Int) {
  (a, b) = if pose.is_flipped { (q + r, -r) } else { (q, r) }
  match pose.turns {
    0 => (a, b)
    1 => (-b, a + b)
    2 => (-a - b, a)
    3 => (-a, -b)
    4 => (b, -a - b)
    else => (a + b, -a)
  }
}

// Where the motion puts a cell.
pub spec fn place(motion: Motion, cell: Cell) -> (Int, Int) {
  (q, r) = posed(motion.pose, cell.q, cell.r)
  (q + 3 * motion.q, r + 3 * motion.r)
}

// Whether the motion carries one cell exactly onto the other.
pub spec fn lands(motion: Motion, from: Cell, onto: Cell) -> Bool {
  (q, r) = posed(motion.pose, from.q, from.r)
  q + 3 * motion.q == onto.q and r + 3 * motion.r == onto.r
}

// Whether the motion carries one corner exactly onto the other.
spec fn carries(motion: Motion, from: Corner, onto: Corner) -> Bool {
  (q, r) = posed(motion.pose, from.q, from.r)
  q + motion.q == onto.q and r + motion.r == onto.r
}

fn Pose.apply(self, q: Int, r: Int) -> (Int, Int) {
  claim result == posed(self, q, r)

  var point = if @is_flipped { (q + r, -r) } else { (q, r) }
  if @turns >= 3 { point = (-point.0, -point.1) }
  if @turns % 3 >= 1 { point = (-point.1, point.0 + point.1) }
  if @turns % 3 == 2 { point = (-point.1, point.0 + point.1) }
  point
}

pub fn Motion.move(self, cell: Cell) -> Cell {
  claim lands(self, cell, result)

  (q, r) = @pose.apply(cell.q, cell.r)
  Cell { q: q + 3 * @q, r: r + 3 * @r }
}

pub fn Motion.move_corner(self, corner: Corner) -> Corner {
  claim carries(self, corner, result)

  (q, r) = @pose.apply(corner.q, corner.r)
  Corner { q: q + @q, r: r + @r }
}

// This is none if the pose leaves the two cells pointing opposite ways.
pub fn Pose.carrying(self, from: Cell, onto: Cell) -> Motion? {
  claim every motion: Motion {
    (result == motion) == (motion.pose == self and lands(motion, from, onto))
  }

  (q, r) = @apply(from.q, from.r)
  (gap_q, gap_r) = (onto.q - q, onto.r - r)
  if gap_q % 3 != 0 or gap_r % 3 != 0 { return none }
  Motion { pose: self, q: gap_q / 3, r: gap_r / 3 }
}

// This pose, and then a sixth of a turn clockwise.
pub fn Pose.turned(self) -> Pose {
  claim every q: Int {
    every r: Int {
      (across, down) = posed(self, q, r)
      posed(result, q, r) == (-down, across + down)
    }
  }

  Pose { ..self, turns: (@turns + 1) % 6 }
}

// This pose, and then a flip from left to right.
pub fn Pose.mirrored(self) -> Pose {
  claim every q: Int {
    every r: Int {
      (across, down) = posed(self, q, r)
      posed(result, q, r) == (-across - down, down)
    }
  }

  Pose { is_flipped: not @is_flipped, turns: (9 - @turns) % 6 }
}

// The motion with another pose that puts the pivot in the same place.
pub fn Motion.reposed(self, pose: Pose, pivot: Corner) -> Motion {
  claim result.pose == pose

  (onto, (q, r)) = (@move_corner(pivot), pose.apply(pivot.q, pivot.r))
  Motion { pose, q: onto.q - q, r: onto.r - r }
}

// Whether one motion puts every cell back where it was before the other.
pub spec fn undoes(back: Motion, motion: Motion) -> Bool {
  every from: Cell {
    every onto: Cell { lands(back, onto, from) == lands(motion, from, onto) }
  }
}

pub fn Motion.reversed(self) -> Motion {
  claim undoes(result, self)

  pose = if @pose.is_flipped { @pose } else { Pose { turns: (6 - @pose.turns) % 6 } }
  (q, r) = pose.apply(@q, @r)
  Motion { pose, q: -q, r: -r }
}

// A motion never splits a cell in two, or puts two cells in one place.
pub proof fn lands_one_to_one(motion: Motion, a: Cell, onto_a: Cell, b: Cell, onto_b: Cell) {
  require lands(motion, a, onto_a) and lands(motion, b, onto_b)
  claim (a == b) == (onto_a == onto_b)
}

pub proof fn neighbors_stay_neighbors(
  motion: Motion,
  a: Cell,
  onto_a: Cell,
  b: Cell,
  onto_b: Cell,
) {
  require lands(motion, a, onto_a) and lands(motion, b, onto_b) and touches(a, b)
  claim touches(onto_a, onto_b)
}

// Whether the motion carries each cell of one copy onto the same cell of another.
pub spec fn leads_between(motion: Motion, from: Motion, onto: Motion) -> Bool {
  every cell: Cell {
    every a: Cell {
      every b: Cell {
        if lands(from, cell, a) and lands(onto, cell, b) { lands(motion, a, b) }
      }
    }
  }
}

pub proof fn a_motion_leads_between_any_two(
  from: Motion,
  onto: Motion,
  cell: Cell,
  a: Cell,
  b: Cell,
) {
  require lands(from, cell, a) and lands(onto, cell, b)
  claim any motion: Motion { leads_between(motion, from, onto) }

  pose = pose_between(from.pose, onto.pose)
  (q, r) = posed(pose, from.q, from.r)
  lands_between(from, onto, cell, a, b)
  motion = Motion { pose, q: onto.q - q, r: onto.r - r }
  prove every other: Cell {
    every c: Cell {
      every d: Cell {
        if lands(from, other, c) and lands(onto, other, d) { lands(motion, c, d) }
      }
    }
  } by {
    lands_between(from, onto, other, c, d)
  }
}

// What follows shows that the motions are just the rigid moves of the grid: the ways of putting
// corners onto corners that keep every distance.

pub proof fn every_motion_is_rigid(
  motion: Motion,
  a: Corner,
  onto_a: Corner,
  b: Corner,
  onto_b: Corner,
) {
  require carries(motion, a, onto_a) and carries(motion, b, onto_b)
  claim gap(onto_a, onto_b) == gap(a, b)

  keeps_length(motion.pose, b.q - a.q, b.r - a.r)
}

// Say that a rigid move puts the triangle at the origin onto a, b and c. It has to leave each
// corner as far from those as it was from that triangle's corners, and there's a motion that does
// the same.
pub proof fn every_rigid_move_is_a_motion(a: Corner, b: Corner, c: Corner) {
  require is_triangle(a, b, c)
  claim any motion: Motion { is_the_rigid_move(motion, a, b, c) }

  motion = Motion { pose: pose_of(a, b, c), q: a.q, r: a.r }
  finds_the_pose(a, b, c)
  prove every from: Corner {
    every onto: Corner {
      if keeps_its_distances(from, onto, a, b, c) { carries(motion, from, onto) }
    }
  } by {
    one_place_fits(motion.pose, from.q, from.r, onto.q - a.q, onto.r - a.r)
  }
}

spec fn is_the_rigid_move(motion: Motion, a: Corner, b: Corner, c: Corner) -> Bool {
  every from: Corner {
    every onto: Corner {
      if keeps_its_distances(from, onto, a, b, c) { carries(motion, from, onto) }
    }
  }
}

spec fn keeps_its_distances(from: Corner, onto: Corner, a: Corner, b: Corner, c: Corner) -> Bool {
  gap(a, onto) == gap(Corner { q: 0, r: 0 }, from)
    and gap(b, onto) == gap(Corner { q: 1, r: 0 }, from)
    and gap(c, onto) == gap(Corner { q: 0, r: 1 }, from)
}

pub proof fn a_cell_goes_where_its_corners_go(motion: Motion, from: Cell, onto: Cell) {
  claim lands(motion, from, onto) == every corner in from.corners() {
    any moved in onto.corners() { carries(motion, corner, moved) }
  }
}
