import ../rules/motion { Pose }
import ../rules/shapes { Walk, blob }

test "a hexagon with one spike has its nose on the spike" {
  anatomy = Anatomy(Corner { q: 0, r: 0 }.cells() + [Cell { q: 2, r: 2 }], Motion {})
  expect anatomy.nose == point_of(Corner { q: 1, r: 1 })
  expect Set.of(anatomy.face) == Set.of([Cell { q: 2, r: 2 }, Cell { q: 1, r: 1 }])
}

test "any piece, even one cell, has a face and can stand with its nose to the right" (walk: Walk) {
  anatomy = Anatomy(blob(walk), Motion {})
  nose = anatomy.upright().apply(anatomy.nose)
  expect anatomy.face.size > 0 and nose.x > 0.0 and nose.y.is_near(0.0, 0.001)
  expect not anatomy.quills().lower_ascii().contains("nan")
}

// A symmetrical piece has corners that tie for the nose.
test "a piece's nose lands on that of a twin that's already there" (walk: Walk, pose: Pose) {
  motion = Motion { pose, q: 2, r: -1 }
  twin = blob(walk).map(cell => motion.move(cell)).reversed()
  nose = plane.nearest_corner(Anatomy(blob(walk), motion).nose)
  expect point_of(motion.move_corner(nose)) == Anatomy(twin, Motion {}).nose
}
