import ../rules/grid { corners_of }
import ../rules/shapes { Walk, blob, strip }
import ./plane { point_of }

test "a piece sets off from where it is, and lands where the rules put it" (
  walk: Walk,
  pose: Pose,
  q: i8,
  r: i8,
) {
  (cells, motion) = (blob(walk), Motion { pose, q, r })
  for corner in corners_of(cells) {
    (start, end) = (point_of(corner), point_of(motion.move_corner(corner)))
    expect in_flight(cells, motion, 0.0).apply(start).distance_to(start) < 0.001
    expect in_flight(cells, motion, 1.0).apply(start).distance_to(end) < 0.001
  }
}

test "halfway through, a piece is edge on just if it's being flipped" (pose: Pose) {
  Transform { across, down, .. } = in_flight(strip(4), Motion { pose }, 0.5)
  area = across.x * down.y - across.y * down.x
  expect area.is_near(if pose.is_flipped { 0.0 } else { 1.21 }, 0.001)
}

test "the third piece waits for the second to land" {
  expect [0, 1, 2].map(layer => time_for_layer(0.25, layer, 3)) == [1.0, 0.5, 0.0]
  expect [0, 1, 2].map(layer => time_for_layer(0.75, layer, 3)) == [1.0, 1.0, 0.5]
}
