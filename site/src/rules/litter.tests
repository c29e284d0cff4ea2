const middle = Corner { q: 0, r: 0 }

test "a shape with a hole, a pinch or a gap isn't solid" {
  hexagon = middle.cells()
  large = Set.of(middle.neighbors().flat_map(corner => corner.cells())).keys()
  expect is_solid(hexagon) and is_solid(large)
  expect not is_solid(large.filter(cell => cell != hexagon[0]))
  expect not is_solid([hexagon[0], hexagon[3]])
  expect not is_solid(hexagon + Corner { q: 9, r: 0 }.cells())
}

test "a litter has the size and kinship that were asked for, and its hedgehogs don't overlap" {
  kinship = Kinship.all[each(0..5)]
  var rng = random.new(each(0..3))
  litter = breed([kinship], 11, edit rng)
  expect kinship_of(litter.motions[1]) == kinship
  expect Set.of(litter.cells()).size == 22
}

test "a flip is only a mirror image if it doesn't slide along the mirror" {
  pose = Pose { is_flipped: true }
  expect kinship_of(Motion { pose, q: -1, r: 2 }) == :mirrored
  expect kinship_of(Motion { pose, q: 1, r: 0 }) == :flipped
}
