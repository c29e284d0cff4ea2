import ./shapes { strip }

// Two strips of four share all their cells, three if they lie along each other but slant opposite
// ways, or two if they cross.
test "a strip of four only fits itself as it is, or turned halfway round" {
  counts = best_in_each_pose(strip(4), strip(4)).map(attempt => attempt.mismatches)
  expect counts == [0, 4, 4, 4, 4, 0, 2, 4, 4, 4, 4, 2]
}
