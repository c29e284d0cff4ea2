import ./grid { Corner }
import ./motion { Pose }
import ./pieces { split }
import ./shapes { Walk, blob, strip }

const hexagon = Corner { q: 4, r: 4 }.cells()

fn judged(shapes: [List<Cell>]) -> Verdict { judge(shapes.map(cells => split(cells, [])[0])) }

fn leftover_counts(verdict: Verdict) -> List<Int> {
  verdict.layers.map(it => Int(it.leftovers.size))
}

test "a piece matches itself however it has been moved" (walk: Walk, pose: Pose, q: i8, r: i8) {
  cells = blob(walk)
  once = cells.map(cell => Motion { pose, q, r }.move(cell))
  twice = once.map(cell => Motion { pose, q, r }.move(cell))
  expect judged([cells, once]).is_win()
  expect judged([twice, cells, once]).is_win()
}

test "pieces of the same size but different shapes don't match" {
  verdict = judged([hexagon, strip(6)])
  expect not verdict.is_win() and verdict.mismatches == 6
  expect leftover_counts(verdict) == [3, 3]
}

test "a piece that fits inside the other doesn't match it" {
  expect leftover_counts(judged([strip(5), strip(4)])) == [1, 0]
  expect leftover_counts(judged([strip(4), strip(5)])) == [0, 1]
}

test "two of a kind aren't triplets" {
  expect leftover_counts(judged([strip(4), strip(4), strip(5)])) == [0, 0, 1]
  expect leftover_counts(judged([strip(3), strip(4), strip(4)])) == [0, 1, 1]
  expect judged([strip(6), hexagon, strip(6)]).mismatches == 9
}
