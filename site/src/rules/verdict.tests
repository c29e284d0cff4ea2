import ./grid { Corner, Edge }
import ./motion { Pose, Turns }
import ./pieces { split }
import ./shapes { Walk, blob, strip }

const hexagon = Corner { q: 4, r: 4 }.cells()

fn judged(shapes: [List<Cell>]) -> Verdict { judge(shapes.map(cells => split(cells, [])[0])) }

fn leftover_counts(verdict: Verdict) -> List<Int> {
  verdict.layers.map(it => Int(it.leftovers.size))
}

test "a piece matches itself however it has been moved" (walk: Walk, pose: Pose, q: i8, r: i8) {
  cells = blob(walk)
  once = cells.map(cell => Motion { pose, q, r }.move(cell))
  twice = once.map(cell => Motion { pose, q, r }.move(cell))
  expect judged([cells, once]).is_win()
  expect judged([twice, cells, once]).is_win()
}

// None of the triplets' races has a second answer, so this cuts an outline that has many.
test "any pinwheel cuts a large hexagon into triplets, but not if one blade differs" {
  middle = Corner { q: 0, r: 0 }
  shape = Set.of(middle.neighbors().flat_map(corner => corner.cells())).keys()
  bend = each(middle.neighbors())
  tips = bend.neighbors().filter(it => it != middle and not middle.neighbors().has(it))
  tip = tips[each(0..3)]
  two_blades = blade(bend, tip, 0) + blade(bend, tip, 2)
  expect judge(split(shape, two_blades + blade(bend, tip, 4))).is_win()
  for other in tips.filter(it => it != tip) {
    expect not judge(split(shape, two_blades + blade(bend, other, 4))).is_win()
  }
}

// Two edges out from the origin, turned about it.
fn blade(bend: Corner, tip: Corner, turns: Turns) -> List<Edge> {
  motion = Motion { pose: Pose { turns } }
  (from, to) = (motion.move_corner(bend), motion.move_corner(tip))
  [Corner { q: 0, r: 0 }.edge_to(from), from.edge_to(to)]
}

test "pieces of the same size but different shapes don't match" {
  verdict = judged([hexagon, strip(6)])
  expect not verdict.is_win() and verdict.mismatches == 6
  expect leftover_counts(verdict) == [3, 3]
}

test "a piece that fits inside the other doesn't match it" {
  expect leftover_counts(judged([strip(5), strip(4)])) == [1, 0]
  expect leftover_counts(judged([strip(4), strip(5)])) == [0, 1]
}

test "two of a kind aren't triplets" {
  expect leftover_counts(judged([strip(4), strip(4), strip(5)])) == [0, 0, 1]
  expect leftover_counts(judged([strip(3), strip(4), strip(4)])) == [0, 1, 1]
  expect judged([strip(6), hexagon, strip(6)]).mismatches == 9
}

// The mismatched cells and the red triangles of pieces that lie like this.
fn faults_in(layers: [List<Cell>]) -> (Int, Int) {
  leftovers = layers.flat_map(cells => cells.filter(cell => not layers.all(it => it.has(cell))))
  (leftovers.size, Set.of(leftovers).size)
}

// Each place in a wide box where the piece could lie, and have some cell on the bottom one.
fn placings(piece: [Cell], bottom: [Cell]) -> List<List<Cell>> {
  var found = List<List<Cell>>()
  for pose in motion.all_poses() {
    for q in -7..=7 {
      for r in -7..=7 {
        cells = piece.map(cell => Motion { pose, q, r }.move(cell))
        if cells.any(cell => bottom.has(cell)) { found.push(cells) }
      }
    }
  }

  found
}

test "triplets have as few mismatches as a blind search finds, and then as few red triangles" (
  a: Walk,
  b: Walk,
  c: Walk,
) {
  set_time_limit(120s)
  bottom = blob(a)
  (middles, tops) = (placings(blob(b), bottom), placings(blob(c), bottom))
  fewest = middles.flat_map(middle => tops.map(top => faults_in([bottom, middle, top]))).min()
  verdict = judged([bottom, blob(b), blob(c)])
  expect faults_in(verdict.layers.map(it => it.landed())) == fewest
  expect verdict.mismatches == fewest?.0
}

test "two triplets that are alike have their leftovers in the same triangles" {
  shapes = each([
    [strip(1), strip(6), strip(6)],
    [hexagon, strip(1), hexagon],
    [hexagon, hexagon, strip(1)],
  ])
  expect faults_in(judged(shapes).layers.map(it => it.landed())) == (10, 5)
}

fn motions_of(verdict: Verdict) -> List<Motion> { verdict.layers[1..].map(layer => layer.motion) }

// Each motion that has some of the piece on the bottom one, and one that has none.
fn motions_onto(bottom: Piece, piece: Piece) -> List<Motion> {
  fit.all_fits(bottom.cells, piece.cells).map(it => it.motion) + [Motion { q: 50 }]
}

// Returns the faults of the preferred motions, and those of the judge's own choice.
fn try_preferring(pieces: [Piece], motions: [Motion]) -> ((Int, Int), (Int, Int)) {
  (plain, verdict) = (judge(pieces), judge_preferring(pieces, motions))
  moved = List.filled_by(motions.size, i => pieces[i + 1].moved(motions[i]).cells)
  own = faults_in([pieces[0].cells] + moved)
  fewest = faults_in(plain.layers.map(it => it.landed()))
  if own == fewest {
    expect motions_of(verdict) == motions and verdict.mismatches == own.0
  } else {
    expect verdict == plain
  }

  (own, fewest)
}

test "twins take the preferred fit just when none is closer" (a: Walk, b: Walk) {
  pieces = [a, b].map(walk => split(blob(walk), [])[0])
  for motion in motions_onto(pieces[0], pieces[1]) { _ = try_preferring(pieces, [motion]) }
}

test "triplets don't take a preferred fit that has more mismatches, or as many in more triangles" {
  pieces = [strip(2), strip(3), strip(3)].map(cells => split(cells, [])[0])
  motions = motions_onto(pieces[0], pieces[1])
  faults = motions.flat_map(for_b => motions.map(for_c => try_preferring(pieces, [for_b, for_c])))
  expect faults.count(((own, fewest)) => own == fewest) > 1
  expect faults.any(((own, fewest)) => own.0 == fewest.0 and own.1 > fewest.1)
  expect faults.any(((own, fewest)) => own.0 > fewest.0)
}
