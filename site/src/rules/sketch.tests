import ./grid { Corner }
import ./races { last_race }
import ./shapes { rows_of }

pub fn shaded(race: Race, cells: [Cell]) -> Sketch {
  var sketch = Sketch(race)
  for cell in cells { sketch.shade(cell, true) }
  sketch
}

fn counts(sketch: Sketch) -> (Int, Int, Int) {
  (sketch.shading.size, sketch.clashes().size, sketch.bare().size)
}

fn placing_of(sketch: Sketch, sheet: Int) -> Motion {
  sketch.placings[sheet] else panic("not laid")
}

test "a copy clashes with the shading that it covers, and wherever it's off the outline" {
  race = Race(1)
  var sketch = shaded(race, rows_of(race.shape)[2])
  expect counts(sketch) == (8, 0, 24)
  sketch.lay_or_lift(0)
  expect counts(sketch) == (8, 8, 24)
  sketch.slide(0, 3, 0)
  expect counts(sketch) == (8, 8, 24)
  expect sketch.clashes().count(cell => not race.shape.has(cell)) == 6
  sketch.lay_or_lift(0)
  expect counts(sketch) == (8, 0, 24)
}

test "a triangle with three colors, or with two outside the outline, is one clash" {
  race = Race(8)
  var sketch = shaded(race, rows_of(race.shape)[0])
  for sheet in 0..2 { sketch.lay_or_lift(sheet) }
  expect counts(sketch) == (1, 1, 41)
  for sheet in 0..2 { sketch.slide(sheet, 1, 0) }
  expect counts(sketch) == (1, 1, 41) and not race.shape.has(sketch.clashes()[0])
}

// Where the first sheet has a dot, seen from its pivot: half edges to the right, and rows down.
fn seen(sketch: Sketch, dot: Corner) -> (Int, Int) {
  placing = placing_of(sketch, 0)
  (from, to) = (placing.move_corner(pivot(sketch.race.shape)), placing.move_corner(dot))
  (2 * (to.q - from.q) + to.r - from.r, to.r - from.r)
}

test "however a sheet lies, Turn goes 60° clockwise and Flip goes left to right, on the spot" {
  var sketch = Sketch(Race(4))
  sketch.lay(0, Motion { pose: each(motion.all_poses()), q: 1 })
  (middle, dot) = (pivot(sketch.race.shape), Corner { q: 5, r: 2 })
  (x, y) = seen(sketch, dot)
  var turned = sketch, flipped = sketch
  turned.turn(0)
  flipped.flip(0)
  expect seen(turned, dot) == ((x - 3 * y) / 2, (x + y) / 2) and seen(flipped, dot) == (-x, y)
  for moved in [turned, flipped] {
    expect placing_of(moved, 0).move_corner(middle) == placing_of(sketch, 0).move_corner(middle)
  }
}

test "a sheet that's pulled far away stays on that side of the outline, through any turn or flip" {
  shape = Race(each(1, 8, 66, last_race)).shape
  (q, r) = each((50, 0), (-50, 0), (-25, 50), (25, -50))
  var placing = settled(Motion { q, r }, shape)
  expect (2 * placing.q + placing.r) * (2 * q + r) + 3 * placing.r * r > 0
  for pose in motion.all_poses() {
    placing = settled(placing.reposed(pose, pivot(shape)), shape)
    expect placing.pose == pose and shape.any(cell => shape.has(placing.move(cell)))
  }
}
