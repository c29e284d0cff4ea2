import ./grid { Corner, corners_of }
import ./pieces { split }
import ./shapes { picture, published_race }
import ./verdict { judge }

test "every race is one outline, and its planned cut wins" {
  set_time_limit(120s)
  for number in 1..=last_race {
    race = Race(number)
    expect Set.of(race.shape).size == race.shape.size
    expect split(race.shape, []).size == 1
    pieces = split(race.shape, race.plan.seam())
    expect pieces.size == race.hedgehogs
    expect judge(pieces).is_win()
  }
}

test "twins come first, and triplets later" {
  expect tale.size == races_in_tale
  counts = List.filled_by(15, i => Int(Race(i + 1).hedgehogs))
  expect counts == [2, 2, 2, 2, 2, 2, 2, 3, 3, 3, 2, 3, 2, 2, 3]
}

test "each race still has the outline that people have won it on" {
  race = Race(each(1..=last_race))
  expect "{race.number} {race.hedgehogs} {picture(race.shape)}" == published_race(race.number)
}

test "no outline has a hole or a pinch" {
  shape = Race(each(1..=last_race)).shape
  expect not has_hole(shape) and not has_pinch(shape)
}

// The generator counts corners and edges. These look at the cells instead, so that they can
// disagree with it.
fn has_hole(shape: [Cell]) -> Bool {
  surroundings = Set.of(corners_of(shape).flat_map(corner => corner.cells()))
  split(surroundings.keys().filter(cell => not shape.has(cell)), []).size > 1
}

fn has_pinch(shape: [Cell]) -> Bool {
  corners_of(shape).any(corner => {
    is_inside = corner.cells().map(cell => shape.has(cell))
    [0, 1, 2, 3, 4, 5].count(i => is_inside[i] != is_inside[(i + 1) % 6]) > 2
  })
}

test "a hole and a pinch would be noticed" {
  middle = Corner { q: 0, r: 0 }
  hexagon = middle.cells()
  large = Set.of(middle.neighbors().flat_map(corner => corner.cells())).keys()
  expect has_hole(large.filter(cell => cell != hexagon[0]))
  expect has_pinch([hexagon[0], hexagon[1], hexagon[3]])
}
