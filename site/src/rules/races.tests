import ./pieces { split }
import ./verdict { judge }

test "every race is one outline, and its planned cut wins" {
  set_time_limit(120s)
  for number in 1..=last_race {
    race = Race(number)
    expect Set.of(race.shape).size == race.shape.size
    expect split(race.shape, []).size == 1
    pieces = split(race.shape, race.plan.seam())
    expect pieces.size == race.hedgehogs()
    expect judge(pieces).is_win()
  }
}

test "twins come first, and triplets later" {
  expect tale.size == races_in_tale
  counts = List.filled_by(15, i => Int(Race(i + 1).hedgehogs()))
  expect counts == [2, 2, 2, 2, 2, 2, 2, 3, 3, 3, 2, 3, 2, 2, 3]
}
