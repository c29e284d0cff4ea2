import random
import ./grid { Corner, Direction, corners_of, inner_edges }
import ./races { last_race }
import ./sketch { Sketch }

fn wins(race: Race, edges: [Edge]) -> Bool {
  cut_along(race, edges).verdict(Sketch(race))?.is_win() == true
}

test "every race is won by its seam, shuffled in with slits, repeats and edges that miss" {
  race = Race(each(1..=last_race))
  var edges = race.plan.seam(), rng = random.new(race.number), slits = 0
  var strays = corners_of(race.shape).flat_map(corner => {
    Direction.all.map(direction => corner.edge_to(corner.step(direction)))
  })

  rng.shuffle(edit strays)
  inner = inner_edges(Set.of(race.shape))
  for edge in strays[..40] {
    if split(race.shape, edges + [edge]).size > race.hedgehogs { continue }
    if inner.has(edge) and not edges.has(edge) { slits += 1 }
    edges.push(edge)
  }

  rng.shuffle(edit edges)
  expect slits > 0 and wins(race, edges)
}

test "a cut that's unfinished or lopsided doesn't win" {
  race = Race(1)
  expect not wins(race, race.plan.seam()[1..])
  expect not wins(race, [Corner { q: -1, r: 0 }.edge_to(Corner { q: 0, r: -1 })])
}
