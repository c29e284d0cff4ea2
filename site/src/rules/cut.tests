import random
import ./grid { border, inner_edges }
import ./races { races_in_tale }

test "the planned cut can be made in any order, and isn't finished until its last edge" {
  race = Race(each(1..=races_in_tale))
  var cut = Cut(race), seam = race.plan.seam(), rng = random.new(each(0..3))
  rng.shuffle(edit seam)
  for edge in seam {
    expect not cut.is_finished()
    cut.snip(edge)
  }

  expect cut.is_finished() and cut.edges == seam
}

test "cutting every edge never makes more pieces than there are hedgehogs" {
  race = Race(each(1..=races_in_tale))
  var cut = Cut(race)
  var edges = inner_edges(Set.of(race.shape)).keys()
  var rng = random.new(each(0..3))
  rng.shuffle(edit edges)
  for edge in edges { cut.snip(edge) }
  expect cut.pieces.size == race.hedgehogs
}

test "the outline can't be cut, and an edge that's cut twice is mended once" {
  race = Race(1)
  var cut = Cut(race)
  for (from, to) in border(race.shape) { cut.snip(from.edge_to(to)) }
  edge = race.plan.seam()[0]
  cut.toggle(edge)
  cut.snip(edge)
  expect cut.edges == [edge]
  cut.toggle(edge)
  expect cut.edges.is_empty()
}
