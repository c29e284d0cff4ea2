import random
import ./grid { border, inner_edges }
import ./races { races_in_tale }

test "the planned cut can be made in any order, and isn't finished until its last edge" {
  race = Race(each(1..=races_in_tale))
  var sheet = Sheet(race), seam = race.plan.seam(), rng = random.new(each(0..3))
  rng.shuffle(edit seam)
  for edge in seam {
    expect not sheet.is_finished()
    sheet.snip(edge)
  }

  expect sheet.is_finished() and sheet.cut == seam
}

test "cutting every edge never makes more pieces than there are hedgehogs" {
  race = Race(each(1..=races_in_tale))
  var sheet = Sheet(race)
  var edges = inner_edges(Set.of(race.shape)).keys()
  var rng = random.new(each(0..3))
  rng.shuffle(edit edges)
  for edge in edges { sheet.snip(edge) }
  expect sheet.pieces.size == race.hedgehogs
}

test "the outline can't be cut, and an edge that's cut twice is mended once" {
  race = Race(1)
  var sheet = Sheet(race)
  for (from, to) in border(race.shape) { sheet.snip(from.edge_to(to)) }
  edge = race.plan.seam()[0]
  sheet.toggle(edge)
  sheet.snip(edge)
  expect sheet.cut == [edge]
  sheet.toggle(edge)
  expect sheet.cut.is_empty()
}
