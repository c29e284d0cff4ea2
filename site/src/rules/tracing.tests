import random
import ./grid { Corner, Edge, inner_edges }
import ./races { last_race, races_in_tale }
import ./shapes { rows_of }
import ./sketch { shaded }

// Brings a sheet to a place with just Lay, Flip, Turn and one drag.
fn lay_by_hand(edit sketch: Sketch, sheet: Int, wanted: Motion) {
  sketch.lay_or_lift(sheet)
  if wanted.pose.is_flipped { sketch.flip(sheet) }
  for _ in 0..5 {
    if sketch.placings[sheet]?.pose != wanted.pose { sketch.turn(sheet) }
  }

  placing = sketch.placings[sheet] else panic("not laid")
  sketch.slide(sheet, wanted.q - placing.q, wanted.r - placing.r)
}

test "every race's plan can be sketched by hand, and cutting it out cuts just its seam, and wins" {
  race = Race(each(1..=last_race))
  var sketch = shaded(race, race.plan.body)
  for sheet, motion in race.plan.motions[1..] {
    expect readiness(sketch) == :unfinished and cut_out(sketch) is none
    lay_by_hand(edit sketch, sheet, motion)
  }

  cut = cut_out(sketch) else panic("not ready")
  expect Set.of(cut.edges) == Set.of(race.plan.seam()) and cut.verdict(sketch)?.is_win() == true
}

test "colors that fill the outline aren't enough, unless they're in one piece and every sheet is laid" {
  race = Race(1)
  rows = rows_of(race.shape)
  var sketch = shaded(race, rows[0][1..] + rows[1] + rows[2])
  sketch.lay(0, race.plan.motions[1])
  expect readiness(sketch) == :unfinished
  sketch.shade(rows[5][0], true)
  expect readiness(sketch) == :scattered and cut_out(sketch) is none
  expect readiness(shaded(race, race.shape)) == :unfinished

  // The plum sheet isn't laid, and two halves aren't three hedgehogs.
  triplets = Race(8)
  expect readiness(shaded(triplets, triplets.shape)) == :unfinished
}

test "a verdict's sketch has each copy meeting its own piece just where the closest fit did" {
  race = Race(each(1..=races_in_tale))
  var edges = inner_edges(Set.of(race.shape)).keys(), rng = random.new(each(0..3))
  rng.shuffle(edit edges)
  cut = cut_along(race, edges)
  verdict = cut.verdict(Sketch(race)) else panic("not finished")
  colors = traced(cut, verdict).colors()
  gold = verdict.layers[0].cells
  expect colors[0] == gold and colors.size == race.hedgehogs
  for i, layer in verdict.layers {
    met = layer.cells.filter(cell => gold.has(layer.motion.move(cell)))
    expect not met.is_empty()
    expect Set.of(colors[i].filter(cell => layer.cells.has(cell))) == Set.of(met)
  }
}

test "the first race is cut out in four edges, and the eighth in eight" {
  (number, edges) = each((1, 4), (8, 8))
  race = Race(number)
  var sketch = shaded(race, race.plan.body)
  for sheet, motion in race.plan.motions[1..] { sketch.lay(sheet, motion) }
  cut = cut_out(sketch)?.edges else panic("not ready")
  expect cut.size == edges
  if number == 1 {
    expect Set.of(cut) == Set.of([-3, -1, 1, 3].map(q => Edge { q, r: 2 }))
  }
}

test "a cut that wasn't planned is traced, and cut out again" {
  race = Race(2)
  dots = List.filled_by(6, i => Corner { q: 0, r: i - 1 })
  cut = cut_along(race, List.filled_by(5, i => dots[i].edge_to(dots[i + 1])))
  again = cut_out(traced(cut, cut.verdict(Sketch(race)) else panic("not finished")))
    else panic("not ready")
  expect Set.of(again.edges) == Set.of(cut.edges) and not race.is_as_planned(again.edges)
}

test "each hedgehog can be the shaded one, keeps its color, and goes back the way its sheet came" {
  race = Race(each(1..=races_in_tale))
  planned = race.plan.motions.map(motion => race.plan.body.map(cell => motion.move(cell)))
  gold = each(0..race.hedgehogs)
  var others = List.filled_by(race.hedgehogs, i => i).filter(i => i != gold)
  if each(false, true) { others.reverse() }
  var sketch = shaded(race, planned[gold])
  for sheet, other in others {
    placings =
      motion.all_poses().filter_map(pose => pose.carrying(planned[gold][0], planned[other][0]))
    placing = placings.first_where(it => planned[gold].map(cell => it.move(cell)) == planned[other])
    sketch.lay(sheet, placing else panic("not alike"))
  }

  verdict = cut_out(sketch)?.verdict(sketch) else panic("not ready")
  for color, cells in sketch.colors() {
    expect Set.of(verdict.pieces[color].cells) == Set.of(cells)
    expect cells.map(cell => verdict.layers[color].motion.move(cell)) == sketch.shading
  }
}
