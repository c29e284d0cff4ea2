// Turns a sketch into a cut, and a verdict into a sketch.
import ./grid { Cell, Edge }
import ./pieces { split }
import ./races { Race }
import ./sheet { Sheet }
import ./sketch { Sketch }
import ./verdict { Verdict }
import ./winning { cut_along }

// A sketch is `scattered` if all that's wrong is that its shading isn't in one piece.
pub type Readiness = unfinished | scattered | ready

pub fn readiness(sketch: Sketch) -> Readiness {
  is_laid = sketch.papers.all(paper => paper is not none)
  if not (is_laid and sketch.clashes().is_empty() and sketch.bare().is_empty()) {
    return :unfinished
  }

  if split(sketch.shading, []).size == 1 { :ready } else { :scattered }
}

// A fresh outline, cut along the borders between the colors.
pub fn cut_out(sketch: Sketch) -> Sheet? {
  if readiness(sketch) != :ready { return none }
  cut_along(sketch.race, borders(sketch.colors()))
}

// The edges round each color. Those that are on the outline are refused by the knife.
fn borders(colors: [List<Cell>]) -> List<Edge> { colors.flat_map(cells => edges_round(cells)) }

fn edges_round(cells: [Cell]) -> List<Edge> {
  cells.flat_map(cell => {
    cell.neighbors().filter(other => not cells.has(other)).map(other => cell.edge_with(other))
  })
}

// The verdict lays each piece on the gold one, so each sheet has to go the opposite way.
pub fn traced(race: Race, verdict: Verdict) -> Sketch {
  var sketch = Sketch(race)
  for cell in verdict.layers[0].cells { sketch.shade(cell, true) }
  for paper, layer in verdict.layers[1..] { sketch.lay(paper, layer.motion.reversed()) }
  sketch
}
