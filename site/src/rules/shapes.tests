// Shapes for the other tests.
import ./grid { Cell }

pub type Side = Int where 0 <= it <= 2
pub type Walk = List<Side> where it.size <= 7

// The cells that a walk visits, crossing the given side of each.
pub fn blob(walk: Walk) -> List<Cell> {
  var here = Cell { q: 1, r: 1 }
  var cells = Set.of([here])
  for side in walk {
    here = here.neighbors()[side]
    cells.add(here)
  }

  cells.keys()
}

// A straight row of cells, from left to right.
pub fn strip(size: Size) -> List<Cell> {
  List.filled_by(size, i => Cell { q: i / 2 * 3 + 1 + i % 2, r: 1 + i % 2 })
}
