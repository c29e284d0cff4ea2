// Shapes for the other tests.
import ./grid { Cell }

pub type Side = Int where 0 <= it <= 2
pub type Walk = List<Side> where it.size <= 7

// The cells that a walk visits, crossing the given side of each.
pub fn blob(walk: Walk) -> List<Cell> {
  var here = Cell { q: 1, r: 1 }
  var cells = Set.of([here])
  for side in walk {
    here = here.neighbors()[side]
    cells.add(here)
  }

  cells.keys()
}

// A straight row of cells, from left to right.
pub fn strip(size: Size) -> List<Cell> {
  List.filled_by(size, i => Cell { q: i / 2 * 3 + 1 + i % 2, r: 1 + i % 2 })
}

// Draws the cells in one line, a row at a time from the top: ^ points up, v down, and . is a gap.
pub fn picture(cells: [Cell]) -> Text {
  marks = Map.of(cells, cell => {
    ((cell.r.floor_div(3), (2 * cell.q + cell.r) / 3), if cell.points_up() { "^" } else { "v" })
  })

  (rows, columns) = (marks.keys().map(at => at.0).sorted(), marks.keys().map(at => at.1).sorted())
  var lines = List<Text>()
  for row in rows[0]..=rows[rows.size - 1] {
    var line = ""
    for column in columns[0]..=columns[columns.size - 1] {
      line += marks.get((row, column)) else "."
    }

    lines.push(line)
  }

  lines.join(" ")
}

expect picture(strip(3) + [Cell { q: 2, r: -1 }]) == "^.. v^v"

// Each line of this has a race's number, its hedgehogs and its picture. Wins are saved by number,
// so changing a line gives people the win for a race that they never ran. Don't write it afresh to
// make a test pass.
const outlines: [u8] = embed "outlines.txt"

pub fn published_race(number: Int) -> Text { outlines.utf8_lossy().lines()[number - 1] }

// The cells in rows from the top, each from the left.
pub fn rows_of(cells: [Cell]) -> List<List<Cell>> {
  Set.of(cells.map(cell => cell.r.floor_div(3)).sorted())
    .keys()
    .map(row => cells.filter(cell => cell.r.floor_div(3) == row).sorted_by(cell => cell.q))
}
