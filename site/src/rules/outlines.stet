// The shape of each race's outline, for its picture in the list. Growing all the rematches would
// take seconds on the page, and more steps than a constant is allowed.
import ./grid { Cell }
import ./races { RaceNumber }

// A line has a race's number, its hedgehogs, and its rows: ^ points up, v down, and . is a gap.
const published: [u8] = embed "outlines.txt"

// These are the race's cells, but slid to wherever the picture puts them.
pub fn silhouette(number: RaceNumber) -> List<Cell> {
  var cells = List<Cell>()
  for row, marks in published.split('\n').list()[number - 1].words().list()[2..] {
    for column, mark in marks {
      if mark == '.' { continue }
      r = 3 * row + if mark == '^' { 2 } else { 1 }

      // If the first column points the wrong way for the grid, every cell moves one column along.
      across = 3 * (column + (column + r) % 2)
      cells.push(Cell { q: (across - r) / 2, r })
    }
  }

  cells
}
