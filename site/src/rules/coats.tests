import ./motion { Motion }
import ./races { Race }
import ./sketch { shaded }
import ./winning { cut_along }

// The eighth race's hedgehogs lie in a row, each one dot down and one to the right of the last.
fn triplets() -> List<Piece> { cut_along(Race(8), Race(8).plan.seam()).pieces }

// Shades so many of each hedgehog's cells, and slides the teal sheet so many hedgehogs along.
fn coats(gold_cells: [Int], teal_slide: Int?) -> List<Int> {
  pieces = triplets()
  var sketch = shaded(Race(8), [0, 1, 2].flat_map(i => pieces[i].cells[..gold_cells[i]].list()))
  if teal_slide is some(by) { sketch.lay(0, Motion { q: by, r: by }) }
  coated(pieces, sketch).filter_map(piece => pieces.find(piece))
}

test "gold goes to the piece with the most gold cells, and a tie to the first" {
  expect coats([0, 0, 0], none) == [0, 1, 2]
  expect coats([1, 2, 0], none) == [1, 0, 2]
  expect coats([1, 2, 3], none) == [2, 0, 1]
  expect coats([1, 2, 2], none) == [1, 0, 2]
  expect coats([14, 14, 14], none) == [0, 1, 2]
}

test "teal goes to whichever of the other two has more teal cells" {
  expect coats([3, 0, 0], 1) == [0, 1, 2]
  expect coats([3, 0, 0], 2) == [0, 2, 1]
  expect coats([0, 3, 0], 1) == [1, 2, 0]
  expect coats([0, 0, 3], -1) == [2, 1, 0]
  expect coats([0, 0, 3], 1) == [2, 0, 1]
}

test "a cell with several colors counts for each" { expect coats([1, 3, 2], 0) == [1, 2, 0] }
