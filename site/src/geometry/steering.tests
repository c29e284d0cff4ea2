import ../rules/grid { corners_of, inner_edges }
import ../rules/races { Race, last_race }

test "the arrows reach every corner of every race without cutting" {
  shape = Race(each(1..=last_race)).shape
  frame = Frame.around(shape)
  var reached = Set.of([corners_of(shape)[0]]), visited = 0
  while visited < reached.size {
    for key in ["ArrowLeft", "ArrowRight", "ArrowUp", "ArrowDown"] {
      move = steer(reached.key_at(visited), key, frame) else continue
      expect not move.is_cut
      reached.add(move.to)
    }

    visited += 1
  }

  expect reached.has_all(Set.of(corners_of(shape)))
}

test "each letter cuts toward its own side of S" {
  (key, q, r) = each(("w", 0, 0), ("e", 1, 0), ("a", -1, 1), ("D", 1, 1), ("z", -1, 2), ("x", 0, 2))
  expect steer(Corner { q: 0, r: 1 }, key, Frame.around(Race(1).shape))
    == Move { to: Corner { q, r }, is_cut: true }
}

test "the letters can cut every inner edge of every race" {
  shape = Race(each(1..=last_race)).shape
  frame = Frame.around(shape)
  var edges = inner_edges(Set.of(shape))
  for corner in corners_of(shape) {
    for key in ["w", "e", "a", "d", "z", "x"] {
      move = steer(corner, key, frame) else continue
      if move.is_cut { _ = edges.swap_remove(corner.edge_to(move.to)) }
    }
  }

  expect edges.is_empty()
}
