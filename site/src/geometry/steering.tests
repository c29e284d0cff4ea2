import ../rules/grid { corners_of }
import ../rules/races { Race, last_race }

test "the arrows reach every corner of every race without cutting" {
  shape = Race(each(1..=last_race)).shape
  frame = Frame.around(shape)
  var reached = Set.of([corners_of(shape)[0]]), visited = 0
  while visited < reached.size {
    for key in ["ArrowLeft", "ArrowRight", "ArrowUp", "ArrowDown"] {
      move = steer(reached.key_at(visited), key, frame) else continue
      expect not move.is_cut
      reached.add(move.to)
    }

    visited += 1
  }

  expect reached.has_all(Set.of(corners_of(shape)))
}
