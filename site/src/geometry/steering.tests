import ../rules/grid { corners_of, inner_edges }
import ../rules/motion { Motion }
import ../rules/placing { settled }
import ../rules/races { Race, last_race }

test "the arrows reach every corner of every race without cutting" {
  shape = Race(each(1..=last_race)).shape
  frame = Frame.around(shape)
  var reached = Set.of([corners_of(shape)[0]]), visited = 0
  while visited < reached.size {
    for key in ["ArrowLeft", "ArrowRight", "ArrowUp", "ArrowDown"] {
      move = steer(reached.key_at(visited), key, frame) else continue
      expect not move.is_cut
      reached.add(move.to)
    }

    visited += 1
  }

  expect reached.has_all(Set.of(corners_of(shape)))
}

test "each letter cuts toward its own side of S" {
  (key, q, r) = each(("w", 0, 0), ("e", 1, 0), ("a", -1, 1), ("D", 1, 1), ("z", -1, 2), ("x", 0, 2))
  expect steer(Corner { q: 0, r: 1 }, key, Frame.around(Race(1).shape))
    == Move { to: Corner { q, r }, is_cut: true }
}

test "the letters can cut every inner edge of every race" {
  shape = Race(each(1..=last_race)).shape
  frame = Frame.around(shape)
  var edges = inner_edges(Set.of(shape))
  for corner in corners_of(shape) {
    for key in ["w", "e", "a", "d", "z", "x"] {
      move = steer(corner, key, frame) else continue
      if move.is_cut { _ = edges.swap_remove(corner.edge_to(move.to)) }
    }
  }

  expect edges.is_empty()
}

test "the arrows take the pencil straight across or up and down, to every cell of every race" {
  shape = Race(each(1..=last_race)).shape
  frame = Frame.around(shape)
  ways = [("ArrowLeft", -1, 0), ("ArrowRight", 1, 0), ("ArrowUp", 0, -1), ("ArrowDown", 0, 1)]
  var reached = Set.of([shape[0]]), visited = 0
  while visited < reached.size {
    cell = copy reached.key_at(visited)
    for (key, across, down) in ways {
      next = steer_pencil(cell, key, frame) else continue
      expect 2 * next.q + next.r == 2 * cell.q + cell.r + 3 * across
      expect next.r.floor_div(3) == cell.r.floor_div(3) + down
      reached.add(next)
    }

    visited += 1
  }

  expect reached.has_all(Set.of(shape))
}

test "the letters slide a sheet to every place where it overlaps the outline" {
  shape = Race(each(1, 4, 8, 66, last_race)).shape
  pose = each(motion.all_poses())
  places = Set.of(shape.flat_map(from => shape.filter_map(onto => pose.carrying(from, onto))))
  var reached = Set.of([settled(Motion { pose }, shape)]), visited = 0
  while visited < reached.size {
    lie = copy reached.key_at(visited)
    for key in ["w", "e", "a", "d", "z", "x"] {
      way = slide_direction(key, Corner { q: lie.q, r: lie.r }) else panic("not a sliding key")
      next = Motion { pose, q: lie.q + way.q, r: lie.r + way.r }
      if places.has(next) { reached.add(next) }
    }

    visited += 1
  }

  expect reached == places
}
