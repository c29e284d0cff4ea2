// Compares the pieces of two cuts, by pairing each piece with the one that has its first cell.
part of pieces

// Which of the other cut's pieces has this one's first cell.
spec fn home(others: [Piece], piece: Piece) -> Int {
  claim 0 <= result <= others.size
  claim if is_in_any(others, piece.cells[0]) {
    result < others.size and others[result].cells.has(piece.cells[0])
  }

  others.find_where(other => other.cells.has(piece.cells[0])) else others.size
}

// What holds together can't lie partly inside a region that no uncut edge leads out of.
proof fn is_in_or_out(cells: [Cell], count: Int, region: [Cell], shape: [Cell], cut: [Edge]) {
  require 0 < count <= cells.size and holds_together(cells, cut)
  require (every cell in cells { shape.has(cell) }) and is_closed(region, region.size, shape, cut)
  claim every at in 0..count { region.has(cells[at]) == region.has(cells[0]) }

  if count == 1 { return }
  is_in_or_out(cells, count - 1, region, shape, cut)
  last = cells[count - 1]
  prove every at in 0..count - 1 {
    if are_joined(cells[at], last, cut) { are_joined(last, cells[at], cut) }
  }
}

// Whether some piece of the other cut has this one's first cell, and lies wholly inside it.
spec fn has_heir(piece: Piece, after: [Piece]) -> Bool {
  at = home(after, piece)
  at < after.size and every cell in after[at].cells { piece.cells.has(cell) }
}

proof fn closed_piece_has_heir(shape: [Cell], cut: [Edge], others: [Piece], piece: Piece) {
  require is_split(others, shape, cut) and shape.has(piece.cells[0])
  require is_closed(piece.cells, piece.cells.size, shape, cut)
  claim has_heir(piece, others)

  heir = others[home(others, piece)]
  is_in_or_out(heir.cells, heir.cells.size, piece.cells, shape, cut)
}

proof fn finds_heir(
  shape: [Cell],
  less: [Edge],
  more: [Edge],
  before: [Piece],
  after: [Piece],
  piece: Piece,
) {
  require is_split(before, shape, less) and is_split(after, shape, more)
  require is_part_of(less, more, shape) and before.has(piece)
  claim has_heir(piece, after)

  prove every cell in piece.cells { shape.has(cell) }
  prove every a in shape {
    every b in shape {
      if are_joined(a, b, more) { are_joined(a, b, less) }
    }
  }

  closed_piece_has_heir(shape, more, after, piece)
}

// If each later piece is an heir, there's nowhere else for a cell to go.
proof fn heir_gets(cell: Cell, piece: Piece, before: [Piece], after: [Piece]) {
  require before.has(piece) and are_apart(before)
  require piece.cells.has(cell) and is_in_any(after, cell)
  require every other in before { has_heir(other, after) }
  require every at in 0..after.size {
    any other in before { home(after, other) == at }
  }

  claim after[home(after, piece)].cells.has(cell)

  at = after.find_where(other => other.cells.has(cell)) else return
  owner = before.first_where(other => home(after, other) == at) else return
  prove owner.cells.has(cell)
}

spec fn borders(piece: Piece, edge: Edge) -> Bool {
  any cell in piece.cells { is_beside(edge, cell) }
}

spec fn is_beside(edge: Edge, cell: Cell) -> Bool {
  any other: Cell { is_between(edge, cell, other) }
}

// Numbers each later piece by the earlier one that it came from. A piece that was parted would use
// its number twice, so whichever has the new edge's downward cell gets a spare number instead.
spec fn slot(before: [Piece], edge: Edge, piece: Piece) -> Int {
  is_new = any cell in piece.cells { cell.q.floor_mod(3) == 1 and is_beside(edge, cell) }
  if is_new { before.size } else { home(before, piece) }
}

proof fn slots_differ(
  shape: [Cell],
  cut: [Edge],
  edge: Edge,
  before: [Piece],
  after: [Piece],
  i: Int,
  j: Int,
) {
  require is_split(before, shape, cut) and is_split(after, shape, cut + [edge])
  require 0 <= i < j < after.size
  claim slot(before, edge, after[i]) != slot(before, edge, after[j])

  prove every a in after[i].cells {
    every b in after[j].cells {
      if is_beside(edge, a) and is_beside(edge, b) {
        (a.q.floor_mod(3) == 1) != (b.q.floor_mod(3) == 1)
      }
    }
  }

  prove shape.has(after[i].cells[0]) and shape.has(after[j].cells[0])

  if not borders(after[i], edge) { far_piece_is_whole(shape, cut, edge, before, after[i]) }
  if not borders(after[j], edge) { far_piece_is_whole(shape, cut, edge, before, after[j]) }
}

// A piece that doesn't border the new edge was already cut off.
proof fn far_piece_is_whole(shape: [Cell], cut: [Edge], edge: Edge, before: [Piece], piece: Piece) {
  require is_split(before, shape, cut) and shape.has(piece.cells[0]) and not borders(piece, edge)
  require is_closed(piece.cells, piece.cells.size, shape, cut + [edge])
  claim has_heir(piece, before)

  closed_piece_has_heir(shape, cut, before, piece)
}

proof fn is_never_split_uncut(piece: Piece, cells: [Cell], pieces: [Piece]) {
  require has_just(piece, cells) and is_split(pieces, cells, [])
  claim pieces.size == 1

  cutting_more_only_divides(cells, [], [], pieces, [piece])
}

proof fn a_copy_is_a_piece(piece: Piece, motion: Motion, cells: [Cell]) {
  require cells.size == piece.cells.size
  require every at, cell in piece.cells { lands(motion, cell, cells[at]) }
  claim cells.all_distinct(cell => cell) and is_connected(cells)

  prove every i, a in piece.cells {
    every j, b in piece.cells {
      (a == b) == (cells[i] == cells[j]) and if touches(a, b) { touches(cells[i], cells[j]) }
    }
  } by {
    lands_one_to_one(motion, a, cells[i], b, cells[j])
    if touches(a, b) { neighbors_stay_neighbors(motion, a, cells[i], b, cells[j]) }
  }
}

proof fn every_way_out_is_cut(pieces: [Piece], cut: [Edge], piece: Piece, a: Cell, b: Cell) {
  require are_borders(cut, pieces) and pieces.has(piece)
  require piece.cells.has(a) and are_joined(a, b, cut)
  claim piece.cells.has(b)

  edge = Edge { q: (a.q + b.q) / 3, r: (a.r + b.r) / 3 }
  prove is_between(edge, a, b)
}
