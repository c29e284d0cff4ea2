// The pieces that a shape falls into when it's cut.
import ./fit { covers, lands_in }
import ./grid { Cell, Edge, is_between, touches }
import ./motion { Motion, lands, lands_one_to_one, neighbors_stay_neighbors }

part proofs/pieces

// Only this file can make a Piece, so nothing that's in several bits can ever be compared.
pub type Piece { pub readonly cells: List<Cell> }
  claim @cells.size > 0 and @cells.all_distinct(cell => cell)
  claim is_connected(@cells)

// Each cell shares an edge with an earlier one, so all of them can be reached from the first.
spec fn is_connected(cells: [Cell]) -> Bool {
  every later in 1..cells.size {
    any earlier in 0..later { touches(cells[earlier], cells[later]) }
  }
}

// Whether two cells share an edge that hasn't been cut.
spec fn are_joined(a: Cell, b: Cell, cut: [Edge]) -> Bool {
  touches(a, b) and not any edge in cut { is_between(edge, a, b) }
}

// Whether these are the pieces that the cut makes of the shape.
pub spec fn is_split(pieces: [Piece], shape: [Cell], cut: [Edge]) -> Bool {
  // Each cell of the shape is in just one piece, and no cell is made up.
  (every cell: Cell { shape.has(cell) == is_in_any(pieces, cell) })
    and are_apart(pieces)
    // The shape comes apart where it was cut, and nowhere else.
    and (every piece in pieces { holds_together(piece.cells, cut) })
    and every piece in pieces { is_closed(piece.cells, piece.cells.size, shape, cut) }
}

pub fn split(shape: [Cell], cut: [Edge]) -> List<Piece> {
  claim is_split(result, shape, cut)

  var pieces = List<Piece>(), rest = shape.list()
  while rest.size > 0 {
    invariant every cell: Cell {
      shape.has(cell) == (rest.has(cell) or is_in_any(pieces, cell))
    }

    invariant are_apart(pieces) and every cell in rest { not is_in_any(pieces, cell) }
    invariant every done in pieces { is_closed(done.cells, done.cells.size, shape, cut) }

    piece = piece_around(rest[0], rest, cut)
    prove every cell in piece.cells {
      every other in shape {
        if are_joined(cell, other, cut) { are_joined(other, cell, cut) and rest.has(other) }
      }
    }

    rest = rest.filter(cell => not piece.cells.has(cell))
    pieces.push(piece)
  }

  pieces
}

spec fn is_in_any(pieces: [Piece], cell: Cell) -> Bool {
  any piece in pieces { piece.cells.has(cell) }
}

spec fn are_apart(pieces: [Piece]) -> Bool {
  every later, piece in pieces {
    every earlier in 0..later {
      every cell in piece.cells { not pieces[earlier].cells.has(cell) }
    }
  }
}

// Whether uncut edges lead from the first cell to all the others.
spec fn holds_together(cells: [Cell], cut: [Edge]) -> Bool {
  every later in 1..cells.size {
    any earlier in 0..later { are_joined(cells[earlier], cells[later], cut) }
  }
}

// Whether `cells` has each cell of the shape that's joined to one of its first `count`.
spec fn is_closed(cells: [Cell], count: Int, shape: [Cell], cut: [Edge]) -> Bool {
  every at, cell in cells {
    every other in shape {
      if at < count and are_joined(cell, other, cut) { cells.has(other) }
    }
  }
}

fn piece_around(start: Cell, shape: [Cell], cut: [Edge]) -> Piece {
  proved require shape.has(start)
  claim result.cells.has(start) and every cell in result.cells { shape.has(cell) }
  claim is_closed(result.cells, result.cells.size, shape, cut) and holds_together(result.cells, cut)

  var cells: List<Cell> = [start], visited = 0
  while visited < cells.size {
    invariant visited <= cells.size and is_closed(cells, visited, shape, cut)

    cell = copy cells[visited]
    neighbors = joined_neighbors(cell, cut)
    for at, neighbor in neighbors {
      invariant visited < cells.size and is_closed(cells, visited, shape, cut)
      invariant cells[visited] == cell and cells[0] == start and holds_together(cells, cut)
      invariant every seen in neighbors[..at] {
        if shape.has(seen) { cells.has(seen) }
      }

      if shape.has(neighbor) and not cells.has(neighbor) { cells.push(neighbor) }
    }

    visited += 1
  }

  Piece { cells }
}

fn joined_neighbors(cell: Cell, cut: [Edge]) -> List<Cell> {
  claim every other: Cell { result.has(other) == are_joined(cell, other, cut) }

  cell.neighbors().filter(neighbor => not is_cut(cell, neighbor, cut))
}

fn is_cut(cell: Cell, neighbor: Cell, cut: [Edge]) -> Bool {
  claim if touches(cell, neighbor) { result == not are_joined(cell, neighbor, cut) }

  cut.has(cell.edge_with(neighbor))
}

// Whether there's a piece with just these cells.
pub spec fn is_one_piece(cells: [Cell]) -> Bool {
  any piece: Piece { has_just(piece, cells) }
}

spec fn has_just(piece: Piece, cells: [Cell]) -> Bool {
  every cell: Cell { piece.cells.has(cell) == cells.has(cell) }
}

pub fn one_piece(cells: [Cell]) -> Piece? {
  claim (result is not none) == is_one_piece(cells)
  claim if result is some(piece) { has_just(piece, cells) }

  pieces = split(cells, [])
  prove every piece: Piece {
    if has_just(piece, cells) { pieces.size == 1 }
  } by {
    is_never_split_uncut(piece, cells, pieces)
  }

  if pieces.size != 1 { return none }
  pieces[0]
}

pub fn Piece.moved(self, motion: Motion) -> Piece {
  claim every cell: Cell { result.cells.has(cell) == covers(@cells, motion, cell) }
  claim every cell in @cells { lands_in(motion, cell, result.cells) }

  cells = @cells.map(cell => motion.move(cell))
  proof a_copy_is_a_piece(self, motion, cells)
  Piece { cells }
}

// The edges round each of the pieces, which may have repeats.
pub fn borders_of(pieces: [Piece]) -> List<Edge> {
  claim are_borders(result, pieces)

  var edges = List<Edge>()
  for piece in pieces { edges.extend(edges_round(piece.cells)) }

  edges
}

fn edges_round(cells: [Cell]) -> List<Edge> {
  claim every edge: Edge { result.has(edge) == leads_out(edge, cells, cells) }

  var edges = List<Edge>()
  for at, cell in cells {
    invariant every edge: Edge { edges.has(edge) == leads_out(edge, cells[..at], cells) }

    edges.extend(ways_out(cell, cells))
  }

  edges
}

fn ways_out(cell: Cell, cells: [Cell]) -> List<Edge> {
  claim every edge: Edge { result.has(edge) == is_way_out(edge, cell, cells) }

  cell.neighbors().filter(other => not cells.has(other)).map(other => cell.edge_with(other))
}

spec fn is_way_out(edge: Edge, cell: Cell, cells: [Cell]) -> Bool {
  any other: Cell { is_between(edge, cell, other) and not cells.has(other) }
}

spec fn leads_out(edge: Edge, from: [Cell], cells: [Cell]) -> Bool {
  any cell in from { is_way_out(edge, cell, cells) }
}

pub spec fn are_borders(edges: [Edge], pieces: [Piece]) -> Bool {
  every edge: Edge {
    edges.has(edge) == any piece in pieces { leads_out(edge, piece.cells, piece.cells) }
  }
}

// Whether each cell of the shape is in just one of the pieces, and they have no others.
pub spec fn are_parts_of(pieces: [Piece], shape: [Cell]) -> Bool {
  (every cell: Cell { shape.has(cell) == is_in_any(pieces, cell) }) and are_apart(pieces)
}

pub proof fn borders_split_off_the_parts(pieces: [Piece], shape: [Cell], cut: [Edge]) {
  require are_parts_of(pieces, shape) and are_borders(cut, pieces)
  claim is_split(pieces, shape, cut)

  prove every piece in pieces { is_closed(piece.cells, piece.cells.size, shape, cut) } by {
    prove every a in piece.cells {
      every b in shape {
        if are_joined(a, b, cut) { piece.cells.has(b) }
      }
    } by {
      every_way_out_is_cut(pieces, cut, piece, a, b)
    }
  }
}

// Whether the edge has a cell of the shape on each side.
pub spec fn is_inner(edge: Edge, shape: [Cell]) -> Bool {
  any a in shape {
    any b in shape { is_between(edge, a, b) }
  }
}

// Whether `more` cuts the shape wherever `less` does.
pub spec fn is_part_of(less: [Edge], more: [Edge], shape: [Cell]) -> Bool {
  every edge in less { more.has(edge) or not is_inner(edge, shape) }
}

pub spec fn have_same_cells(a: Piece, b: Piece) -> Bool {
  (every cell in a.cells { b.cells.has(cell) }) and every cell in b.cells { a.cells.has(cell) }
}

pub proof fn one_edge_adds_at_most_one_piece(
  shape: [Cell],
  cut: [Edge],
  edge: Edge,
  before: [Piece],
  after: [Piece],
) {
  require is_split(before, shape, cut) and is_split(after, shape, cut + [edge])
  claim after.size <= before.size + 1

  prove every i, piece in after {
    every j in 0..i { slot(before, edge, after[j]) != slot(before, edge, piece) }
  } by {
    slots_differ(shape, cut, edge, before, after, j, i)
  }

  pigeonhole_in_range(after, piece => slot(before, edge, piece), 0, before.size + 1)
}

// Cutting more never leaves fewer pieces. If it leaves as many, they're the same ones.
pub proof fn cutting_more_only_divides(
  shape: [Cell],
  less: [Edge],
  more: [Edge],
  before: [Piece],
  after: [Piece],
) {
  require is_split(before, shape, less) and is_split(after, shape, more)
  require is_part_of(less, more, shape)
  claim before.size <= after.size
  claim if before.size == after.size {
    every piece in before {
      any same in after { have_same_cells(piece, same) }
    }
  }

  prove every piece in before { has_heir(piece, after) } by {
    finds_heir(shape, less, more, before, after, piece)
  }

  pigeonhole_in_range(before, piece => home(after, piece), 0, after.size)
  if before.size == after.size {
    prove every piece in before { have_same_cells(piece, after[home(after, piece)]) } by {
      prove every cell in piece.cells { after[home(after, piece)].cells.has(cell) } by {
        heir_gets(cell, piece, before, after)
      }
    }
  }
}
