// Shows that a sketch's colors are pieces, just when it fills the outline.
part of tracing

proof fn a_copy_is_a_color(sketch: Sketch, gold: Piece, placing: Motion, piece: Piece, color: Int) {
  require 0 <= color < sketch.race.hedgehogs and is_color(gold, sketch, 0)
  require if color == 0 { placing == Motion {} } else { sketch.placings[color - 1] == placing }
  require is_copy_of(piece, gold.cells, placing)
  claim is_color(piece, sketch, color)

  prove every cell: Cell { gold.cells.has(cell) == sketch.shading.has(cell) }
  prove every cell: Cell {
    covers(gold.cells, placing, cell) == covers(sketch.shading, placing, cell)
  }
}

proof fn a_copy_is_whole(sketch: Sketch, gold: Piece, placing: Motion, piece: Piece) {
  require is_color(gold, sketch, 0) and is_copy_of(piece, gold.cells, placing)
  require every cell in piece.cells { sketch.race.shape.has(cell) }
  claim every cell in sketch.shading { lands_in(placing, cell, sketch.race.shape) } by {
    prove gold.cells.has(cell) and lands_in(placing, cell, piece.cells)
  }
}

proof fn colors_are_parts(sketch: Sketch, pieces: [Piece]) {
  require pieces.size == sketch.race.hedgehogs
  require every color, piece in pieces { is_color(piece, sketch, color) }
  claim are_parts_of(pieces, sketch.race.shape)
    == ((every cell: Cell { sketch.is_colored(cell) == sketch.race.shape.has(cell) })
      and every cell: Cell { not sketch.has_several_colors(cell) })

  prove every cell: Cell {
    sketch.has_several_colors(cell) == any later, piece in pieces {
      any earlier in 0..later { piece.cells.has(cell) and pieces[earlier].cells.has(cell) }
    }
  }
}

proof fn the_way_back_makes_a_copy(
  gold: Piece,
  piece: Piece,
  motion: Motion,
  back: Motion,
  shape: [Cell],
) {
  require coincide(gold, piece, motion)
  require undoes(back, motion)
  require (every cell in gold.cells { shape.has(cell) })
    and every cell in piece.cells { shape.has(cell) }
  claim is_copy_of(piece, gold.cells, back) and overlaps(back, shape)

  prove covers(piece.cells, motion, gold.cells[0])
}

proof fn copies_divide_the_outline(sketch: Sketch, pieces: [Piece]) {
  require pieces.size == sketch.race.hedgehogs and are_parts_of(pieces, sketch.race.shape)
  require is_color(pieces[0], sketch, 0)
  require every sheet in 0..pieces.size - 1 {
    sketch.placings[sheet] is some(placing)
      and is_copy_of(pieces[sheet + 1], pieces[0].cells, placing)
  }

  claim divides_outline(sketch) and every color, piece in pieces { is_color(piece, sketch, color) }

  prove every color, piece in pieces { is_color(piece, sketch, color) } by {
    if color > 0 and sketch.placings[color - 1] is some(placing) {
      a_copy_is_a_color(sketch, pieces[0], placing, piece, color)
    }
  }

  colors_are_parts(sketch, pieces)
}

// A piece that's all of one color has none of any other.
proof fn has_one_color(sketch: Sketch, piece: Piece, own: Int) {
  require fills_outline(sketch)
    and 0 <= own < sketch.race.hedgehogs
    and is_color(piece, sketch, own)
  claim every color in 0..sketch.race.hedgehogs {
    (cells_colored(piece, sketch, color) > 0) == (color == own)
  }

  prove every color in 0..sketch.race.hedgehogs {
    every cell in piece.cells { sketch.has_color(cell, color) == (color == own) }
  }
}

spec fn is_a_color(piece: Piece, sketch: Sketch) -> Bool {
  any color in 0..sketch.race.hedgehogs { is_color(piece, sketch, color) }
}

// The color of a piece that has just one.
spec fn color_of(piece: Piece, sketch: Sketch) -> Int {
  if is_color(piece, sketch, 0) { 0 } else if is_color(piece, sketch, 1) { 1 } else { 2 }
}

proof fn colors_get_their_coats(sketch: Sketch, pieces: [Piece], order: [Piece]) {
  require fills_outline(sketch) and pieces.size == sketch.race.hedgehogs
  require are_parts_of(pieces, sketch.race.shape)
  require every piece in pieces { is_a_color(piece, sketch) }
  require is_permutation(order, pieces) and are_coated(order, pieces, sketch)
  claim every color, piece in order { is_color(piece, sketch, color) }

  prove every piece in pieces {
    0 <= color_of(piece, sketch) < pieces.size and is_color(piece, sketch, color_of(piece, sketch))
  }

  prove every piece in pieces {
    (cells_colored(piece, sketch, 0) > 0) == (color_of(piece, sketch) == 0)
      and (cells_colored(piece, sketch, 1) > 0) == (color_of(piece, sketch) == 1)
  } by {
    has_one_color(sketch, piece, color_of(piece, sketch))
  }

  prove every later, piece in pieces {
    every earlier in 0..later { color_of(piece, sketch) != color_of(pieces[earlier], sketch) }
  } by {
    prove piece.cells.has(piece.cells[0]) and not pieces[earlier].cells.has(piece.cells[0])
  }

  prove every piece in pieces {
    cells_colored(piece, sketch, 0) >= 0 and cells_colored(piece, sketch, 1) >= 0
  }

  prove any at in 0..pieces.size { color_of(pieces[at], sketch) == 0 }
  prove any at in 0..pieces.size { color_of(pieces[at], sketch) == 1 }
  prove color_of(order[0], sketch) == 0
  prove color_of(order[1], sketch) == 1
  prove order.size == 2 or color_of(order[2], sketch) == 2
}

proof fn a_copy_goes_back(
  sketch: Sketch,
  gold: Piece,
  piece: Piece,
  sheet: Int,
  placing: Motion,
  back: Motion,
) {
  require 0 <= sheet < sketch.placings.size
    and sketch.placings[sheet] == placing
    and undoes(back, placing)
  require is_color(gold, sketch, 0) and is_color(piece, sketch, sheet + 1)
  require copies_are_whole(sketch)
  claim coincide(gold, piece, back)

  prove every cell: Cell { gold.cells.has(cell) == sketch.shading.has(cell) }
  prove every cell: Cell {
    piece.cells.has(cell) == covers(sketch.shading, placing, cell)
  }

  prove every cell in gold.cells { lands_in(placing, cell, sketch.race.shape) }
}

proof fn own_fit_is_closest(sketch: Sketch, motions: [Motion], pieces: [Piece]) {
  require pieces.size == sketch.race.hedgehogs and motions.size == pieces.size - 1
  require copies_are_whole(sketch)
  require every color, piece in pieces { is_color(piece, sketch, color) }
  require every at, back in motions {
    sketch.placings[at] is some(placing) and undoes(back, placing)
  }

  claim is_closest_fit(motions, pieces)

  prove every at, back in motions { coincide(pieces[0], pieces[at + 1], back) } by {
    if sketch.placings[at] is some(placing) {
      a_copy_goes_back(sketch, pieces[0], pieces[at + 1], at, placing, back)
    }
  }

  coinciding_is_closest(motions, pieces)
}
