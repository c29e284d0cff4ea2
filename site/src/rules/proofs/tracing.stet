// Shows that a sketch's colors are pieces, just when it fills the outline.
part of tracing

proof fn a_copy_is_a_color(sketch: Sketch, gold: Piece, lie: Motion, piece: Piece, color: Int) {
  require 0 <= color < sketch.race.hedgehogs and is_color(gold, sketch, 0)
  require if color == 0 { lie == Motion {} } else { sketch.papers[color - 1] == lie }
  require is_copy_of(piece, gold.cells, lie)
  claim is_color(piece, sketch, color)

  prove every cell: Cell { gold.cells.has(cell) == sketch.shading.has(cell) }
  prove every cell: Cell {
    covers(gold.cells, lie, cell) == covers(sketch.shading, lie, cell)
  }
}

proof fn colors_are_parts(sketch: Sketch, pieces: [Piece]) {
  require pieces.size == sketch.race.hedgehogs
  require every color, piece in pieces { is_color(piece, sketch, color) }
  claim are_parts_of(pieces, sketch.race.shape)
    == ((every cell: Cell { sketch.is_colored(cell) == sketch.race.shape.has(cell) })
      and every cell: Cell { not sketch.has_several_colors(cell) })

  prove every cell: Cell {
    sketch.has_several_colors(cell) == any later, piece in pieces {
      any earlier in 0..later { piece.cells.has(cell) and pieces[earlier].cells.has(cell) }
    }
  }
}

proof fn the_way_back_makes_a_copy(
  gold: Piece,
  piece: Piece,
  motion: Motion,
  back: Motion,
  shape: [Cell],
) {
  require coincide(gold, piece, motion)
  require every from: Cell {
    every onto: Cell { lands(back, onto, from) == lands(motion, from, onto) }
  }

  require (every cell in gold.cells { shape.has(cell) })
    and every cell in piece.cells { shape.has(cell) }
  claim is_copy_of(piece, gold.cells, back) and overlaps(back, shape)

  prove covers(piece.cells, motion, gold.cells[0])
}

proof fn copies_divide_the_outline(sketch: Sketch, pieces: [Piece]) {
  require pieces.size == sketch.race.hedgehogs and are_parts_of(pieces, sketch.race.shape)
  require is_color(pieces[0], sketch, 0)
  require every laid in 0..pieces.size - 1 {
    sketch.papers[laid] is some(lie) and is_copy_of(pieces[laid + 1], pieces[0].cells, lie)
  }

  claim divides_outline(sketch) and every color, piece in pieces { is_color(piece, sketch, color) }

  prove every color, piece in pieces { is_color(piece, sketch, color) } by {
    if color > 0 and sketch.papers[color - 1] is some(lie) {
      a_copy_is_a_color(sketch, pieces[0], lie, piece, color)
    }
  }

  colors_are_parts(sketch, pieces)
}
