// Shows that a sketch's colors are pieces, just when it fills the outline.
part of tracing

proof fn a_copy_is_a_color(sketch: Sketch, gold: Piece, lie: Motion, piece: Piece, color: Int) {
  require 0 <= color < sketch.race.hedgehogs and is_color(gold, sketch, 0)
  require if color == 0 { lie == Motion {} } else { sketch.papers[color - 1] == lie }
  require is_copy_of(piece, gold.cells, lie)
  claim is_color(piece, sketch, color)

  prove every cell: Cell { gold.cells.has(cell) == sketch.shading.has(cell) }
  prove every cell: Cell {
    covers(gold.cells, lie, cell) == covers(sketch.shading, lie, cell)
  }
}

proof fn colors_are_parts(sketch: Sketch, pieces: [Piece]) {
  require pieces.size == sketch.race.hedgehogs
  require every color, piece in pieces { is_color(piece, sketch, color) }
  claim are_parts_of(pieces, sketch.race.shape)
    == ((every cell: Cell { sketch.is_colored(cell) == sketch.race.shape.has(cell) })
      and every cell: Cell { not sketch.has_several_colors(cell) })

  prove every cell: Cell {
    sketch.is_colored(cell) == any piece in pieces { piece.cells.has(cell) }
  }

  prove every cell: Cell {
    sketch.has_several_colors(cell) == any later, piece in pieces {
      any earlier in 0..later { piece.cells.has(cell) and pieces[earlier].cells.has(cell) }
    }
  }
}
