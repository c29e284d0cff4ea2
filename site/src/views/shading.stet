// The sketch, as it's drawn on the board.
import ../geometry/paths
import ../geometry/plane { Frame, center_of }
import ../rules/grid { Cell }
import ../rules/sketch { Sketch }

pub view Shading(sketch: Sketch, held_sheet: Int?, frame: Frame) {
  live colors = sketch.colors()
  live clashes = sketch.clashes()
  live unseen = @clashes.filter(cell => not frame.has(center_of(cell)))

  for sheet in 0..sketch.placings.size {
    placing = sketch.placings[sheet] else continue
    cells = sketch.race.shape.map(cell => placing.move(cell))
    <g class="paper coat-{sheet + 1}" class.held={held_sheet == sheet}>
      <path class="tissue" d={paths.area(cells)}/>
      <path class="hem" d={paths.outline(cells)}/>
    </g>
  }
  for i, cells in @colors key i {
    <path class="shading coat-{i}" d={marks(cells, @colors[..i])}/>
  }
  <path class="clashes" d={@clashes.map(cell => paths.inset(cell, 0.8)).join("")}/>
  <path class="unseen" d={@unseen.map(cell => paths.pointer_to(cell, frame)).join("")}/>
}

// A mark stops short of its cell's edges, where the cut and the hints are. It's smaller for each
// color that's under it, so that those still show.
fn marks(cells: [Cell], under: [List<Cell>]) -> Text {
  sizes = [0.8, 0.46, 0.24]
  cells.map(cell => paths.inset(cell, sizes[under.count(color => color.has(cell))])).join("")
}
