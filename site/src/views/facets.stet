import ../geometry/paths
import ../rules/grid { Cell }

// Cells in the color of the coat that's around them, with two shades so that they can be counted.
pub view Facets(cells: [Cell]) {
  <path class="facets" d={paths.area(cells)}/>
  <path class="sheen" d={paths.area(cells.filter(cell => cell.points_up()))}/>
  <path class="rim" d={paths.outline(cells)}/>
}
