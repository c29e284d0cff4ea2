// The sketch, as it's drawn on the board.
import ../geometry/paths
import ../rules/sketch { Sketch }

// Each mark stops short of its cell's edges, where the cut and the hints are.
pub view Shading(sketch: Sketch) {
  <path class="shading coat-0" d={sketch.shading.map(cell => paths.inset(cell, 0.8)).join("")}/>
}
