// The outline, while it's being cut.
import ../game
import ../geometry/paths
import ../geometry/plane { Frame }
import ../rules/grid { corners_of }
import ./facets { Facets }

pub view Board() {
  live frame = Frame.around(game.race.shape)

  <svg id="board" viewBox={@frame.view_box()} role="img" aria-label="The outline">
    <path class="backdrop" d={paths.backdrop(@frame)}/>
    <path class="bristles" d={paths.bristles(game.race.shape)}/>
    <g class="piece"><Facets cells={game.race.shape}/></g>
    <path class="dots" d={paths.dots(corners_of(game.race.shape))}/>
  </svg>
}
