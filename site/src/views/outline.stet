// The silhouette, with the sketch, the hints and the cut that are on it.
import ../game/clues
import ../game/drag
import ../game/tools
import ../game/work
import ../geometry/anatomy { Anatomy }
import ../geometry/flight
import ../geometry/paths
import ../geometry/plane { Frame }
import ../rules/grid { corners_of }
import ../rules/motion { Motion }
import ./facets { Facets }
import ./shading { Shading }

pub view Outline(frame: Frame) {
  live dots = paths.dots(corners_of(work.race.shape))

  <path class="bristles" d={paths.bristles(work.race.shape)}/>
  for i, piece in drag.shown_cut.pieces key i {
    <g
      class="piece coat-{i}"
      class.whole={drag.shown_cut.pieces.size == 1}
      class.dimmed={not drag.shown_sketch.is_blank()}
    >
      <Facets cells={piece.cells}/>
    </g>
  }
  <Shading sketch={drag.shown_sketch} held_sheet={tools.held_sheet} frame={frame}/>
  if clues.hint.shows_noses() { <Noses/> }
  <path class="last-try" d={paths.lines(clues.last_try)}/>
  <path class="hinted" d={paths.lines(clues.hint.edges(work.race))}/>
  <path class="dot-rims" d={@dots}/>
  <path class="cut-rim" d={paths.lines(drag.shown_cut.edges)}/>
  <path class="dots" d={@dots}/>
  <path class="cut" d={paths.lines(drag.shown_cut.edges)}/>
}

view Noses() {
  body = Anatomy(work.race.plan.body, Motion {})

  for i, motion in work.race.plan.motions key i {
    <g class="peeking" transform={flight.in_flight(body.cells, motion, 1.0).svg()}>
      <path
        class="face"
        class.see-through={not drag.shown_sketch.is_blank()}
        d={paths.area(body.face)}
      />
      <circle cx={body.nose.x} cy={body.nose.y} r="15"/>
      <circle cx={body.eye.x} cy={body.eye.y} r="11"/>
    </g>
  }
}
