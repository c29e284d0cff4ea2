// A small picture of each turn and flip that the hare tried, with the cells that it left over.
import ../geometry/paths
import ../geometry/plane { Frame }
import ../rules/attempts { best_in_each_pose }
import ../rules/motion { Pose }
import ../rules/pieces { Piece }
import ../words

pub view Working(bottom: Piece, top: Piece, best: Pose) {
  <figure class="working">
    <figcaption>"Cells left over by each turn and flip"</figcaption>
    <ol>
      for i, attempt in best_in_each_pose(bottom, top) key i {
        landed = top.cells.map(cell => attempt.motion.move(cell))
        <li class.best={attempt.motion.pose == best} style.animation-delay="{i * 40}ms">
          <svg
            viewBox={Frame.around(bottom.cells + landed, margin: 0.0).view_box()}
            role="img"
            aria-label={words.moved(attempt.motion.pose)}
          >
            <path class="coat-0" d={paths.area(bottom.cells)}/>
            <path class="coat-1" d={paths.area(landed)} opacity="0.7"/>
          </svg>
          "{attempt.mismatches}"
        </li>
      }
    </ol>
  </figure>
}
