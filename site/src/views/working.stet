// A small picture of each turn and flip that the hare tried, with the cells that it left over.
import ../geometry/paths
import ../geometry/plane { Frame }
import ../rules/attempts { best_in_each_pose }
import ../rules/motion { Motion }
import ../rules/pieces { Piece }
import ../words

pub view Working(bottom: Piece, top: Piece, best: Motion) {
  <figure class="working">
    <figcaption>"Cells left over by each turn and flip of the teal piece"</figcaption>
    <ol>
      for i, attempt in best_in_each_pose(bottom, top, best) key i {
        landed = top.cells.map(cell => attempt.motion.move(cell))
        <li class.best={attempt.motion == best} style.animation-delay="{i * 40}ms">
          <svg
            viewBox={Frame.around(bottom.cells + landed, margin: 0.0).view_box()}
            aria-hidden="true"
          >
            <path class="coat-0" d={paths.area(bottom.cells)}/>
            <path class="coat-1" d={paths.area(landed)} opacity="0.7"/>
          </svg>
          <div class="count">"{attempt.mismatches}"</div>
          <div class="pose">{words.pose_label(attempt.motion.pose)}</div>
        </li>
      }
    </ol>
  </figure>
}
