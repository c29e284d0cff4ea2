import ../geometry/anatomy { Anatomy }
import ../geometry/paths
import ../geometry/plane { Point, center_of, point_of }
import ../rules/grid { corners_of }
import ./facets { Facets }

// A piece with a face and quills, lying where its cells are.
pub view Hedgehog(body: Anatomy) {
  <path class="quills" d={body.quills()}/>
  <Facets cells={body.cells}/>
  <g class="features">
    <path class="face" d={paths.area(body.face)}/>
    <path class="contour" d={paths.outline(body.cells)}/>
    <circle class="nose" cx={body.nose.x} cy={body.nose.y} r="14"/>
    <circle class="eye" cx={body.eye.x} cy={body.eye.y} r="12"/>
    <circle class="glint" cx={body.eye.x + 3.5} cy={body.eye.y - 3.5} r="3.5"/>
  </g>
}

// A piece that has got to its feet, in a picture of its own.
pub view StandingHedgehog(body: Anatomy) {
  upright = body.upright()
  corners = corners_of(body.cells).map(corner => upright.apply(point_of(corner)))
  reach = (corners.map(corner => corner.x.abs()).max() else 0.0) + 50.0
  top = (corners.map(corner => corner.y).min() else 0.0) - 50.0
  ground = (corners.map(corner => corner.y).max() else 0.0) + 55.0
  centers = body.cells.map(cell => upright.apply(center_of(cell)))

  <svg
    viewBox="{-reach} {top} {2.0 * reach} {ground - top}"
    preserveAspectRatio="xMidYMax meet"
    aria-hidden="true"
  >
    for side in [-1, 1] {
      // Each leg hangs from a low cell on its own side, and they may have to share one.
      low = centers.max_by(it => it.y - (it.x - 0.25 * reach * F64(side)).abs()) else continue
      hip = low.plus(Point { x: 24.0 * F64(side), y: 0.0 })
      <path class="leg" d="M{hip.svg()}L{hip.x - 14.0} {ground - 36.0}l12 28h30"/>
    }
    <g transform={upright.svg()}><Hedgehog body={body}/></g>
  </svg>
}
