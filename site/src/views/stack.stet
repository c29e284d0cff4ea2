// The pieces of a finished cut, as they're laid over each other.
import math { tau }
import ../game/playback
import ../geometry/anatomy { Anatomy }
import ../geometry/flight
import ../geometry/paths
import ../geometry/plane { Frame, Point, center_of }
import ../rules/verdict { Layer, Verdict }
import ./facets { Facets }
import ./hedgehog { Hedgehog }

pub view Stack(verdict: Verdict) {
  live shape = verdict.layers.flat_map(layer => layer.cells)
  live landed = verdict.layers.flat_map(layer => layer.landed())

  // The view widens if a piece is going to land outside it.
  live first_frame = Frame.around(@shape)
  live last_frame = Frame.around(@shape + @landed)

  <svg
    id="stack"
    class.failed={not verdict.is_win()}
    viewBox={@first_frame.toward(@last_frame, flight.eased(playback.time)).view_box()}
    role="img"
    aria-label="The pieces, laid over each other"
  >
    <path class="backdrop" d={paths.backdrop(@last_frame)}/>
    for i, layer in verdict.layers key i {
      <g class="hollow coat-{i}">
        <path class="bed" d={paths.area(layer.cells)}/>
        <path class="trace" d={paths.outline(layer.cells)}/>
      </g>
    }
    for i, layer in verdict.layers key i {
      <Flying verdict={verdict} index={i} class="layer">
        if playback.has_landed and verdict.is_win() {
          <Hedgehog body={Anatomy(layer.cells, layer.motion)}/>
        } else {
          <Facets cells={layer.cells}/>
        }
      </Flying>
    }
    if playback.has_landed { <Leftovers verdict={verdict}/> }
  </svg>
}

// Carries its children along with one of the layers.
view Flying(verdict: Verdict, index: Int, children: view(), ...g) {
  layer = verdict.layers.get(index) else return
  time = flight.time_for_layer(playback.time, index, verdict.layers.size)
  <g style.--height={flight.height(time)} ...>
    <g class="coat-{index}" transform={flight.in_flight(layer.cells, layer.motion, time).svg()}>
      children()
    </g>
  </g>
}

// The spots are drawn after all the cells and all the rings of their coats, so that none is hidden.
view Leftovers(verdict: Verdict) {
  live centers = List.filled_by(verdict.layers.size, i => spots_of(verdict, i, playback.time))

  for i, layer in verdict.layers key i {
    <Flying verdict={verdict} index={i} class="leftovers">
      <path class="leftover" d={paths.area(layer.leftovers)}/>
    </Flying>
  }
  for i, spots in @centers key i {
    <path class="spot-rings coat-{i}" d={spots.map(spot => "M{spot.svg()}L{spot.svg()}").join("")}/>
  }
  for i, spots in @centers key i {
    for at, spot in spots key at { <circle class="spot" cx={spot.x} cy={spot.y} r="11"/> }
  }
}

fn spots_of(verdict: Verdict, index: Int, time: F64) -> List<Point> {
  (layer, count) = (verdict.layers[index], verdict.layers.size)
  transform = flight.in_flight(layer.cells, layer.motion, flight.time_for_layer(time, index, count))

  // Two triplets can have a leftover in the same place, so each has its own side of the cell.
  nudge = Point { x: if count > 2 { 12.0 } else { 0.0 }, y: 0.0 }.turned(tau * F64(index) / 3.0)
  layer.leftovers.map(cell => transform.apply(center_of(cell)).plus(nudge))
}
