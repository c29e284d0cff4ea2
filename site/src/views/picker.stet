// The list of races. None is locked, so that being stuck on one doesn't end the game.
import icons { Icon }
import ../game
import ../geometry/paths
import ../geometry/plane { Frame }
import ../progress
import ../rules/grid { Cell, Edge }
import ../rules/outlines { silhouette }
import ../rules/pieces { split }
import ../rules/races { Race, RaceNumber, last_race, races_in_tale }

data Preview { number: RaceNumber, name: Text, shape: List<Cell>, seam: List<Edge> }

// These are grown when the page is built, since growing all of them takes a noticeable moment.
const tale = List.filled_by(races_in_tale, i => preview_of(Race(i + 1)))

fn preview_of(race: Race) -> Preview {
  Preview { number: race.number, name: race.name, shape: race.shape, seam: race.plan.seam() }
}

pub view Picker(on.pick: RaceNumber) {
  <div class="tale">
    for race in tale key race.number {
      <RaceButton number={race.number} on.click={on.pick(race.number)}>
        <Thumbnail race={race}/>
      </RaceButton>
    }
  </div>
  <p class="muted">
    "The hare never knows when to stop, so there are rematches. Every third has triplets."
  </p>
  <div class="rematches">
    for number in races_in_tale + 1..=last_race {
      <RaceButton number={number} on.click={on.pick(number)}>
        <Silhouette cells={silhouette(number)}/>
        "{number}"
      </RaceButton>
    }
  </div>
}

view RaceButton(number: RaceNumber, children: view(), ...button) {
  live is_won = progress.won.has(number)

  <button
    class="plain race"
    class.won={@is_won}
    aria-label="Race {number}{if @is_won { ", won" } else { "" }}"
    aria-current={if number == game.race.number { "true" }}
    ...
  >
    children()
    if @is_won { <span class="prize"><Icon name={icons.check}/></span> }
  </button>
}

// The cut is only shown once the race has been won.
view Thumbnail(race: Preview) {
  live is_won = progress.won.has(race.number)

  <svg
    class="thumbnail"
    viewBox={Frame.around(race.shape, margin: 10.0).view_box()}
    aria-hidden="true"
  >
    if @is_won {
      for i, piece in split(race.shape, race.seam) key i {
        <path class="coat-{i}" d={paths.area(piece.cells)}/>
      }
    } else {
      <path d={paths.area(race.shape)}/>
    }
  </svg>
  "{race.number}. {race.name}"
}

view Silhouette(cells: [Cell]) {
  <svg class="thumbnail" viewBox={Frame.around(cells, margin: 10.0).view_box()} aria-hidden="true">
    <path d={paths.area(cells)}/>
  </svg>
}
