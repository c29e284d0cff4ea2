// The list of races. None is locked, so that being stuck on one doesn't end the game.
import icons { Icon }
import ../game/work
import ../geometry/paths
import ../geometry/plane { Frame }
import ../progress
import ../rules/grid { Cell, Edge }
import ../rules/outlines { silhouette }
import ../rules/pieces { split }
import ../rules/races { Race, RaceNumber, last_race, races_in_tale }
import ../saved_cuts
import ../saved_sketches

data Preview { number: RaceNumber, name: Text, shape: List<Cell>, seam: List<Edge> }

// These are grown when the page is built, since growing all of them takes a noticeable moment.
const tale = List.filled_by(races_in_tale, i => preview_of(Race(i + 1)))

fn preview_of(race: Race) -> Preview {
  Preview { number: race.number, name: race.name, shape: race.shape, seam: race.plan.seam() }
}

pub view Picker(on.pick: RaceNumber) {
  var begun = Set<RaceNumber>()

  // Only its outline shows whether a race's work is sound, and those are slow to grow. So this
  // grows just the ones that it has to, and one at a time.
  task find_work {
    for number in 1..=last_race {
      if not saved_cuts.may_have(number) and not saved_sketches.may_have(number) { continue }
      race = Race(number)
      is_blank = saved_cuts.load(race).edges.is_empty() and saved_sketches.load(race).is_blank()
      if not is_blank { @begun.add(number) }
      _ = await Window.next_frame()
    }
  }

  <p class="muted">
    "A pencil marks each race that has a cut or a sketch kept, and a tick each that’s won."
  </p>
  <div class="tale">
    for race in tale key race.number {
      <RaceButton
        number={race.number}
        has_work={@begun.has(race.number)}
        on.click={on.pick(race.number)}
      >
        <Thumbnail race={race}/>
      </RaceButton>
    }
  </div>
  <p class="muted">
    "The hare never knows when to stop, so there are rematches. Every third has triplets."
  </p>
  <div class="rematches">
    for number in races_in_tale + 1..=last_race {
      <RaceButton number={number} has_work={@begun.has(number)} on.click={on.pick(number)}>
        <Silhouette cells={silhouette(number)}/>
        "{number}"
      </RaceButton>
    }
  </div>
}

view RaceButton(number: RaceNumber, has_work: Bool, children: view(), ...button) {
  live is_won = progress.won.has(number)

  <button
    class="plain race"
    class.won={@is_won}
    aria-label="Race {number}{if @is_won { ", won" } else { "" }}"
    title={if has_work { "Work kept" }}
    aria-current={if number == work.race.number { "true" }}
    ...
  >
    children()
    if has_work { <span class="begun"><Icon name={icons.pencil}/></span> }
    if @is_won { <span class="prize"><Icon name={icons.check}/></span> }
  </button>
}

// The cut is only shown once the race has been won.
view Thumbnail(race: Preview) {
  live is_won = progress.won.has(race.number)

  <svg
    class="thumbnail"
    viewBox={Frame.around(race.shape, margin: 10.0).view_box()}
    aria-hidden="true"
  >
    if @is_won {
      for i, piece in split(race.shape, race.seam) key i {
        <path class="coat-{i}" d={paths.area(piece.cells)}/>
      }
    } else {
      <path d={paths.area(race.shape)}/>
    }
  </svg>
  "{race.number}. {race.name}"
}

view Silhouette(cells: [Cell]) {
  <svg class="thumbnail" viewBox={Frame.around(cells, margin: 10.0).view_box()} aria-hidden="true">
    <path d={paths.area(cells)}/>
  </svg>
}
