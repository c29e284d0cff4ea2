// A race's unfinished cut, as the text that the browser keeps.
import json { Json }
import ./cut { Cut }
import ./grid { Edge }
import ./races { Race, RaceNumber }

data SavedCut { race: RaceNumber, edges: List<Edge> }
SavedCut is Json { is_saved = true }

pub fn to_text(cut: Cut) -> Text {
  claim json.try_decode<SavedCut>(result) is some(saved)
    and saved.race == cut.race.number
    and if cut.is_finished() { saved.edges.is_empty() } else { saved.edges == cut.edges }

  edges: List<Edge> = if cut.is_finished() { [] } else { cut.edges }
  json.encode(SavedCut { race: cut.race.number, edges })
}

// The text may be anything at all, and still can't bring a verdict or a win.
pub fn from_text(race: Race, text: Str) -> Cut {
  claim result.race == race and not result.is_finished()

  saved = json.try_decode<SavedCut>(text) else return Cut(race)
  if saved.race == race.number { Cut.resume(race, saved.edges) } else { Cut(race) }
}

// Whether the text might give a cut. This is quick, since it needs no outline.
pub fn has_edges(text: Str) -> Bool {
  json.try_decode<SavedCut>(text) is some(saved) and not saved.edges.is_empty()
}

// An unfinished cut comes back whole in its own race. A finished one doesn't, and nor does another
// race's.
pub proof fn reads_back(left: Cut, race: Race) {
  claim if to_text(left) returns text {
    if from_text(race, text) returns opened {
      if race.number == left.race.number and not left.is_finished() {
        opened.edges == left.edges
      } else {
        opened.edges.is_empty()
      }
    }
  }
}
