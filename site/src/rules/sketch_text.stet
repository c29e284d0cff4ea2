// A race's sketch, as the text that the browser keeps.
import json { Json }
import ./grid { Cell }
import ./motion { Motion }
import ./races { Race, RaceNumber }
import ./sketch { Sketch }

// Browsers already hold sketches whose placings are under `papers`.
data SavedSketch { race: RaceNumber, shading: List<Cell>, papers: List<Motion?> }
SavedSketch is Json { is_saved = true }

pub fn to_text(sketch: Sketch) -> Text {
  claim json.try_decode<SavedSketch>(result) is some(saved)
    and saved.race == sketch.race.number
    and saved.shading == sketch.shading
    and saved.papers == sketch.placings

  json.encode(SavedSketch {
    race: sketch.race.number,
    shading: sketch.shading,
    papers: sketch.placings,
  })
}

// The text may be anything at all.
pub fn from_text(race: Race, text: Str) -> Sketch {
  claim result.race == race

  saved = json.try_decode<SavedSketch>(text) else return Sketch(race)
  if saved.race != race.number { return Sketch(race) }
  Sketch.resume(race, saved.shading, saved.papers)
}

// Whether the text might give a sketch that isn't blank. This is quick, since it needs no outline.
pub fn has_marks(text: Str) -> Bool {
  saved = json.try_decode<SavedSketch>(text) else return false
  not saved.shading.is_empty() or saved.papers.any(placing => placing is not none)
}

// A sketch comes back whole in its own race, and not in another.
pub proof fn reads_back(left: Sketch, race: Race) {
  claim if to_text(left) returns text {
    if from_text(race, text) returns opened {
      if race.number == left.race.number {
        opened.shading == left.shading and opened.placings == left.placings
      } else {
        opened.is_blank()
      }
    }
  }
}
