// The sketch of each race, which the browser keeps. Its key isn't the cut's, so that neither saving
// it nor damage to it can harm a cut.
import ./rules/races { Race, RaceNumber }
import ./rules/sketch { Sketch }
import ./rules/sketch_text
import ./shelf

fn key_for(number: RaceNumber) -> Text { "sketch/{number}" }

pub fn save(sketch: Sketch) {
  claim before Storage.set(_, written, _) {
    written == key_for(sketch.race.number) and written != "wins" and not written.starts_with("cut/")
  }

  shelf.put(key_for(sketch.race.number), sketch_text.to_text(sketch))
}

pub fn load(race: Race) -> Sketch {
  claim result.race == race

  sketch_text.from_text(race, shelf.get(key_for(race.number)) else return Sketch(race))
}

pub fn may_have(number: RaceNumber) -> Bool {
  sketch_text.has_marks(shelf.get(key_for(number)) else return false)
}
