// The unfinished cut of each race, which the browser keeps. Each race has a key of its own, so that
// neither another tab nor a damaged text can cost any other race its cut.
import ./rules/cut { Cut }
import ./rules/cut_text
import ./rules/races { Race, RaceNumber }
import ./shelf

fn key_for(number: RaceNumber) -> Text { "cut/{number}" }

pub fn save(cut: Cut) {
  claim before Storage.set(_, written, _) {
    written == key_for(cut.race.number) and written != "wins"
  }

  shelf.put(key_for(cut.race.number), cut_text.to_text(cut))
}

pub fn load(race: Race) -> Cut {
  claim result.race == race and not result.is_finished()

  cut_text.from_text(race, shelf.get(key_for(race.number)) else return Cut(race))
}

pub fn may_have(number: RaceNumber) -> Bool {
  cut_text.has_edges(shelf.get(key_for(number)) else return false)
}
