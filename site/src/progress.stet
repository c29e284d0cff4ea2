// The races that have been won, which the browser keeps.
import json { Json }
import storage
import ./rules/races { RaceNumber, last_race }
import ./rules/sheet { Sheet }

data Wins { races: Set<RaceNumber> = Set() }
Wins is Json

live wins = storage.slot("wins", Wins {})

pub live won = @wins.value.races

pub fn record_win(sheet: Sheet) {
  proved require sheet.is_solved()

  number = sheet.race.number
  _ = @wins.change(it => it.races.add(number))
}

// The race after the furthest one that's been won.
pub fn race_to_resume() -> RaceNumber { min((@won.keys().max() else 0) + 1, last_race) }
