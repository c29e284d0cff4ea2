// The races that have been won, which the browser keeps.
import json { Json }
import storage
import ./rules/cut { Cut }
import ./rules/races { RaceNumber, last_race }

data Wins { races: Set<RaceNumber> = Set() }
Wins is Json

live wins = storage.slot("wins", Wins {})

pub live won = @wins.value.races

pub fn record_win(cut: Cut) {
  proved require cut.is_solved()

  number = cut.race.number
  _ = @wins.change(it => it.races.add(number))
}

// The race after the furthest one that's been won.
pub fn race_to_resume() -> RaceNumber { min((@won.keys().max() else 0) + 1, last_race) }
