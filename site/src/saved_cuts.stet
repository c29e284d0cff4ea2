// The unfinished cut of each race, which the browser keeps. Each race has a key of its own, so that
// neither another tab nor a damaged text can cost any other race its cut.
import ./rules/cut_text
import ./rules/races { Race, RaceNumber }
import ./rules/sheet { Sheet }

// A cut that storage wouldn't take, and what storage held instead. If that changes, another tab has
// made a later change.
data Refused { text: Text, held: Text? }

var refused = Map<RaceNumber, Refused>()

fn key_for(number: RaceNumber) -> Text { "cut/{number}" }

pub fn save(sheet: Sheet) {
  claim before Storage.set(_, written, _) {
    written == key_for(sheet.race.number) and written != "wins"
  }

  number = sheet.race.number
  (key, text) = (key_for(number), cut_text.to_text(sheet))
  _ = @refused.swap_remove(number)
  if Storage.set(:local, key, text) { return }

  // Otherwise a reload would bring back an earlier cut, which isn't the one that was left.
  _ = Storage.set(:local, key, none)
  @refused[number] = Refused { text, held: Storage.get(:local, key) }
}

pub fn load(race: Race) -> Sheet {
  claim result.race == race and not result.is_finished()

  held = Storage.get(:local, key_for(race.number))
  if @refused.get(race.number) is some(cut) and cut.held == held {
    return cut_text.from_text(race, cut.text)
  }

  cut_text.from_text(race, held else return Sheet(race))
}
