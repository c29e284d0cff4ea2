// The ways to start afresh on the board, and what each one resets. The state itself is in game/.
import router
import ./game/clues
import ./game/focus
import ./game/playback
import ./game/steps
import ./game/tools { Tool }
import ./game/work
import ./rules/cut { Cut }
import ./rules/races { Race, RaceNumber }

pub fn open(number: RaceNumber) {
  if number == work.race.number { return }
  enter(Race(number))
  router.replace("?race={number}")
}

// Back and Forward can bring a page back just as it was left, though a later page has worked on its
// race since. What's saved is compared with what was saved, since a verdict shows but isn't kept.
task catch_up {
  loop {
    await Window.wait_for(["pagehide"])
    left = work.as_saved()
    await Window.wait_for(["pageshow"])
    if work.as_saved() != left { enter(work.race) }
  }
}

// This leaves the race as a reload would, and saves nothing.
fn enter(race: Race) {
  work.load(race)
  steps.forget()
  clues.forget()
  tools.reset_keyboard()
  return_to_board(:knife)
}

pub fn cut_again() {
  clues.remember_try(work.kept_cut.edges)
  work.set_cut(Cut(work.race))
  steps.forget()
  return_to_board(:knife)
}

pub fn sketch_it() {
  steps.trace_verdict()
  return_to_board(:pencil)
}

fn return_to_board(tool: Tool) {
  tools.take_up(tool)
  playback.reset()
  focus.to_board()
}
