// The race that's being played, and every change that the player can make to it.
import router
import extra/undo
import ./game/drag
import ./game/work
import ./playback
import ./progress
import ./rules/cut { Cut }
import ./rules/grid { Cell, Corner, Direction, Edge, corners_of }
import ./rules/hints { Hint }
import ./rules/races { Race, RaceNumber }
import ./rules/sketch { Sketch }
import ./rules/tracing
import ./saved_cuts

const flight_time = 1800ms

pub type Tool = knife | pencil | paper(sheet: Int)

// What Undo goes back to.
data Step { cut: Cut, sketch: Sketch }

pub var tool = Tool.knife
pub var hint = Hint.nothing
pub var last_try: List<Edge> = []

var history = undo.History<Step>.new()

// These are kept here because the board isn't drawn during a verdict.
pub var keyboard_knife = first_corner(work.race)
pub var keyboard_pencil = work.race.shape[0]

pub live readiness = tracing.readiness(drag.shown_sketch)
pub live held_sheet = if @tool is :paper(sheet) { some(sheet) } else { none }

pub live holds_laid_sheet =
  @held_sheet is some(sheet) and drag.shown_sketch.placings[sheet] is not none

pub live can_undo = @history.can_undo()

pub live can_clear = if @tool == :knife {
  not drag.shown_cut.edges.is_empty()
} else {
  not drag.shown_sketch.is_blank()
}

pub live shown_verdict = if playback.has_landed { work.verdict } else { none }

fn first_corner(race: Race) -> Corner { corners_of(race.shape)[0] }

pub fn open(number: RaceNumber) {
  if number == work.race.number { return }
  load(Race(number))
  router.replace("?race={number}")
}

fn load(next: Race) {
  work.load(next)
  reset_board()
  @hint = :nothing
  @last_try = []
  @keyboard_knife = first_corner(work.race)
  @keyboard_pencil = work.race.shape[0]
}

// Back and Forward can bring a page back just as it was left, though a later page has worked on its
// race since. What's saved is compared with what was saved, since a verdict shows but isn't kept.
task catch_up {
  loop {
    await Window.wait_for(["pagehide"])
    left = work.as_saved()
    await Window.wait_for(["pageshow"])
    if work.as_saved() != left { load(work.race) }
  }
}

pub fn take_up(next: Tool) {
  drag.drop()
  @tool = next
}

pub fn move_knife(corner: Corner) { @keyboard_knife = corner }
pub fn move_pencil(cell: Cell) { @keyboard_pencil = cell }

pub fn finish_cutting() { keep_cut(drag.shown_cut) }

pub fn finish_sketching() { keep_sketch(drag.shown_sketch) }

pub fn toggle_edge(edge: Edge) {
  var changed = work.kept_cut
  changed.toggle(edge)
  keep_cut(changed)
}

pub fn toggle_shading(cell: Cell) {
  var changed = work.kept_sketch
  changed.shade(cell, not changed.shading.has(cell))
  keep_sketch(changed)
}

pub fn slide(way: Direction) {
  move_sheet((edit sketch, sheet) => sketch.slide(sheet, way.q, way.r))
}

pub fn lay_or_lift() {
  move_sheet((edit sketch, sheet) => sketch.lay_or_lift(sheet))
}

pub fn turn() { move_sheet((edit sketch, sheet) => sketch.turn(sheet)) }
pub fn flip() { move_sheet((edit sketch, sheet) => sketch.flip(sheet)) }

fn move_sheet(move: fn(edit Sketch, Int)) {
  sheet = @held_sheet else return
  finish_sketching()
  var changed = work.kept_sketch
  move(edit changed, sheet)
  keep_sketch(changed)
}

pub fn cut_it_out() {
  changed = tracing.cut_out(drag.shown_sketch) else return
  finish_sketching()
  keep_cut(changed)
}

pub fn sketch_it() {
  traced = tracing.traced(work.kept_cut, work.verdict else return)
  @history.record(this_step())
  work.set_cut(Cut(work.race))
  work.set_sketch(traced)
  @tool = :pencil
  return_to_board()
}

pub fn clear() {
  if @tool == :knife { keep_cut(Cut(work.race)) } else { keep_sketch(Sketch(work.race)) }
}

pub fn take_back(keeps_focus: Bool = false) {
  if drag.is_held { return drag.drop() }
  if work.kept_cut.is_finished() {
    if keeps_focus { playback.reset() } else { return_to_board() }
  }

  var step = this_step()
  @history.undo(edit step)

  // Only what changes is saved, since another tab may have changed the rest.
  if step.sketch != work.kept_sketch { work.set_sketch(step.sketch) }
  if step.cut.edges == work.kept_cut.edges { return }
  work.set_cut(step.cut)

  // Sketch it has been taken back, and the player has already watched this verdict's flight.
  if work.kept_cut.is_finished() { playback.land() }
}

fn this_step() -> Step { Step { cut: work.kept_cut, sketch: work.kept_sketch } }

pub fn start_again() {
  @last_try = work.kept_cut.edges
  work.set_cut(Cut(work.race))
  reset_board()
}

fn reset_board() {
  drag.drop()
  @tool = :knife
  @history.clear()
  return_to_board()
}

fn return_to_board() {
  playback.reset()
  Window.focus("board")
}

pub fn give_hint() { @hint = @hint.next() }

pub fn play_flight() { playback.play(flight_time * (work.race.hedgehogs - 1)) }

fn keep_cut(take changed: Cut) {
  drag.drop()
  if changed.edges == work.kept_cut.edges { return }
  @history.record(this_step())
  work.set_cut(changed)
  is_win = work.verdict?.is_win() == true
  reward(work.kept_cut, is_win)
  if is_win { work.set_sketch(Sketch(work.race)) }
  if work.kept_cut.is_finished() { play_flight() }
}

// The pencil and the paper make all their changes through this.
fn keep_sketch(take changed: Sketch) {
  claim saved_cuts.save never called and progress.record_win never called

  drag.drop()
  if changed == work.kept_sketch { return }
  @history.record(this_step())
  work.set_sketch(changed)
}

// record_win refuses a cut that isn't a win. The condition here shows that none is passed over.
fn reward(judged: Cut, is_win: Bool) {
  proved require is_win == judged.is_solved()

  if is_win { progress.record_win(judged) }
}
