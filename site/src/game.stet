// The race that's being played, and every change that the player can make to it.
import router
import extra/undo
import ./playback
import ./progress
import ./rules/grid { Corner, Edge, corners_of }
import ./rules/hints { Hint }
import ./rules/races { Race, RaceNumber }
import ./rules/sheet { Sheet }
import ./rules/stroke { Stroke }
import ./saved_cuts

const flight_time = 1800ms

pub var hint = Hint.nothing
pub var last_try: List<Edge> = []

// The cut without the stroke that's being drawn, which may yet be dropped.
var kept = saved_cuts.load(Race(race_in_address() else progress.race_to_resume()))
var stroke: Stroke? = none
var history = undo.History<Sheet>.new()

// This is kept here because the board isn't drawn during a verdict.
pub var keyboard_knife = first_corner(@kept.race)

pub live race = @kept.race
pub live sheet = @stroke?.sheet() else @kept
pub live stroke_tip = @stroke?.tip()
pub live can_undo = @history.can_undo()

pub live verdict = @kept.verdict()
pub live shown_verdict = if playback.has_landed { @verdict } else { none }

fn race_in_address() -> RaceNumber? { RaceNumber.of(try router.query("race")?.to_int()) }

fn first_corner(race: Race) -> Corner { corners_of(race.shape)[0] }

pub fn open(number: RaceNumber) {
  if number == @race.number { return }
  lay_out(saved_cuts.load(Race(number)))
  @hint = :nothing
  @last_try = []
  @keyboard_knife = first_corner(@race)
  router.replace("?race={number}")
}

pub fn move_knife(corner: Corner) { @keyboard_knife = corner }

pub fn start_stroke(corner: Corner) { @stroke = Stroke(@kept, corner) }

pub fn pull_stroke(corner: Corner) {
  if edit @stroke is some(stroke) { stroke.pull_to(corner) }
}

pub fn finish_stroke() { keep(@sheet) }
pub fn drop_stroke() { @stroke = none }

pub fn toggle(edge: Edge) {
  var changed = @kept
  changed.toggle(edge)
  keep(changed)
}

pub fn clear() { keep(Sheet(@race)) }

pub fn take_back() {
  if @stroke is not none { return drop_stroke() }
  if @kept.is_finished() { return_to_board() }
  if @history.undo(edit @kept) { saved_cuts.save(@kept) }
}

pub fn start_again() {
  @last_try = @kept.cut
  lay_out(Sheet(@race))
  saved_cuts.save(@kept)
}

fn lay_out(take next: Sheet) {
  drop_stroke()
  @kept = next
  @history.clear()
  return_to_board()
}

fn return_to_board() {
  playback.reset()
  Window.focus("board")
}

pub fn give_hint() { @hint = @hint.next() }

pub fn lay_over() { playback.play(flight_time * (@race.hedgehogs - 1)) }

fn keep(take changed: Sheet) {
  drop_stroke()
  if changed.cut == @kept.cut { return }
  @history.record(replace(edit @kept, changed))
  saved_cuts.save(@kept)
  reward(@kept, @verdict?.is_win() == true)
  if @kept.is_finished() { lay_over() }
}

// record_win refuses a cut that isn't a win. The condition here shows that none is passed over.
fn reward(judged: Sheet, is_win: Bool) {
  proved require is_win == judged.is_solved()

  if is_win { progress.record_win(judged) }
}
