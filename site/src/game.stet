// The race that's being played, and every change that the player can make to it.
import extra/undo
import ./playback
import ./rules/grid { Corner, Edge }
import ./rules/races { Race }
import ./rules/sheet { Sheet }
import ./rules/stroke { Stroke }
import ./rules/verdict { judge }

const flight_time = 1800ms

pub var race = Race(1)

// The cut without the stroke that's being drawn, which may yet be dropped.
var kept = Sheet(@race)
var stroke: Stroke? = none
var history = undo.History<Sheet>.new()

pub live sheet = @stroke?.sheet() else @kept
pub live stroke_tip = @stroke?.tip()
pub live can_undo = @history.can_undo()

pub live verdict = if @kept.is_finished() { some(judge(@kept.pieces)) } else { none }
pub live shown_verdict = if playback.has_landed { @verdict } else { none }

pub fn start_stroke(corner: Corner) { @stroke = Stroke(@kept, corner) }

pub fn pull_stroke(corner: Corner) {
  if edit @stroke is some(stroke) { stroke.pull_to(corner) }
}

pub fn finish_stroke() { keep(@sheet) }
pub fn drop_stroke() { @stroke = none }

pub fn toggle(edge: Edge) {
  var changed = @kept
  changed.toggle(edge)
  keep(changed)
}

pub fn clear() { keep(Sheet(@race)) }

pub fn take_back() {
  if @stroke is not none { return drop_stroke() }
  @history.undo(edit @kept)
  playback.reset()
}

pub fn start_again() {
  drop_stroke()
  @kept = Sheet(@race)
  @history.clear()
  playback.reset()
}

pub fn lay_over() { playback.play(flight_time * (@race.hedgehogs() - 1)) }

fn keep(take changed: Sheet) {
  drop_stroke()
  if changed.cut == @kept.cut { return }
  @history.record(replace(edit @kept, changed))
  if @kept.is_finished() { lay_over() }
}
