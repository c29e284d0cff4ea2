// Changes to the cut and the sketch, as steps that Undo takes back in one order.
import extra/undo
import ../progress
import ../rules/cut { Cut }
import ../rules/sketch { Sketch }
import ../rules/tracing
import ../saved_cuts
import ./drag
import ./playback
import ./work

// What Undo goes back to.
data Step { cut: Cut, sketch: Sketch }

var history = undo.History<Step>.new()

pub live can_undo = @history.can_undo()

fn this_step() -> Step { Step { cut: work.kept_cut, sketch: work.kept_sketch } }

// A cut that's finished goes on to its verdict.
pub fn keep_cut(take changed: Cut) {
  drag.drop()
  if changed.edges == work.kept_cut.edges { return }
  @history.record(this_step())
  work.set_cut(changed)
  is_win = work.verdict?.is_win() == true
  reward(work.kept_cut, is_win)
  if is_win { work.set_sketch(Sketch(work.race)) }
  if work.kept_cut.is_finished() { playback.play_flight() }
}

// record_win refuses a cut that isn't a win. The condition here shows that none is passed over.
fn reward(judged: Cut, is_win: Bool) {
  proved require is_win == judged.is_solved()

  if is_win { progress.record_win(judged) }
}

// The pencil and the paper make all their changes through this.
pub fn keep_sketch(take changed: Sketch) {
  claim saved_cuts.save never called and progress.record_win never called

  drag.drop()
  if changed == work.kept_sketch { return }
  @history.record(this_step())
  work.set_sketch(changed)
}

// Trades a finished cut for a sketch of its verdict, in one step.
pub fn trace_verdict() {
  traced = tracing.traced(work.kept_cut, work.verdict else return)
  @history.record(this_step())
  work.set_cut(Cut(work.race))
  work.set_sketch(traced)
}

pub fn take_back() {
  if drag.is_held { return drag.drop() }
  if work.kept_cut.is_finished() { playback.reset() }
  var step = this_step()
  @history.undo(edit step)

  // Only what changes is saved, since another tab may have changed the rest.
  if step.sketch != work.kept_sketch { work.set_sketch(step.sketch) }
  if step.cut.edges == work.kept_cut.edges { return }
  work.set_cut(step.cut)

  // Sketch it has been taken back, and the player has already watched this verdict's flight.
  if work.kept_cut.is_finished() { playback.land() }
}

pub fn forget() { @history.clear() }
