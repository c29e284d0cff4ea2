// The race that's being played, and every change that the player can make to it.
import router
import extra/undo
import ./playback
import ./progress
import ./rules/grid { Cell, Corner, Direction, Edge, corners_of }
import ./rules/hints { Hint }
import ./rules/races { Race, RaceNumber }
import ./rules/cut { Cut }
import ./rules/sketch { Sketch }
import ./rules/stroke { Stroke }
import ./rules/tracing
import ./saved_cuts
import ./saved_sketches

const flight_time = 1800ms

pub type Tool = knife | pencil | paper(sheet: Int)

// The sketch as a drag that's still held has left it. `is_shading` is what the pencil did to its
// first cell.
data Draft { sketch: Sketch, is_shading: Bool? = none }

// What Undo goes back to.
data Step { cut: Cut, sketch: Sketch }

pub var tool = Tool.knife
pub var hint = Hint.nothing
pub var last_try: List<Edge> = []

// The cut and the sketch without the drag that's held, which may yet be dropped.
var kept = saved_cuts.load(Race(race_in_address() else progress.race_to_resume()))
var kept_sketch = saved_sketches.load(@kept.race)
var stroke: Stroke? = none
var draft: Draft? = none
var history = undo.History<Step>.new()

// The sketch as it was when the cut last changed. A verdict follows this, since a win wipes the
// other.
var sketch_at_cut = @kept_sketch

// These are kept here because the board isn't drawn during a verdict.
pub var keyboard_knife = first_corner(@kept.race)
pub var keyboard_pencil = @kept.race.shape[0]

pub live race = @kept.race
pub live cut = @stroke?.cut() else @kept
pub live sketch = @draft?.sketch else @kept_sketch
pub live readiness = tracing.readiness(@sketch)
pub live held_sheet = if @tool is :paper(sheet) { some(sheet) } else { none }
pub live holds_laid_sheet = @held_sheet is some(sheet) and @sketch.placings[sheet] is not none
pub live stroke_tip = @stroke?.tip()
pub live can_undo = @history.can_undo()

pub live can_clear = if @tool == :knife {
  not @cut.edges.is_empty()
} else {
  not @sketch.is_blank()
}

pub live verdict = @kept.verdict(@sketch_at_cut)
pub live shown_verdict = if playback.has_landed { @verdict } else { none }

fn race_in_address() -> RaceNumber? { RaceNumber.of(try router.query("race")?.to_int()) }

fn first_corner(race: Race) -> Corner { corners_of(race.shape)[0] }

pub fn open(number: RaceNumber) {
  if number == @race.number { return }
  load(Race(number))
  router.replace("?race={number}")
}

fn load(next: Race) {
  reset_board(saved_cuts.load(next))
  @kept_sketch = saved_sketches.load(@race)
  @hint = :nothing
  @last_try = []
  @keyboard_knife = first_corner(@race)
  @keyboard_pencil = @race.shape[0]
}

// Back and Forward can bring a page back just as it was left, though a later page has worked on its
// race since. What's saved is compared with what was saved, since a verdict shows but isn't kept.
task catch_up {
  loop {
    await Window.wait_for(["pagehide"])
    left = saved_work()
    await Window.wait_for(["pageshow"])
    if saved_work() != left { load(@race) }
  }
}

fn saved_work() -> (List<Edge>, Sketch) {
  (saved_cuts.load(@race).edges, saved_sketches.load(@race))
}

pub fn take_up(next: Tool) {
  drop_drag()
  @tool = next
}

pub fn move_knife(corner: Corner) { @keyboard_knife = corner }
pub fn move_pencil(cell: Cell) { @keyboard_pencil = cell }

pub fn start_stroke(corner: Corner) { @stroke = Stroke(@kept, corner) }

pub fn pull_stroke(corner: Corner) {
  if edit @stroke is some(stroke) { stroke.pull_to(corner) }
}

pub fn finish_stroke() { keep(@cut) }

pub fn start_draft() { @draft = Draft { sketch: @kept_sketch } }

pub fn shade_across(cells: [Cell]) {
  if edit @draft is some(draft) {
    for cell in cells {
      if not draft.sketch.race.shape.has(cell) { continue }
      is_shading = draft.is_shading else (not draft.sketch.shading.has(cell))
      draft.is_shading = is_shading
      draft.sketch.shade(cell, is_shading)
    }
  }
}

// The slide is the whole drag's, so a sheet that was held back by the outline catches up again.
pub fn slide_draft(sheet: Int, by: Corner) {
  if edit @draft is some(draft) {
    draft.sketch = @kept_sketch
    draft.sketch.slide(sheet, by.q, by.r)
  }
}

pub fn finish_draft() { keep_sketch(@sketch) }

pub fn drop_drag() {
  @stroke = none
  @draft = none
}

pub fn toggle(edge: Edge) {
  var changed = @kept
  changed.toggle(edge)
  keep(changed)
}

pub fn toggle_shading(cell: Cell) {
  var changed = @kept_sketch
  changed.shade(cell, not changed.shading.has(cell))
  keep_sketch(changed)
}

pub fn slide(way: Direction) {
  move_sheet((edit sketch, sheet) => sketch.slide(sheet, way.q, way.r))
}

pub fn lay_or_lift() {
  move_sheet((edit sketch, sheet) => sketch.lay_or_lift(sheet))
}

pub fn turn() { move_sheet((edit sketch, sheet) => sketch.turn(sheet)) }
pub fn flip() { move_sheet((edit sketch, sheet) => sketch.flip(sheet)) }

fn move_sheet(move: fn(edit Sketch, Int)) {
  sheet = @held_sheet else return
  finish_draft()
  var changed = @kept_sketch
  move(edit changed, sheet)
  keep_sketch(changed)
}

pub fn cut_it_out() {
  changed = tracing.cut_out(@sketch) else return
  finish_draft()
  keep(changed)
}

pub fn sketch_it() {
  traced = tracing.traced(@kept, @verdict else return)
  @history.record(this_step())
  set_cut(Cut(@race))
  set_sketch(traced)
  @tool = :pencil
  return_to_board()
}

pub fn clear() {
  if @tool == :knife { keep(Cut(@race)) } else { keep_sketch(Sketch(@race)) }
}

pub fn take_back(keeps_focus: Bool = false) {
  if @stroke is not none or @draft is not none { return drop_drag() }
  if @kept.is_finished() {
    if keeps_focus { playback.reset() } else { return_to_board() }
  }

  var step = this_step()
  @history.undo(edit step)

  // Only what changes is saved, since another tab may have changed the rest.
  if step.sketch != @kept_sketch { set_sketch(step.sketch) }
  if step.cut.edges == @kept.edges { return }
  set_cut(step.cut)

  // Sketch it has been taken back, and the player has already watched this verdict's flight.
  if @kept.is_finished() { playback.land() }
}

fn this_step() -> Step { Step { cut: @kept, sketch: @kept_sketch } }

pub fn start_again() {
  @last_try = @kept.edges
  reset_board(Cut(@race))
  saved_cuts.save(@kept)
}

fn reset_board(take next: Cut) {
  drop_drag()
  @kept = next
  @tool = :knife
  @history.clear()
  return_to_board()
}

fn return_to_board() {
  playback.reset()
  Window.focus("board")
}

pub fn give_hint() { @hint = @hint.next() }

pub fn play_flight() { playback.play(flight_time * (@race.hedgehogs - 1)) }

fn keep(take changed: Cut) {
  drop_drag()
  if changed.edges == @kept.edges { return }
  @history.record(this_step())
  set_cut(changed)
  is_win = @verdict?.is_win() == true
  reward(@kept, is_win)
  if is_win { set_sketch(Sketch(@race)) }
  if @kept.is_finished() { play_flight() }
}

// The pencil and the paper make all their changes through this.
fn keep_sketch(take changed: Sketch) {
  claim saved_cuts.save never called and progress.record_win never called

  drop_drag()
  if changed == @kept_sketch { return }
  @history.record(this_step())
  set_sketch(changed)
}

fn set_cut(take next: Cut) {
  @kept = next
  @sketch_at_cut = @kept_sketch
  saved_cuts.save(@kept)
}

fn set_sketch(take next: Sketch) {
  @kept_sketch = next
  saved_sketches.save(@kept_sketch)
}

// record_win refuses a cut that isn't a win. The condition here shows that none is passed over.
fn reward(judged: Cut, is_win: Bool) {
  proved require is_win == judged.is_solved()

  if is_win { progress.record_win(judged) }
}
