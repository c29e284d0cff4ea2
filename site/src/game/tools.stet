// The knife, the pencil and the paper: which one is held, and what each can do.
import ../rules/cut { Cut }
import ../rules/grid { Cell, Corner, Direction, Edge, corners_of }
import ../rules/sketch { Sketch }
import ../rules/tracing
import ./drag
import ./steps
import ./work

pub type Tool = knife | pencil | paper(sheet: Int)

pub var held = Tool.knife

// These are here because the board isn't drawn during a verdict.
pub var keyboard_knife = first_corner()
pub var keyboard_pencil = first_cell()

pub live readiness = tracing.readiness(drag.shown_sketch)
pub live held_sheet = if @held is :paper(sheet) { some(sheet) } else { none }

pub live holds_laid_sheet =
  @held_sheet is some(sheet) and drag.shown_sketch.placings[sheet] is not none

pub live can_clear = if @held == :knife {
  not drag.shown_cut.edges.is_empty()
} else {
  not drag.shown_sketch.is_blank()
}

pub fn take_up(tool: Tool) {
  drag.drop()
  @held = tool
}

fn first_corner() -> Corner { corners_of(work.race.shape)[0] }
fn first_cell() -> Cell { work.race.shape[0] }

pub fn reset_keyboard() {
  @keyboard_knife = first_corner()
  @keyboard_pencil = first_cell()
}

pub fn move_knife(corner: Corner) { @keyboard_knife = corner }
pub fn move_pencil(cell: Cell) { @keyboard_pencil = cell }

pub fn finish_cutting() { steps.keep_cut(drag.shown_cut) }
pub fn finish_sketching() { steps.keep_sketch(drag.shown_sketch) }

pub fn toggle_edge(edge: Edge) {
  var changed = work.kept_cut
  changed.toggle(edge)
  steps.keep_cut(changed)
}

pub fn toggle_shading(cell: Cell) {
  var changed = work.kept_sketch
  changed.shade(cell, not changed.shading.has(cell))
  steps.keep_sketch(changed)
}

pub fn slide(way: Direction) {
  move_sheet((edit sketch, sheet) => sketch.slide(sheet, way.q, way.r))
}

pub fn lay_or_lift() {
  move_sheet((edit sketch, sheet) => sketch.lay_or_lift(sheet))
}

pub fn turn() { move_sheet((edit sketch, sheet) => sketch.turn(sheet)) }
pub fn flip() { move_sheet((edit sketch, sheet) => sketch.flip(sheet)) }

fn move_sheet(move: fn(edit Sketch, Int)) {
  sheet = @held_sheet else return
  finish_sketching()
  var changed = work.kept_sketch
  move(edit changed, sheet)
  steps.keep_sketch(changed)
}

pub fn cut_it_out() {
  cut = tracing.cut_out(drag.shown_sketch) else return
  finish_sketching()
  steps.keep_cut(cut)
}

pub fn clear() {
  if @held == :knife {
    steps.keep_cut(Cut(work.race))
  } else {
    steps.keep_sketch(Sketch(work.race))
  }
}
