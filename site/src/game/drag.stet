// The one drag that can be held. It changes what's shown and not what's kept, so it can be dropped.
import ../rules/grid { Cell, Corner }
import ../rules/sketch { Sketch }
import ../rules/stroke { Stroke }
import ./work

// The sketch as the pencil or the paper has left it so far. `is_shading` is what the pencil did to
// its first cell.
data Draft { sketch: Sketch, is_shading: Bool? = none }

type Drag = cutting(Stroke) | sketching(Draft)

var held: Drag? = none

pub live is_held = @held is not none
pub live knife_tip = if @held is some(:cutting(stroke)) { some(stroke.tip()) } else { none }
pub live shown_cut = if @held is some(:cutting(stroke)) { stroke.cut() } else { work.kept_cut }

pub live shown_sketch = if @held is some(:sketching(draft)) {
  draft.sketch
} else {
  work.kept_sketch
}

pub fn start_cutting(corner: Corner) { @held = :cutting(Stroke(work.kept_cut, corner)) }
pub fn start_sketching() { @held = :sketching(Draft { sketch: work.kept_sketch }) }
pub fn drop() { @held = none }

pub fn pull_knife(corner: Corner) {
  if edit @held is some(:cutting(stroke)) { stroke.pull_to(corner) }
}

pub fn shade_across(cells: [Cell]) {
  if edit @held is some(:sketching(draft)) {
    for cell in cells {
      if not draft.sketch.race.shape.has(cell) { continue }
      is_shading = draft.is_shading else (not draft.sketch.shading.has(cell))
      draft.is_shading = is_shading
      draft.sketch.shade(cell, is_shading)
    }
  }
}

// The slide is the whole drag's, so a sheet that was held back by the outline catches up again.
pub fn slide_sheet(sheet: Int, by: Corner) {
  if edit @held is some(:sketching(draft)) {
    draft.sketch = work.kept_sketch
    draft.sketch.slide(sheet, by.q, by.r)
  }
}
