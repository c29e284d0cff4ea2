// The race's cut and sketch as they stand between drags. Whatever is set here is saved.
import router
import ../progress
import ../rules/cut { Cut }
import ../rules/grid { Edge }
import ../rules/races { Race, RaceNumber }
import ../rules/sketch { Sketch }
import ../saved_cuts
import ../saved_sketches

pub var kept_cut = saved_cuts.load(Race(race_in_address() else progress.race_to_resume()))
pub var kept_sketch = saved_sketches.load(@kept_cut.race)

// The sketch as it was when the cut was last set. A verdict follows this, since a win wipes the
// other.
var sketch_at_cut = @kept_sketch

pub live race = @kept_cut.race
pub live verdict = @kept_cut.verdict(@sketch_at_cut)

fn race_in_address() -> RaceNumber? { RaceNumber.of(try router.query("race")?.to_int()) }

pub fn load(race: Race) {
  @kept_cut = saved_cuts.load(race)
  @kept_sketch = saved_sketches.load(race)
}

// What loading this race again would give.
pub fn as_saved() -> (List<Edge>, Sketch) {
  (saved_cuts.load(@race).edges, saved_sketches.load(@race))
}

pub fn set_cut(take next: Cut) {
  @kept_cut = next
  @sketch_at_cut = @kept_sketch
  saved_cuts.save(@kept_cut)
}

pub fn set_sketch(take next: Sketch) {
  @kept_sketch = next
  saved_sketches.save(@kept_sketch)
}
