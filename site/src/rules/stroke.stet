// One pull of the knife from corner to corner, which can be drawn back until it's let go.
import ./cut { Cut }
import ./grid { Corner, length_squared }

// Each stop keeps the cut as it was there, so that going back only has to drop the later stops.
data Stop { corner: Corner, cut: Cut }

pub type Stroke { stops: List<Stop> } where stops.size > 0

pub fn Stroke.new(cut: Cut, corner: Corner) -> Stroke { Stroke { stops: [Stop { corner, cut }] } }

pub fn Stroke.tip(self) -> Corner { @stops[@stops.size - 1].corner }
pub fn Stroke.cut(self) -> Cut { @stops[@stops.size - 1].cut }

// A drag can slip between corners, so this fills them in. A finished cut can only be drawn back.
pub fn Stroke.pull_to(edit self, target: Corner) {
  if @cut().is_finished() {
    if @stop_at(target) is some(at) { @stops.truncate(at + 1) }
    return
  }

  while @tip() != target and not @cut().is_finished() {
    next = @tip()
      .neighbors()
      .min_by(it => (length_squared(it.q - target.q, it.r - target.r), not @is_just_behind(it)))
    @step_to(next else panic("a corner has six neighbors"))
  }
}

fn Stroke.step_to(edit self, corner: Corner) {
  if @is_just_behind(corner) and @stop_at(corner) is some(at) { return @stops.truncate(at + 1) }
  var cut = @cut()
  cut.snip(@tip().edge_to(corner))
  @stops.push(Stop { corner, cut })
}

// Going to the stop before last would cut out a single cell, so that counts as going back too.
fn Stroke.is_just_behind(self, corner: Corner) -> Bool {
  @stops.last_items(3).any(stop => stop.corner == corner)
}

fn Stroke.stop_at(self, corner: Corner) -> Int? {
  @stops.find_last_where(stop => stop.corner == corner)
}
