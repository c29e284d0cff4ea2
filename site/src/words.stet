// What the page says about a race and a verdict.
import ./game/tools { Tool }
import ./rules/grid { Edge }
import ./rules/motion { Pose }
import ./rules/races { Race, last_race, races_in_tale }
import ./rules/sketch { Sketch }
import ./rules/verdict { Verdict }
import ./story

// These name the classes coat-0 to coat-2.
pub const coats: [Str; 3] = ["gold", "teal", "plum"]

pub fn task_for(race: Race) -> Text {
  count = if race.hedgehogs == 2 { "two" } else { "three" }
  "There are {count} hedgehogs curled up here. Cut them apart, into {count} pieces of exactly the same shape."
}

pub table advice(tool: Tool) -> Str {
  :knife    => "Drag from dot to dot, all the way across. Drag back before you let go to mend the cut, or tap one line to cut or mend it."
  :pencil   => "Tap or drag to shade one hedgehog, and do it again to rub it out. The paper copies what you shade."
  :paper(_) => "Lay the sheet, and drag to slide it. Turn and flip it until its copy fits beside your shading, with no clashes and nothing bare."
}

pub table keys_for(tool: Tool) -> Str {
  :knife    => "The arrows move the knife, and W, E, A, D, Z and X cut."
  :pencil   => "The arrows move the pencil, and Space shades a cell or rubs it out."
  :paper(_) => "Space lays or lifts the sheet, and the arrows or W, E, A, D, Z and X slide it."
}

pub fn counts(sketch: Sketch) -> [Text; 3] {
  share = sketch.race.shape.size / sketch.race.hedgehogs
  clashes = sketch.clashes().size.with_noun("clash", "clashes")
  ["{sketch.shading.size} shaded of {share}", clashes, "{sketch.bare().size} bare"]
}

pub fn kinship_hint(race: Race) -> Text {
  second = moved(race.plan.motions[1].pose)
  third = race.plan.motions.get(2) else return "One hedgehog is the other, {second}."
  "Compared with one of them, another is {second} and the third is {moved(third.pose)}."
}

pub fn headline(verdict: Verdict) -> Text {
  if verdict.is_win() { return "The hare is fooled!" }
  "The hare notices {verdict.mismatches.with_noun("cell", "cells")}."
}

pub fn explanation(verdict: Verdict) -> Text {
  moves = List.filled_by(verdict.layers.size - 1, i => {
    "the {coats[i + 1]} piece {moved(verdict.layers[i + 1].motion.pose)}"
  })

  if verdict.is_win() {
    return "They match cell for cell, with {moves.join(" and ")}."
  }

  var text = "The closest fit has {moves.join(" and ")}. "
  text += "Each red spot marks a cell that’s left over, and is ringed with its piece’s color."
  places = verdict.layers.flat_map(layer => layer.leftovers.map(cell => layer.motion.move(cell)))
  if Set.of(places).size < places.size {
    text += " Two spots in one triangle mean that two pieces have a cell there, and the third doesn’t."
  }

  text
}

pub fn remarks_on_win(race: Race, cut: [Edge]) -> List<Text> {
  var remarks = List<Text>()
  if not race.is_as_planned(cut) {
    remarks.push("Even the hedgehogs hadn’t thought of that cut.")
  }

  if race.number == races_in_tale {
    remarks.push("That wins the gold piece and the brandy. But the hare wants a rematch…")
  } else if race.number == last_race {
    remarks.push("That was his last run. No hare has raced a Buxtehude hedgehog since. The end.")
  }

  remarks
}

pub fn moved(pose: Pose) -> Str {
  if pose.is_flipped { return "flipped over" }
  match pose.turns {
    0 => "slid across"
    1 | 5 => "turned by 60°"
    2 | 4 => "turned by 120°"
    else => "turned halfway round"
  }
}

// What has been done to a piece, as the paper's buttons would do it: any flip is left to right, and
// comes before the turn.
pub fn pose_label(pose: Pose) -> Text {
  turns = if pose.is_flipped { (pose.turns + 3) % 6 } else { pose.turns }
  if turns == 0 {
    return if pose.is_flipped { "flip" } else { "slide" }
  }

  angle = match turns {
    1 | 2 => "↻{60 * turns}°"
    3 => "180°"
    else => "↺{60 * (6 - turns)}°"
  }

  if pose.is_flipped { "flip {angle}" } else { "turn {angle}" }
}

pub fn hare_says(race: Race, verdict: Verdict?) -> Text {
  seen = verdict else return story.chapter(race.number).boast
  sizes = seen.layers.map(layer => layer.cells.size)
  if sizes.min() == sizes.max() { return "Same size, but I know those bristles!" }
  "Ha! The {coats[sizes.find_max_by(size => size) else 0]} one is fatter."
}
