// What's given away about the planned cut.
import ./grid { Edge }
import ./races { Race }

// Each hint adds to those before it. `offer` names the next one.
pub table Hint | offer: Str {
  nothing      | "Hint"
  kinship      | "Show noses"
  noses        | "Show half"
  half_cut     | "Show all"
  whole_cut    | "Show all"
}

pub fn Hint.next(self) -> Hint { Hint.all.get(Int(self) + 1) else self }
pub fn Hint.shows_noses(self) -> Bool { Int(self) >= Int(Hint.noses) }

pub fn Hint.edges(self, race: Race) -> List<Edge> {
  left_to_right = race.plan.seam().sorted_by(edge => 2 * edge.q + edge.r)
  match self {
    :nothing | :kinship | :noses => []
    :half_cut => left_to_right[..left_to_right.size / 2].list()
    :whole_cut => left_to_right
  }
}
