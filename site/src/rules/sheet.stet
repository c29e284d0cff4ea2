// An outline, and the cut that has been made in it so far.
import ./grid { Cell, Edge }
import ./pieces { Piece, split }
import ./races { Race }

pub type Sheet {
  shape: List<Cell>,
  hedgehogs: Size,
  pub readonly cut: List<Edge>,
  pub readonly pieces: List<Piece>,
}
  claim @pieces == split(@shape, @cut)

pub fn Sheet.new(race: Race) -> Sheet {
  Sheet { shape: race.shape, hedgehogs: race.hedgehogs(), cut: [], pieces: split(race.shape, []) }
}

pub fn Sheet.is_finished(self) -> Bool { @pieces.size == @hedgehogs }

// One edge adds at most one piece, so stopping at a finished cut means that there are never too
// many.
pub fn Sheet.snip(edit self, edge: Edge) {
  is_inside = edge.cells().all(cell => @shape.has(cell))
  if not is_inside or @is_finished() or @cut.has(edge) { return }
  @cut.push(edge)
  @pieces = split(@shape, @cut)
}

// Mends an edge that's cut, and cuts one that isn't.
pub fn Sheet.toggle(edit self, edge: Edge) {
  if not @cut.has(edge) { return @snip(edge) }
  @cut.retain(other => other != edge)
  @pieces = split(@shape, @cut)
}
