// An outline, and the cut that has been made in it so far.
import ./grid { Cell, Edge }
import ./pieces {
  Piece, cutting_more_only_divides, is_inner, is_split, one_edge_adds_at_most_one_piece, split,
}
import ./races { Hedgehogs, Race }

pub type Sheet {
  shape: List<Cell>,
  hedgehogs: Hedgehogs,
  pub readonly cut: List<Edge>,
  pub readonly pieces: List<Piece>,
}
  claim @pieces == split(@shape, @cut) and is_split(@pieces, @shape, @cut)
  claim @pieces.size <= @hedgehogs
  claim @cut.all_distinct(edge => edge) and every edge in @cut { is_inner(edge, @shape) }

pub fn Sheet.new(race: Race) -> Sheet {
  claim result.cut.is_empty() and result.pieces.size == 1

  pieces = split(race.shape, [])
  if pieces.size != 1 { panic("an outline is in one piece") }
  Sheet { shape: race.shape, hedgehogs: race.hedgehogs(), cut: [], pieces }
}

pub fn Sheet.is_finished(self) -> Bool { @pieces.size == @hedgehogs }

// The knife refuses nothing but the outline, what's outside it, and cuts after the last piece.
spec fn Sheet.can_take(self, edge: Edge) -> Bool {
  is_inner(edge, @shape) and not @cut.has(edge) and @pieces.size < @hedgehogs
}

pub fn Sheet.snip(edit self, edge: Edge) {
  claim if old @can_take(edge) { @cut == old @cut + [edge] } else { identical(self, old self) }
  claim @shape == old @shape and @hedgehogs == old @hedgehogs

  is_inside = edge.cells().all(cell => @shape.has(cell))
  if not is_inside or @is_finished() or @cut.has(edge) { return }
  @cut.push(edge)
  @pieces = split(@shape, @cut)
  proof one_edge_adds_at_most_one_piece(@shape, old @cut, edge, old @pieces, @pieces)
}

// Mends an edge that's cut, and cuts one that isn't.
pub fn Sheet.toggle(edit self, edge: Edge) {
  claim @cut.has(edge) == old @can_take(edge)
  claim every other: Edge { other == edge or @cut.has(other) == (old @cut).has(other) }
  claim @shape == old @shape and @hedgehogs == old @hedgehogs

  if not @cut.has(edge) { return @snip(edge) }
  @cut.retain(other => other != edge)
  @pieces = split(@shape, @cut)
  proof cutting_more_only_divides(@shape, @cut, old @cut, @pieces, old @pieces)
}
