// The cut that has been made in a race's outline so far, and the pieces that it leaves.
import ./coats { are_coated, coated }
import ./grid { Cell, Edge }
import ./pieces {
  Piece, cutting_more_only_divides, is_inner, is_split, one_edge_adds_at_most_one_piece, split,
}
import ./races { Race }
import ./sketch { Sketch }
import ./verdict {
  Verdict, are_all_identical, is_closest, is_closest_fit, judge, judge_preferring,
  order_is_no_matter,
}

pub type Cut {
  pub readonly race: Race,
  pub readonly edges: List<Edge>,
  pub readonly pieces: List<Piece>,
}
  claim @pieces == split(@race.shape, @edges) and is_split(@pieces, @race.shape, @edges)
  claim @pieces.size <= @race.hedgehogs
  claim @edges.all_distinct(edge => edge) and every edge in @edges { is_inner(edge, @race.shape) }

pub fn Cut.new(race: Race) -> Cut {
  claim result.race == race and result.edges.is_empty() and result.pieces.size == 1

  pieces = split(race.shape, [])
  if pieces.size != 1 { panic("an outline is in one piece") }
  Cut { race, edges: [], pieces }
}

// Takes up a cut that was left unfinished. Any other list of edges leaves the outline uncut.
pub fn Cut.resume(race: Race, edges: [Edge]) -> Cut {
  claim result.race == race and not result.is_finished()
  claim if is_unfinished(edges, race) { result.edges == edges } else { result.edges.is_empty() }

  is_inside = edges.all(edge => is_among(edge, race.shape))
  if not is_inside or Set.of(edges).size < edges.size { return Cut(race) }
  pieces = split(race.shape, edges)
  if pieces.size >= race.hedgehogs { return Cut(race) }
  Cut { race, edges, pieces }
}

// This does no sums on the edge, which may be so far away that they would overflow.
fn is_among(edge: Edge, shape: [Cell]) -> Bool {
  claim result == is_inner(edge, shape)

  shape.any(
    cell => cell.neighbors().any(other => cell.edge_with(other) == edge and shape.has(other))
  )
}

pub spec fn is_unfinished(edges: [Edge], race: Race) -> Bool {
  edges.all_distinct(edge => edge)
    and (every edge in edges { is_inner(edge, race.shape) })
    and split(race.shape, edges).size < race.hedgehogs
}

pub fn Cut.is_finished(self) -> Bool { @pieces.size == @race.hedgehogs }

// Whether the outline has been cut into identical pieces, one for each hedgehog.
pub spec fn Cut.is_solved(self) -> Bool {
  @pieces.size == @race.hedgehogs and are_all_identical(@pieces)
}

// This is none until the cut is finished.
pub fn Cut.verdict(self, sketch: Sketch) -> Verdict? {
  claim (result is none) == (@pieces.size < @race.hedgehogs)
  claim if result is some(verdict) {
    verdict.is_win() == @is_solved()
      and is_permutation(verdict.pieces, @pieces)
      and is_closest(verdict, verdict.pieces)
  }

  // It follows the sketch as far as that allows, and with no sketch it's the judge's own.
  claim if result is some(verdict) {
    are_coated(verdict.pieces, @pieces, sketch)
      and if is_closest_fit(sketch.own_fit(), verdict.pieces) {
        verdict.moves_by(sketch.own_fit())
      } else {
        verdict == judge(verdict.pieces)
      }
  }

  claim if @is_finished() and sketch.is_blank() { result == judge(@pieces) }

  if not @is_finished() { return none }
  pieces = coated(@pieces, sketch)
  proof order_is_no_matter(pieces, @pieces)
  judge_preferring(pieces, sketch.own_fit())
}

// The knife refuses nothing but the outline, what's outside it, and cuts after the last piece.
spec fn Cut.can_take(self, edge: Edge) -> Bool {
  is_inner(edge, @race.shape) and not @edges.has(edge) and @pieces.size < @race.hedgehogs
}

pub fn Cut.snip(edit self, edge: Edge) {
  claim if old @can_take(edge) { @edges == old @edges + [edge] } else { identical(self, old self) }
  claim @race == old @race

  is_inside = edge.cells().all(cell => @race.shape.has(cell))
  if not is_inside or @is_finished() or @edges.has(edge) { return }
  @edges.push(edge)
  @pieces = split(@race.shape, @edges)
  proof one_edge_adds_at_most_one_piece(@race.shape, old @edges, edge, old @pieces, @pieces)
}

// Mends an edge that's cut, and cuts one that isn't.
pub fn Cut.toggle(edit self, edge: Edge) {
  claim @edges.has(edge) == old @can_take(edge)
  claim every other: Edge {
    other == edge or @edges.has(other) == (old @edges).has(other)
  }

  claim @race == old @race

  if not @edges.has(edge) { return @snip(edge) }
  @edges.retain(other => other != edge)
  @pieces = split(@race.shape, @edges)
  proof cutting_more_only_divides(@race.shape, @edges, old @edges, @pieces, old @pieces)
}
