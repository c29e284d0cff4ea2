// Shows that every valid cut can be made, and wins: the knife never refuses an edge that the cut
// needs, and never stops at pieces other than the cut's. Cut it out calls this, and the knife makes
// the same calls of Cut, one edge at a time.
import ./cut { Cut }
import ./grid { Edge }
import ./pieces { Piece, cutting_more_only_divides, have_same_cells, is_part_of, is_split, split }
import ./races { Race }
import ./verdict { are_all_identical, are_identical, depends_only_on_cells }

// Cuts these edges, in this order. They may include repeats, slits that separate nothing, and edges
// that miss the outline. Cut.verdict's claim says that a solved cut wins.
pub fn cut_along(race: Race, edges: [Edge]) -> Cut {
  claim result.race == race and is_part_of(result.edges, edges, race.shape)
  claim if is_valid(split(race.shape, edges), race) { result.is_solved() }
  claim result.is_finished() or is_part_of(edges, result.edges, race.shape)

  spec wanted = split(race.shape, edges)
  var cut = Cut(race)
  for at, edge in edges {
    // The knife has cut only the given edges, and has skipped none unless it's finished.
    invariant cut.race == race and is_part_of(cut.edges, edges, race.shape)
    invariant cut.is_finished() or is_part_of(edges[..at], cut.edges, race.shape)

    cut.snip(edge)
  }

  proof ends_as_wanted(race, edges, wanted, cut.edges, cut.pieces)
  cut
}

// There's a piece for each hedgehog, and any two of them coincide.
pub spec fn is_valid(pieces: [Piece], race: Race) -> Bool {
  pieces.size == race.hedgehogs and every a in pieces {
    every b in pieces { are_identical(a, b) }
  }
}

pub proof fn ends_as_wanted(
  race: Race,
  edges: [Edge],
  wanted: [Piece],
  cut: [Edge],
  made: [Piece],
) {
  require is_split(wanted, race.shape, edges) and is_split(made, race.shape, cut)
  require is_part_of(cut, edges, race.shape)
  require made.size == race.hedgehogs or is_part_of(edges, cut, race.shape)
  claim if is_valid(wanted, race) { made.size == race.hedgehogs and are_all_identical(made) }
  claim if is_valid(wanted, race) {
    every piece in made {
      any same in wanted { have_same_cells(piece, same) }
    }
  }

  if not is_valid(wanted, race) { return }
  cutting_more_only_divides(race.shape, cut, edges, made, wanted)
  if made.size != race.hedgehogs {
    cutting_more_only_divides(race.shape, edges, cut, wanted, made)
  }

  prove every i in 1..made.size { are_identical(made[0], made[i]) } by {
    prove every a in wanted {
      every b in wanted {
        if have_same_cells(made[0], a) and have_same_cells(made[i], b) {
          are_identical(made[0], made[i])
        }
      }
    } by {
      depends_only_on_cells(a, b, made[0], made[i])
    }
  }
}
