// Shows that the more places are matched, the fewer cells are left over.
part of verdict

pub proof fn twins_add_up(a: Piece, b: Piece) {
  claim every motion: Motion { twins_add_up_for(a, b, motion) } by { count_twins(a, b, motion) }
}

spec fn twins_add_up_for(a: Piece, b: Piece, motion: Motion) -> Bool {
  mismatches = twin_mismatches(a, b, motion)
  mismatches == a.cells.size + b.cells.size - 2 * under(a.cells, b.cells, motion).size
    and (mismatches == 0) == coincide(a, b, motion)
}

proof fn count_twins(a: Piece, b: Piece, motion: Motion) {
  claim twins_add_up_for(a, b, motion)

  matched = under(a.cells, b.cells, motion)
  count_strays(a.cells, stay, matched)
  count_strays(b.cells, motion, matched)
}

proof fn triplets_add_up(a: Piece, b: Piece, c: Piece) {
  claim every for_b: Motion {
    every for_c: Motion { triplets_add_up_for(a, b, for_b, c, for_c) }
  } by {
    count_triplets(a, b, for_b, c, for_c)
  }

  claim every for_b: Motion {
    every for_c: Motion { reds_add_up_for(a, b, for_b, c, for_c) }
  } by {
    count_reds(a, b, for_b, c, for_c)
  }
}

// The red triangles are the bottom piece's unmatched cells, and the places that the others spill
// on.
spec fn reds_add_up_for(a: Piece, b: Piece, for_b: Motion, c: Piece, for_c: Motion) -> Bool {
  matched = under(under(a.cells, b.cells, for_b), c.cells, for_c)
  red_triangles(a, b, for_b, c, for_c)
    == a.cells.size - matched.size + spill(a.cells, b.cells, for_b, c.cells, for_c)
}

proof fn count_reds(a: Piece, b: Piece, for_b: Motion, c: Piece, for_c: Motion) {
  claim reds_add_up_for(a, b, for_b, c, for_c)

  matched = under(under(a.cells, b.cells, for_b), c.cells, for_c)
  count_strays(a.cells, stay, matched)
  count_middle(a.cells, b.cells, for_b, matched)
  count_top(a.cells, b.cells, for_b, c.cells, for_c, matched)
}

proof fn count_middle(a: [Cell], b: [Cell], for_b: Motion, matched: [Cell]) {
  require every cell in matched { a.has(cell) }
  claim strays(b, for_b, matched)
      .count(cell => not lands_on(for_b, cell, strays(a, stay, matched), stay))
    == b.count(cell => not lands_in(for_b, cell, a))

  bottom = strays(a, stay, matched)
  prove every cell in b {
    lands_in(for_b, cell, a)
      == (lands_in(for_b, cell, matched) or lands_on(for_b, cell, bottom, stay))
  }
}

proof fn count_top(a: [Cell], b: [Cell], for_b: Motion, c: [Cell], for_c: Motion, matched: [Cell]) {
  require every cell in matched { a.has(cell) }
  claim strays(c, for_c, matched).count(
    cell => not lands_on(for_c, cell, strays(a, stay, matched), stay)
      and not lands_on(for_c, cell, strays(b, for_b, matched), for_b)
  ) == c.count(cell => not lands_in(for_c, cell, a) and not lands_on(for_c, cell, b, for_b))

  (bottom, middle) = (strays(a, stay, matched), strays(b, for_b, matched))
  prove every cell in c {
    lands_in(for_c, cell, a)
      == (lands_in(for_c, cell, matched) or lands_on(for_c, cell, bottom, stay))
  }

  prove every cell in c {
    lands_in(for_c, cell, matched)
      or lands_on(for_c, cell, middle, for_b) == lands_on(for_c, cell, b, for_b)
  }
}

spec fn triplets_add_up_for(a: Piece, b: Piece, for_b: Motion, c: Piece, for_c: Motion) -> Bool {
  mismatches = triplet_mismatches(a, b, for_b, c, for_c)
  matched = under(under(a.cells, b.cells, for_b), c.cells, for_c)
  mismatches == a.cells.size + b.cells.size + c.cells.size - 3 * matched.size
    and (mismatches == 0) == (coincide(a, b, for_b) and coincide(a, c, for_c))
}

proof fn count_triplets(a: Piece, b: Piece, for_b: Motion, c: Piece, for_c: Motion) {
  claim triplets_add_up_for(a, b, for_b, c, for_c)

  matched = under(under(a.cells, b.cells, for_b), c.cells, for_c)
  count_strays(a.cells, stay, matched)
  count_strays(b.cells, for_b, matched)
  count_strays(c.cells, for_c, matched)
}

// Each matched place takes up exactly one of a piece's cells.
proof fn count_strays(cells: [Cell], motion: Motion, matched: [Cell]) {
  require cells.all_distinct(cell => cell) and matched.all_distinct(cell => cell)
  require every place in matched { covers(cells, motion, place) }
  claim strays(cells, motion, matched).size == cells.size - matched.size
  claim (cells.size == matched.size) == every cell in cells { lands_in(motion, cell, matched) }

  last = matched.last() else return
  others = matched[..matched.size - 1]
  count_strays(cells, motion, others)
  at = cells.find_where(cell => lands(motion, cell, last)) else return

  count_differs_at(
    cells,
    at,
    cell => not lands_in(motion, cell, others),
    cell => not lands_in(motion, cell, matched),
  )
}

pub proof fn depends_only_on_cells(a: Piece, b: Piece, like_a: Piece, like_b: Piece) {
  require are_identical(a, b) and have_same_cells(like_a, a) and have_same_cells(like_b, b)
  claim are_identical(like_a, like_b)
}

pub proof fn copies_are_identical(cells: [Cell], a: Piece, for_a: Motion, b: Piece, for_b: Motion) {
  require is_copy_of(a, cells, for_a) and is_copy_of(b, cells, for_b)
  claim are_identical(a, b)

  prove covers(cells, for_a, a.cells[0])

  cell = cells.first_where(cell => lands(for_a, cell, a.cells[0])) else return
  in_b = b.cells.first_where(onto => lands(for_b, cell, onto)) else return
  a_motion_leads_between_any_two(for_b, for_a, cell, in_b, a.cells[0])
  prove every motion: Motion {
    if leads_between(motion, for_b, for_a) { coincide(a, b, motion) }
  }
}

pub proof fn a_win_coincides(verdict: Verdict, pieces: [Piece], at: Int) {
  require is_closest(verdict, pieces) and verdict.is_win() and 0 < at < pieces.size
  claim coincide(pieces[0], pieces[at], verdict.layers[at].motion)

  if pieces.size == 2 {
    count_twins(pieces[0], pieces[1], verdict.layers[1].motion)
  } else {
    count_triplets(
      pieces[0],
      pieces[1],
      verdict.layers[1].motion,
      pieces[2],
      verdict.layers[2].motion,
    )
  }
}

pub proof fn order_is_no_matter(order: [Piece], pieces: [Piece]) {
  require is_permutation(order, pieces) and pieces.size > 0
  claim are_all_identical(order) == are_all_identical(pieces)

  if are_all_identical(order) { any_two_are_identical(order) }
  if are_all_identical(pieces) { any_two_are_identical(pieces) }
}

proof fn any_two_are_identical(pieces: [Piece]) {
  require are_all_identical(pieces)
  claim every a in pieces {
    every b in pieces { are_identical(a, b) }
  } by {
    first = pieces[0]
    prove coincide(first, first, stay) and coincide(a, a, stay) and coincide(b, b, stay)
    both_match_a_third(a, first, a)
    both_match_a_third(b, first, b)

    // Those two turn each match round, so that both pieces now match the first.
    both_match_a_third(a, b, first)
  }
}

proof fn both_match_a_third(a: Piece, b: Piece, third: Piece) {
  require are_identical(a, third) and are_identical(b, third)
  claim are_identical(a, b)

  prove every for_a: Motion {
    every for_b: Motion {
      if coincide(a, third, for_a) and coincide(b, third, for_b) { are_identical(a, b) }
    }
  } by {
    copies_are_identical(third.cells, a, for_a, b, for_b)
  }
}

pub proof fn coinciding_is_closest(motions: [Motion], pieces: [Piece]) {
  require 2 <= pieces.size <= 3 and motions.size == pieces.size - 1
  require every at, motion in motions { coincide(pieces[0], pieces[at + 1], motion) }
  claim is_closest_fit(motions, pieces)

  if pieces.size == 2 {
    twins_add_up(pieces[0], pieces[1])
  } else {
    triplets_add_up(pieces[0], pieces[1], pieces[2])
  }
}

proof fn counts_its_own_fit(verdict: Verdict, a: Piece, b: Piece, c: Piece) {
  require is_closest_for_triplets(verdict, a, b, c)
  claim verdict.mismatches
    == triplet_mismatches(a, b, verdict.layers[1].motion, c, verdict.layers[2].motion)

  [bottom, middle, top] = verdict.layers else return
  prove verdict.mismatches == bottom.leftovers.size + middle.leftovers.size + top.leftovers.size
}
