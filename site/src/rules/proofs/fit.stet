// Shows that comparing two fits gives the same counts as laying both pieces on the target does.
part of fit

spec fn covered_by(first: Fit, second: Fit) -> [Cell] {
  first.covered.filter(cell => second.covered.has(cell))
}

spec fn spilled_by(first: Fit, second: Fit) -> Int {
  first.outside.size + second.outside.count(cell => not first.outside.has(cell))
}

spec fn is_pair(both: DoubleFit, first: Fit, second: Fit) -> Bool {
  both.first == first.motion
    and both.second == second.motion
    and both.covered == covered_by(first, second)
    and both.spilled == spilled_by(first, second)
}

spec fn is_as_good_as_all(best: DoubleFit, first: Fit, seconds: [Fit]) -> Bool {
  every second in seconds {
    is_as_good(best, covered_by(first, second).size, spilled_by(first, second))
  }
}

proof fn pairs_add_up(target: [Cell], first: [Cell], ones: [Fit], second: [Cell], others: [Fit]) {
  require every one in ones { is_fit_of(one, target, first) }
  require every other in others { is_fit_of(other, target, second) }
  claim every one in ones {
    every other in others { pair_adds_up(target, first, one, second, other) }
  } by {
    count_pair(target, first, one, second, other)
  }
}

spec fn pair_adds_up(target: [Cell], first: [Cell], one: Fit, second: [Cell], other: Fit) -> Bool {
  covered_by(one, other) == under(under(target, first, one.motion), second, other.motion)
    and covered_by(one, other).size <= other.covered.size
    and spilled_by(one, other) == spill(target, first, one.motion, second, other.motion)
}

proof fn count_pair(target: [Cell], first: [Cell], one: Fit, second: [Cell], other: Fit) {
  require is_fit_of(one, target, first) and is_fit_of(other, target, second)
  claim pair_adds_up(target, first, one, second, other)

  (a, b) = (one.motion, other.motion)
  filter_same(one.covered, cell => other.covered.has(cell), cell => covers(second, b, cell))
  shares_no_more(target, first, a, second, b)
  count_spill(target, first, one, second, other)
}

proof fn shares_no_more(target: [Cell], first: [Cell], a: Motion, second: [Cell], b: Motion) {
  claim under(under(target, first, a), second, b).size <= under(target, second, b).size
}

proof fn count_spill(target: [Cell], first: [Cell], one: Fit, second: [Cell], other: Fit) {
  require is_fit_of(one, target, first) and is_fit_of(other, target, second)
  claim spilled_by(one, other) == spill(target, first, one.motion, second, other.motion)

  (a, b) = (one.motion, other.motion)
  overhang = second.filter(cell => not lands_in(b, cell, target))
  prove every at, cell in overhang {
    one.outside.has(other.outside[at]) == lands_on(b, cell, first, a)
  } by {
    meet_outside(target, first, one, cell, b, other.outside[at])
  }

  counts_agree(
    other.outside,
    overhang,
    cell => not one.outside.has(cell),
    cell => not lands_on(b, cell, first, a),
  )
}

proof fn meet_outside(target: [Cell], first: [Cell], one: Fit, cell: Cell, b: Motion, onto: Cell) {
  require is_fit_of(one, target, first) and lands(b, cell, onto) and not lands_in(b, cell, target)
  claim one.outside.has(onto) == lands_on(b, cell, first, one.motion)

  overhang = first.filter(from => not lands_in(one.motion, from, target))
  prove covers(overhang, one.motion, onto) == covers(first, one.motion, onto)
}

proof fn counts_agree(xs: [Cell], ys: [Cell], f: fn(Cell) -> Bool, g: fn(Cell) -> Bool) {
  require xs.size == ys.size and every at, y in ys { f(xs[at]) == g(y) }
  claim xs.count(f) == ys.count(g)

  if xs.size > 0 { counts_agree(xs[..xs.size - 1], ys[..ys.size - 1], f, g) }
}

// No pair of motions is left out, apart from those that match no cell at all.
proof fn tries_every_pair(
  best: DoubleFit,
  target: [Cell],
  first: [Cell],
  ones: [Fit],
  second: [Cell],
  others: [Fit],
) {
  require are_all_fits(ones, target, first) and are_all_fits(others, target, second)
  require best.covered.size > 0 and every one in ones { is_as_good_as_all(best, one, others) }
  claim is_best(best, target, first, second)

  prove every a: Motion {
    every b: Motion {
      is_as_good(
        best,
        under(under(target, first, a), second, b).size,
        spill(target, first, a, second, b),
      )
    }
  } by {
    tries_pair(best, target, first, ones, a, second, others, b)
  }
}

proof fn tries_pair(
  best: DoubleFit,
  target: [Cell],
  first: [Cell],
  ones: [Fit],
  a: Motion,
  second: [Cell],
  others: [Fit],
  b: Motion,
) {
  require are_all_fits(ones, target, first) and are_all_fits(others, target, second)
  require best.covered.size > 0 and every one in ones { is_as_good_as_all(best, one, others) }
  claim is_as_good(
    best,
    under(under(target, first, a), second, b).size,
    spill(target, first, a, second, b),
  )

  shares_no_more(target, first, a, second, b)
  one = ones.first_where(fit => fit.motion == a) else return
  other = others.first_where(fit => fit.motion == b) else return
  count_pair(target, first, one, second, other)
}

pub proof fn some_fit_covers_a_cell(target: [Cell], piece: [Cell]) {
  require target.size > 0 and piece.size > 0
  claim any motion: Motion { under(target, piece, motion).size > 0 }

  (from, onto) = (piece[0], target[0])
  motion = if from.points_up() == onto.points_up() {
    Motion { q: (onto.q - from.q) / 3, r: (onto.r - from.r) / 3 }
  } else {
    Motion { pose: Pose { turns: 3 }, q: (onto.q + from.q) / 3, r: (onto.r + from.r) / 3 }
  }

  prove lands(motion, from, onto)
}
