part of advice

import ../tally { never_misses }

spec fn is_as_safe(a: Outlook, b: Outlook) -> Bool {
  opaque

  is_less(b.chance, a.chance)
    or (not is_less(a.chance, b.chance) and a.plan.guesses() <= b.plan.guesses())
}

spec fn is_as_rich(a: Outlook, b: Outlook) -> Bool {
  opaque

  a.average.numerator * b.average.denominator >= b.average.numerator * a.average.denominator
}

proof fn safety_is_transitive(a: Outlook, b: Outlook, c: Outlook) {
  about is_as_safe(a, c), is_as_safe(b, c)
  claim if is_as_safe(a, b) and is_as_safe(b, c) { is_as_safe(a, c) }
}

proof fn richness_is_transitive(a: Outlook, b: Outlook, c: Outlook) {
  about is_as_rich(a, c), is_as_rich(b, c)
  claim if is_as_rich(a, b) and is_as_rich(b, c) { is_as_rich(a, c) }
}

proof fn guarantee_is_certain(grid: Grid) {
  claim if is_guaranteed(grid.exam) { grid.rows[0][0].chance.is_certain() }

  never_misses(grid.exam.sure.count, grid.rows[0][0].needed)
}

// If the best plan is hopeless then they all are, so any of them may stand in for it.
proof fn nothing_is_likelier(grid: Grid, best: Outlook, chosen: Outlook) {
  require every row in grid.rows {
    every other in row { is_as_safe(best, other) }
  }

  require identical(chosen, best) or best.chance.ways.value() == 0

  claim every row in grid.rows {
    every other in row { not is_less(chosen.chance, other.chance) }
  }

  if best.chance.ways.value() == 0 {
    prove every row in grid.rows {
      every other in row { other.chance.ways.value() == 0 }
    }
  }
}
