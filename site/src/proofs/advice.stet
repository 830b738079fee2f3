part of advice

import ../tally { never_misses }

proof fn safety_is_transitive(a: Outlook, b: Outlook, c: Outlook) {
  about is_as_safe(a, c), is_as_safe(b, c)
  claim if is_as_safe(a, b) and is_as_safe(b, c) { is_as_safe(a, c) }
}

proof fn richness_is_transitive(a: Outlook, b: Outlook, c: Outlook) {
  about is_as_rich(a, c), is_as_rich(b, c)
  claim if is_as_rich(a, b) and is_as_rich(b, c) { is_as_rich(a, c) }
}

proof fn guarantee_is_certain(grid: Grid) {
  claim if is_guaranteed(grid.exam) { grid.rows[0][0].chance.is_certain() }

  if grid.rows[0][0].needed is some(needed) { never_misses(grid.exam.sure.count, needed) }
}

// Nothing beats a certainty, and no plan has fewer guesses than none.
proof fn certainty_is_safest(sure_only: Outlook, best: Outlook) {
  require sure_only.plan == no_guesses and is_as_safe(best, sure_only)

  claim if sure_only.chance.is_certain() { best.plan == no_guesses and best.chance.is_certain() }
}

// If their averages were equal, each would be as safe as the other, and no two plans tie.
proof fn goals_part_over_marks(safest: Outlook, richest: Outlook) {
  require is_as_safe(safest, richest) and is_as_rich(richest, safest)

  claim safest.plan == richest.plan or is_below(safest.average, richest.average)
}

// If the best plan is hopeless then they all are, so any of them may stand in for it.
proof fn nothing_is_likelier(grid: Grid, best: Outlook, chosen: Outlook) {
  require grid.has(best) and is_safest(best, grid)
  require identical(chosen, best) or best.chance.ways.value() == 0

  claim is_hopeless(grid) == (best.chance.ways.value() == 0)
  claim every row in grid.rows {
    every other in row { not is_less(chosen.chance, other.chance) }
  }
}
