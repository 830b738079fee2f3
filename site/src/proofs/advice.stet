part of advice

import ../exam { is_settled_by_its_ends }
import ../tally { never_misses, repeated, ways_exactly }

proof fn safety_is_transitive(a: Outlook, b: Outlook, c: Outlook) {
  about is_as_safe(a, c), is_as_safe(b, c)
  claim if is_as_safe(a, b) and is_as_safe(b, c) { is_as_safe(a, c) }
}

proof fn richness_is_transitive(a: Outlook, b: Outlook, c: Outlook) {
  about is_as_rich(a, c), is_as_rich(b, c)
  claim if is_as_rich(a, b) and is_as_rich(b, c) { is_as_rich(a, c) }
}

proof fn guarantee_is_certain(grid: Grid) {
  claim if is_guaranteed(grid.exam) { grid.rows[0][0].chance.is_certain() }

  if grid.rows[0][0].needed is some(needed) { never_misses(grid.exam.sure.count, needed) }
  if grid.exam.range() is some(range) and is_guaranteed(grid.exam) {
    guarantee_always_reaches(grid.exam, range)
    ends_decide(grid)
  }
}

proof fn guarantee_always_reaches(exam: Exam, range: Range) {
  require exam.range() == range and is_guaranteed(exam)

  claim exam.always_reaches(no_guesses, range.top)

  spec count = exam.sure.count
  prove exam.accuracies(no_guesses) == repeated(exam.sure.accuracy, count)
  prove every right in 0..count { ways_exactly(repeated(100, count), right) == 0 } by {
    never_misses(count, right + 1)
  }
}

proof fn ends_decide(grid: Grid) {
  claim if grid.exam.range() is some(range) {
    grid.rows[0][0].chance.is_certain() == grid.exam.always_reaches(no_guesses, range.top)
      and is_hopeless(grid) == never_enters(range, grid)
  }

  if grid.exam.range() is some(range) {
    is_settled_by_its_ends(grid.exam, no_guesses, range, grid.rows[0][0].chance)
    prove every row in grid.rows {
      every outlook in row {
        (outlook.chance.ways.value() == 0)
          == grid.exam.never_scores_above(outlook.plan, range.bottom)
      }
    } by {
      is_settled_by_its_ends(grid.exam, outlook.plan, range, outlook.chance)
    }
  }
}

// Nothing beats a certainty, and no plan has fewer guesses than none.
proof fn certainty_is_safest(sure_only: Outlook, best: Outlook) {
  require sure_only.plan == no_guesses and is_as_safe(best, sure_only)

  claim if sure_only.chance.is_certain() { best.plan == no_guesses and best.chance.is_certain() }
}

// If their averages were equal, each would be as safe as the other, and no two plans tie.
proof fn goals_part_over_marks(safest: Outlook, richest: Outlook) {
  require is_as_safe(safest, richest) and is_as_rich(richest, safest)

  claim safest.plan == richest.plan or is_below(safest.average, richest.average)
}

// If the best plan is hopeless then they all are, so any of them may stand in for it.
proof fn nothing_is_likelier(grid: Grid, best: Outlook, chosen: Outlook) {
  require grid.has(best) and is_safest(best, grid)
  require identical(chosen, best) or best.chance.ways.value() == 0

  claim is_hopeless(grid) == (best.chance.ways.value() == 0)
  claim every row in grid.rows {
    every other in row { not is_less(chosen.chance, other.chance) }
  }
}
