part of range

import ../tally { answers_short, ways_below }

// A score misses the steps that it's short of the top, less any that it's short of the bottom.
proof fn misses_between_the_ends(
  range: Range,
  marking: Marking,
  accuracies: [Percent],
  limit: Int,
) {
  claim range.steps(marking) * ways_below(accuracies, limit)
      - range.cleared_below(marking, accuracies, limit)
    == short_below(range.top, marking, accuracies, limit)
      - short_below(range.bottom, marking, accuracies, limit)

  if limit > 0 {
    misses_between_the_ends(range, marking, accuracies, limit - 1)
    one_score_misses(range, marking, limit - 1, accuracies.size - (limit - 1))
  }
}

proof fn one_score_misses(range: Range, marking: Marking, right: Int, wrong: Int) {
  claim range.steps(marking) - range.steps_cleared(marking, right, wrong)
    == max(-steps_above(range.top, marking, right, wrong), 0)
      - max(-steps_above(range.bottom, marking, right, wrong), 0)
}

// Up to `needed`, every score is short of the end, and each right answer gains the same steps.
proof fn short_up_to(
  end: Fraction,
  marking: Marking,
  accuracies: [Percent],
  needed: Int,
  limit: Int,
) {
  spec size = accuracies.size

  require marking.needs(needed, size, end) and 0 <= limit <= needed

  claim short_below(end, marking, accuracies, limit)
    == answers_short(accuracies, limit - 1) * steps_above(end, marking, limit, size - limit)
      - answers_short(accuracies, limit) * steps_above(end, marking, limit - 1, size - limit + 1)

  if limit > 0 { short_up_to(end, marking, accuracies, needed, limit - 1) }
}

proof fn no_more_are_short(
  end: Fraction,
  marking: Marking,
  accuracies: [Percent],
  needed: Int,
  limit: Int,
) {
  require marking.needs(needed, accuracies.size, end) and needed <= limit <= accuracies.size + 1

  claim short_below(end, marking, accuracies, limit)
    == short_below(end, marking, accuracies, needed)

  if limit > needed {
    no_more_are_short(end, marking, accuracies, needed, limit - 1)
  }
}

proof fn blends(
  end: Fraction,
  marking: Marking,
  accuracies: [Percent],
  needed: Int,
  over: Int,
  under: Int,
) {
  spec size = accuracies.size

  require marking.needs(needed, size, end)
  require over == steps_above(end, marking, needed, size - needed)
  require under == -steps_above(end, marking, needed - 1, size - needed + 1)

  claim short_below(end, marking, accuracies, size + 1)
    == answers_short(accuracies, needed) * under + answers_short(accuracies, needed - 1) * over

  short_up_to(end, marking, accuracies, needed, needed)
  no_more_are_short(end, marking, accuracies, needed, size + 1)
}
