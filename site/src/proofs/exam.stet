part of exam

import ../tally { counts_right_answers, right_answers_below }

// These lemmas are for exam/mean.stet.

proof fn adds_accuracies(exam: Exam, plan: Plan) {
  claim exam.accuracies(plan).sum()
    == exam.sure.count * exam.sure.accuracy
      + plan.twos * exam.twos.accuracy
      + plan.threes * exam.threes.accuracy

  // Each kind of question adds its count times its accuracy.
  adds_repeats(exam.sure.accuracy, exam.sure.count)
  adds_repeats(exam.twos.accuracy, plan.twos)
  adds_repeats(exam.threes.accuracy, plan.threes)
}

proof fn adds_repeats(accuracy: Percent, count: Size) {
  claim repeated(accuracy, count).sum() == count * accuracy

  if count > 0 { adds_repeats(accuracy, count - 1) }
}

// Marking many cases one at a time gives the same total as marking all their answers together.
proof fn marks_together(marking: Marking, accuracies: [Percent], limit: Int) {
  require limit >= 0

  spec right = right_answers_below(accuracies, limit)
  spec wrong = accuracies.size * ways_below(accuracies, limit) - right
  claim range_list(0, limit).sum(count => parts_from(marking, accuracies, count))
    == marking.parts_scored(right, wrong)

  if limit > 0 { marks_together(marking, accuracies, limit - 1) }
}

// `right` is the expected number of right answers, in hundredths.
proof fn expected_score_is_mean(exam: Exam, plan: Plan, right: Int, average: Fraction) {
  spec accuracies = exam.accuracies(plan)

  require right == accuracies.sum()
  require average.numerator == exam.marking.parts_scored(right, 100 * accuracies.size - right)
  require average.denominator == 100 * exam.marking.parts_in_a_mark()

  claim exam.is_mean(average, plan)

  counts_every_case(accuracies)
  counts_right_answers(accuracies)
  marks_together(exam.marking, accuracies, accuracies.size + 1)
}

// This one is for exam/passing.stet.

proof fn counts_passes(
  marking: Marking,
  accuracies: [Percent],
  cutoff: Fraction,
  needed: Int,
  limit: Int,
) {
  require 0 <= needed and 0 <= limit <= accuracies.size + 1
  require divides_at(marking, accuracies, cutoff, needed)

  claim passes_below(marking, accuracies, cutoff, limit)
    == ways_below(accuracies, limit) - ways_below(accuracies, min(needed, limit))

  if limit > 0 {
    counts_passes(marking, accuracies, cutoff, needed, limit - 1)
  }
}

// The rest are for exam/over_range.stet.

proof fn one_score_clears(marking: Marking, range: Range, right: Int, wrong: Int) {
  spec cleared = range.steps_cleared(marking, right, wrong)
  claim 0 <= cleared <= range.steps(marking) and range.steps(marking) > 0
  claim (cleared == range.steps(marking)) == is_pass(marking, right, wrong, range.top)
  claim (cleared == 0) == (steps_above(range.bottom, marking, right, wrong) <= 0)
  claim cleared == 0 or is_pass(marking, right, wrong, range.bottom)
}

proof fn clears_within_the_ends(marking: Marking, accuracies: [Percent], range: Range, limit: Int) {
  spec steps = range.steps(marking)
  spec cleared = range.cleared_below(marking, accuracies, limit)
  claim 0 <= cleared <= steps * ways_below(accuracies, limit)
  claim cleared <= steps * passes_below(marking, accuracies, range.bottom, limit)
  claim cleared >= steps * passes_below(marking, accuracies, range.top, limit)

  if limit > 0 {
    clears_within_the_ends(marking, accuracies, range, limit - 1)
    one_score_clears(marking, range, limit - 1, accuracies.size - (limit - 1))
  }
}

proof fn clears_all(marking: Marking, accuracies: [Percent], range: Range, limit: Int) {
  claim (range.cleared_below(marking, accuracies, limit)
      == range.steps(marking) * ways_below(accuracies, limit))
    == every right in 0..limit {
      ways_exactly(accuracies, right) == 0
        or is_pass(marking, right, accuracies.size - right, range.top)
    }

  if limit > 0 {
    clears_all(marking, accuracies, range, limit - 1)
    clears_within_the_ends(marking, accuracies, range, limit - 1)
    one_score_clears(marking, range, limit - 1, accuracies.size - (limit - 1))
  }
}

proof fn clears_none(marking: Marking, accuracies: [Percent], range: Range, limit: Int) {
  claim (range.cleared_below(marking, accuracies, limit) == 0) == every right in 0..limit {
    ways_exactly(accuracies, right) == 0
      or steps_above(range.bottom, marking, right, accuracies.size - right) <= 0
  }

  if limit > 0 {
    clears_none(marking, accuracies, range, limit - 1)
    clears_within_the_ends(marking, accuracies, range, limit - 1)
    one_score_clears(marking, range, limit - 1, accuracies.size - (limit - 1))
  }
}

spec fn is_ratio(chance: Chance, part: Int, whole: Int) -> Bool {
  whole > 0 and chance.ways.value() * whole == part * chance.out_of.value()
}

proof fn keeps_order(a: Chance, b: Chance, lower: Int, higher: Int, whole: Int) {
  require is_ratio(a, lower, whole) and is_ratio(b, higher, whole) and lower <= higher

  claim not is_less(b, a)
}

proof fn keeps_extremes(chance: Chance, part: Int, whole: Int) {
  require is_ratio(chance, part, whole)

  claim (chance.ways.value() == 0) == (part == 0)
  claim (chance.ways.value() == chance.out_of.value()) == (part == whole)
}

// No score is inside a step, so a score passes a cutoff there just when it clears that whole step.
proof fn passes_the_step(
  marking: Marking,
  range: Range,
  cutoff: Fraction,
  step: Int,
  right: Int,
  wrong: Int,
) {
  require is_in_step(cutoff, step, range, marking)

  claim is_pass(marking, right, wrong, cutoff)
    == (steps_above(range.bottom, marking, right, wrong) > step)
}

// So it passes as many of the cutoffs as it clears steps.
proof fn passes_the_steps(
  marking: Marking,
  range: Range,
  cutoffs: [Fraction],
  right: Int,
  wrong: Int,
) {
  require every step, cutoff in cutoffs { is_in_step(cutoff, step, range, marking) }

  claim cutoffs.count(cutoff => is_pass(marking, right, wrong, cutoff))
    == min(max(steps_above(range.bottom, marking, right, wrong), 0), cutoffs.size)

  if cutoffs.size > 0 {
    last = cutoffs.size - 1
    passes_the_steps(marking, range, cutoffs[..last], right, wrong)
    passes_the_step(marking, range, cutoffs[last], last, right, wrong)
  }
}

proof fn adds_one_score(marking: Marking, accuracies: [Percent], cutoffs: [Fraction], limit: Int) {
  require limit > 0

  spec right = limit - 1
  claim cutoffs.sum(cutoff => passes_below(marking, accuracies, cutoff, limit))
    == cutoffs.sum(cutoff => passes_below(marking, accuracies, cutoff, right))
      + ways_exactly(accuracies, right) * cutoffs.count(
        cutoff => is_pass(marking, right, accuracies.size - right, cutoff)
      )

  if cutoffs.size > 0 {
    adds_one_score(marking, accuracies, cutoffs[..cutoffs.size - 1], limit)
  }
}

proof fn adds_up_the_steps(
  marking: Marking,
  accuracies: [Percent],
  range: Range,
  cutoffs: [Fraction],
  limit: Int,
) {
  require is_one_from_each_step(cutoffs, range, marking)

  claim cutoffs.sum(cutoff => passes_below(marking, accuracies, cutoff, limit))
    == range.cleared_below(marking, accuracies, limit)

  if limit > 0 {
    adds_up_the_steps(marking, accuracies, range, cutoffs, limit - 1)
    adds_one_score(marking, accuracies, cutoffs, limit)
    passes_the_steps(marking, range, cutoffs, limit - 1, accuracies.size - (limit - 1))
  }
}
