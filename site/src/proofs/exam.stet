part of exam

import ../tally { counts_right_answers, right_answers_below }

proof fn adds_accuracies(exam: Exam, plan: Plan) {
  claim exam.accuracies(plan).sum()
    == exam.sure.count * exam.sure.accuracy
      + plan.twos * exam.twos.accuracy
      + plan.threes * exam.threes.accuracy

  // Each kind of question adds its count times its accuracy.
  adds_repeats(exam.sure.accuracy, exam.sure.count)
  adds_repeats(exam.twos.accuracy, plan.twos)
  adds_repeats(exam.threes.accuracy, plan.threes)
}

proof fn adds_repeats(accuracy: Percent, count: Size) {
  claim repeated(accuracy, count).sum() == count * accuracy

  if count > 0 { adds_repeats(accuracy, count - 1) }
}

// Marking many cases one at a time gives the same total as marking all their answers together.
proof fn marks_together(marking: Marking, accuracies: [Percent], limit: Int) {
  require limit >= 0

  spec right = right_answers_below(accuracies, limit)
  spec wrong = accuracies.size * ways_below(accuracies, limit) - right
  claim range_list(0, limit).sum(count => parts_from(marking, accuracies, count))
    == marking.parts_scored(right, wrong)

  if limit > 0 { marks_together(marking, accuracies, limit - 1) }
}

// `right` is the expected number of right answers, in hundredths.
proof fn expected_score_is_mean(exam: Exam, plan: Plan, right: Int, average: Fraction) {
  spec accuracies = exam.accuracies(plan)

  require right == accuracies.sum()
  require average.numerator == exam.marking.parts_scored(right, 100 * accuracies.size - right)
  require average.denominator == 100 * exam.marking.parts_in_a_mark()

  claim exam.is_mean(average, plan)

  counts_every_case(accuracies)
  counts_right_answers(accuracies)
  marks_together(exam.marking, accuracies, accuracies.size + 1)
}

proof fn counts_passes(
  marking: Marking,
  accuracies: [Percent],
  cutoff: Fraction,
  needed: Int,
  limit: Int,
) {
  require 0 <= needed and 0 <= limit <= accuracies.size + 1
  require divides_at(marking, accuracies, cutoff, needed)

  claim passes_below(marking, accuracies, cutoff, limit)
    == ways_below(accuracies, limit) - ways_below(accuracies, min(needed, limit))

  if limit > 0 {
    counts_passes(marking, accuracies, cutoff, needed, limit - 1)
  }
}
