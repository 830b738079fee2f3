// What a plan's chance over a range of cutoffs is, and the rules that are proved of it.
part of exam

// The chance over a range adds up each score's chance, times the share of the range that it clears.
pub spec fn Exam.is_chance_over(self, chance: Chance, plan: Plan, range: Range) -> Bool {
  opaque

  accuracies = @accuracies(plan)
  cleared = range.cleared_below(@marking, accuracies, accuracies.size + 1)
  chance.ways.value() * range.steps(@marking) * power(100, accuracies.size)
    == cleared * chance.out_of.value()
}

// Cut a range into its equal steps, and take any one cutoff from each, above the step's start and
// no higher than its end.
pub spec fn is_one_from_each_step(cutoffs: [Fraction], range: Range, marking: Marking) -> Bool {
  cutoffs.size == range.steps(marking)
    and every step, cutoff in cutoffs { is_in_step(cutoff, step, range, marking) }
}

spec fn is_in_step(cutoff: Fraction, step: Int, range: Range, marking: Marking) -> Bool {
  steps_in_a_mark = range.bottom.denominator * marking.parts_in_a_mark()
  start = range.bottom.numerator * marking.parts_in_a_mark() + step
  start * cutoff.denominator
    < cutoff.numerator * steps_in_a_mark
    <= (start + 1) * cutoff.denominator
}

// Whichever are taken, the chance over the range is the average of the chances at those cutoffs. So
// it's exactly the average over the whole range.
pub proof fn is_the_average_chance(
  exam: Exam,
  plan: Plan,
  range: Range,
  chance: Chance,
  cutoffs: [Fraction],
) {
  spec accuracies = exam.accuracies(plan)
  spec passes =
    cutoffs.sum(cutoff => passes_below(exam.marking, accuracies, cutoff, accuracies.size + 1))

  require exam.is_chance_over(chance, plan, range)
  require is_one_from_each_step(cutoffs, range, exam.marking)

  claim chance.ways.value() * cutoffs.size * power(100, accuracies.size)
    == passes * chance.out_of.value()

  adds_up_the_steps(exam.marking, accuracies, range, cutoffs, accuracies.size + 1)
}

// The chance over a range is never above the chance at the bottom, or below the chance at the top.
pub proof fn lies_between_its_ends(
  exam: Exam,
  plan: Plan,
  range: Range,
  chance: Chance,
  at_bottom: Chance,
  at_top: Chance,
) {
  spec accuracies = exam.accuracies(plan)

  require exam.is_chance_over(chance, plan, range)
  require exam.is_chance_of_reaching(at_bottom, plan, range.bottom)
  require exam.is_chance_of_reaching(at_top, plan, range.top)

  claim not is_less(at_bottom, chance) and not is_less(chance, at_top)

  clears_within_the_ends(exam.marking, accuracies, range, accuracies.size + 1)
  spec (steps, cases) = (range.steps(exam.marking), power(100, accuracies.size))
  spec cleared = range.cleared_below(exam.marking, accuracies, accuracies.size + 1)
  spec passes_bottom = passes_below(exam.marking, accuracies, range.bottom, accuracies.size + 1)
  spec passes_top = passes_below(exam.marking, accuracies, range.top, accuracies.size + 1)
  prove steps > 0
  keeps_order(chance, at_bottom, cleared, steps * passes_bottom, steps * cases)
  keeps_order(at_top, chance, steps * passes_top, cleared, steps * cases)
}

// Every score that the plan can end with is at least `cutoff`.
pub spec fn Exam.always_reaches(self, plan: Plan, cutoff: Fraction) -> Bool {
  divides_at(@marking, @accuracies(plan), cutoff, 0)
}

pub spec fn Exam.never_scores_above(self, plan: Plan, cutoff: Fraction) -> Bool {
  accuracies = @accuracies(plan)
  every right in 0..=accuracies.size {
    ways_exactly(accuracies, right) == 0
      or steps_above(cutoff, @marking, right, accuracies.size - right) <= 0
  }
}

// A plan is certain just when it always reaches the top, and hopeless just when it never scores
// above the bottom.
pub proof fn is_settled_by_its_ends(exam: Exam, plan: Plan, range: Range, chance: Chance) {
  spec accuracies = exam.accuracies(plan)

  require exam.is_chance_over(chance, plan, range)

  claim (chance.ways.value() == chance.out_of.value()) == exam.always_reaches(plan, range.top)
  claim (chance.ways.value() == 0) == exam.never_scores_above(plan, range.bottom)

  counts_every_case(accuracies)
  clears_all(exam.marking, accuracies, range, accuracies.size + 1)
  clears_none(exam.marking, accuracies, range, accuracies.size + 1)
  spec (steps, cases) = (range.steps(exam.marking), power(100, accuracies.size))
  spec cleared = range.cleared_below(exam.marking, accuracies, accuracies.size + 1)
  keeps_extremes(chance, cleared, steps * cases)
}

// Counting the questions that are left blank multiplies both parts of a chance alike.
pub proof fn blanks_change_nothing(exam: Exam, plan: Plan, range: Range, missed: Int, out_of: Int) {
  spec accuracies = exam.accuracies(plan)
  spec steps = range.steps(exam.marking)
  spec cleared = range.cleared_below(exam.marking, accuracies, accuracies.size + 1)
  spec blanks = exam.doubtful() - plan.guesses()

  require blanks >= 0 and out_of == power(100, accuracies.size + blanks) * steps
  require missed == (steps * power(100, accuracies.size) - cleared) * power(100, blanks)

  claim 0 <= missed <= out_of and out_of > 0
  claim every chance: Chance {
    if chance.ways.value() == out_of - missed and chance.out_of.value() == out_of {
      exam.is_chance_over(chance, plan, range)
    }
  }

  big.exponents_add(100, accuracies.size, blanks)
  counts_every_case(accuracies)
  clears_within_the_ends(exam.marking, accuracies, range, accuracies.size + 1)
}
