// What a plan's chance of reaching an exact cutoff is, and the rules that are proved of it.
part of exam

// The chance of at least `needed` right answers counts all the cases but those with too few.
pub spec fn Exam.is_chance_of_at_least(self, chance: Chance, plan: Plan, needed: Int) -> Bool {
  cases = power(100, @attempted(plan))
  chance.out_of.value() == cases
    and chance.ways.value() == cases - ways_below(@accuracies(plan), needed)
}

// The chance of reaching a cutoff counts each case in which the plan scores at least that much.
pub spec fn Exam.is_chance_of_reaching(self, chance: Chance, plan: Plan, cutoff: Fraction) -> Bool {
  opaque

  accuracies = @accuracies(plan)
  passes = passes_below(@marking, accuracies, cutoff, accuracies.size + 1)
  chance.ways.value() * power(100, accuracies.size) == passes * chance.out_of.value()
}

// How many cases pass, of those that have fewer than `limit` right answers.
spec fn passes_below(marking: Marking, accuracies: [Percent], cutoff: Fraction, limit: Int) -> Int {
  if limit <= 0 { return 0 }
  right = limit - 1
  passes = is_pass(marking, right, accuracies.size - right, cutoff)
  passes_below(marking, accuracies, cutoff, right)
    + if passes { ways_exactly(accuracies, right) } else { 0 }
}

// Of the numbers of right answers that can happen, those from `needed` up pass, and no others.
pub spec fn divides_at(
  marking: Marking,
  accuracies: [Percent],
  cutoff: Fraction,
  needed: Int,
) -> Bool {
  every right in 0..=accuracies.size {
    ways_exactly(accuracies, right) == 0
      or (right >= needed) == is_pass(marking, right, accuracies.size - right, cutoff)
  }
}

// Then the chance of at least `needed` right answers is the chance of reaching the cutoff.
pub proof fn enough_right_is_a_pass(
  exam: Exam,
  plan: Plan,
  cutoff: Fraction,
  needed: Int,
  chance: Chance,
) {
  spec accuracies = exam.accuracies(plan)

  require 0 <= needed <= accuracies.size + 1
  require divides_at(exam.marking, accuracies, cutoff, needed)
  require exam.is_chance_of_at_least(chance, plan, needed)

  claim exam.is_chance_of_reaching(chance, plan, cutoff)

  counts_every_case(accuracies)
  counts_passes(exam.marking, accuracies, cutoff, needed, accuracies.size + 1)
}

// If no score that can happen passes, there's no chance.
pub proof fn nothing_is_a_pass(exam: Exam, plan: Plan, cutoff: Fraction) {
  spec accuracies = exam.accuracies(plan)

  require divides_at(exam.marking, accuracies, cutoff, accuracies.size + 1)

  claim every chance: Chance {
    if chance.ways.value() == 0 { exam.is_chance_of_reaching(chance, plan, cutoff) }
  }

  counts_passes(exam.marking, accuracies, cutoff, accuracies.size + 1, accuracies.size + 1)
}
