// What a candidate knows about her paper, and the plans that she can choose between.
import big { power }
import ./chance { Chance, is_less }
import ./fraction { Fraction }
import ./marking { Cutoff, GiveOrTake, Marking, is_pass }
import ./range { Range, steps_above }
import ./tally { Percent, counts_every_case, repeated, ways_below, ways_exactly }

part proofs/exam

// The exams that have negative marking set at most 200 questions in a paper.
pub const max_sure = 200

// This limit is for each doubtful kind. It keeps the grid legible, and quick to work out.
pub const max_doubtful = 50

pub type Count = Int where 0 <= it <= max_sure

// The questions of one kind, and how often she gets that kind right.
pub data Pile { count: Count, accuracy: Percent }

// `twos` are the questions that she has narrowed to two options, and `threes` to three.
pub data Exam {
  marking: Marking,
  cutoff: Cutoff,
  give_or_take: GiveOrTake = Fraction(0),
  sure: Pile,
  twos: Pile,
  threes: Pile,
}

// How many doubtful questions of each kind to attempt. The sure ones are always attempted.
pub data Plan { twos: Count, threes: Count }

pub const no_guesses = Plan { twos: 0, threes: 0 }

pub fn Plan.guesses(self) -> Int { @twos + @threes }

pub fn Exam.range(self) -> Range? { range.around(@cutoff, @give_or_take) }

pub fn Exam.doubtful(self) -> Int { @twos.count + @threes.count }

pub fn Exam.attempted(self, plan: Plan) -> Size { @sure.count + plan.guesses() }

// The accuracy of each question that the plan attempts.
pub spec fn Exam.accuracies(self, plan: Plan) -> [Percent] {
  repeated(@sure.accuracy, @sure.count)
    + repeated(@twos.accuracy, plan.twos)
    + repeated(@threes.accuracy, plan.threes)
}

// The chance of at least `needed` right answers counts all the cases but those with too few.
pub spec fn Exam.is_chance_of_at_least(self, chance: Chance, plan: Plan, needed: Int) -> Bool {
  cases = power(100, @attempted(plan))
  chance.out_of.value() == cases
    and chance.ways.value() == cases - ways_below(@accuracies(plan), needed)
}

// The chance of reaching a cutoff counts each case in which the plan scores at least that much.
pub spec fn Exam.is_chance_of_reaching(self, chance: Chance, plan: Plan, cutoff: Fraction) -> Bool {
  opaque

  accuracies = @accuracies(plan)
  passes = passes_below(@marking, accuracies, cutoff, accuracies.size + 1)
  chance.ways.value() * power(100, accuracies.size) == passes * chance.out_of.value()
}

// How many cases pass, of those that have fewer than `limit` right answers.
spec fn passes_below(marking: Marking, accuracies: [Percent], cutoff: Fraction, limit: Int) -> Int {
  if limit <= 0 { return 0 }
  right = limit - 1
  passes = is_pass(marking, right, accuracies.size - right, cutoff)
  passes_below(marking, accuracies, cutoff, right)
    + if passes { ways_exactly(accuracies, right) } else { 0 }
}

// The chance over a range adds up each score's chance, times the share of the range that it clears.
pub spec fn Exam.is_chance_over(self, chance: Chance, plan: Plan, range: Range) -> Bool {
  opaque

  accuracies = @accuracies(plan)
  cleared = range.cleared_below(@marking, accuracies, accuracies.size + 1)
  chance.ways.value() * range.steps(@marking) * power(100, accuracies.size)
    == cleared * chance.out_of.value()
}

// Of the numbers of right answers that can happen, those from `needed` up pass, and no others.
pub spec fn divides_at(
  marking: Marking,
  accuracies: [Percent],
  cutoff: Fraction,
  needed: Int,
) -> Bool {
  every right in 0..=accuracies.size {
    ways_exactly(accuracies, right) == 0
      or (right >= needed) == is_pass(marking, right, accuracies.size - right, cutoff)
  }
}

// Then the chance of at least `needed` right answers is the chance of reaching the cutoff.
pub proof fn enough_right_is_a_pass(
  exam: Exam,
  plan: Plan,
  cutoff: Fraction,
  needed: Int,
  chance: Chance,
) {
  spec accuracies = exam.accuracies(plan)

  require 0 <= needed <= accuracies.size + 1
  require divides_at(exam.marking, accuracies, cutoff, needed)
  require exam.is_chance_of_at_least(chance, plan, needed)

  claim exam.is_chance_of_reaching(chance, plan, cutoff)

  counts_every_case(accuracies)
  counts_passes(exam.marking, accuracies, cutoff, needed, accuracies.size + 1)
}

// If no score that can happen passes, there's no chance.
pub proof fn nothing_is_a_pass(exam: Exam, plan: Plan, cutoff: Fraction) {
  spec accuracies = exam.accuracies(plan)

  require divides_at(exam.marking, accuracies, cutoff, accuracies.size + 1)

  claim every chance: Chance {
    if chance.ways.value() == 0 { exam.is_chance_of_reaching(chance, plan, cutoff) }
  }

  counts_passes(exam.marking, accuracies, cutoff, accuracies.size + 1, accuracies.size + 1)
}

// Counting the questions that are left blank multiplies both parts of a chance alike.
pub proof fn blanks_change_nothing(exam: Exam, plan: Plan, range: Range, missed: Int, out_of: Int) {
  spec accuracies = exam.accuracies(plan)
  spec steps = range.steps(exam.marking)
  spec cleared = range.cleared_below(exam.marking, accuracies, accuracies.size + 1)
  spec blanks = exam.doubtful() - plan.guesses()

  require blanks >= 0 and out_of == power(100, accuracies.size + blanks) * steps
  require missed == (steps * power(100, accuracies.size) - cleared) * power(100, blanks)

  claim 0 <= missed <= out_of and out_of > 0
  claim every chance: Chance {
    if chance.ways.value() == out_of - missed and chance.out_of.value() == out_of {
      exam.is_chance_over(chance, plan, range)
    }
  }

  big.exponents_add(100, accuracies.size, blanks)
  counts_every_case(accuracies)
  clears_within_the_ends(exam.marking, accuracies, range, accuracies.size + 1)
}

// Cut a range into its equal steps, and take any one cutoff from each, above the step's start and
// no higher than its end.
pub spec fn is_one_from_each_step(cutoffs: [Fraction], range: Range, marking: Marking) -> Bool {
  cutoffs.size == range.steps(marking)
    and every step, cutoff in cutoffs { is_in_step(cutoff, step, range, marking) }
}

spec fn is_in_step(cutoff: Fraction, step: Int, range: Range, marking: Marking) -> Bool {
  steps_in_a_mark = range.bottom.denominator * marking.parts_in_a_mark()
  start = range.bottom.numerator * marking.parts_in_a_mark() + step
  start * cutoff.denominator
    < cutoff.numerator * steps_in_a_mark
    <= (start + 1) * cutoff.denominator
}

// Whichever are taken, the chance over the range is the average of the chances at those cutoffs. So
// it's exactly the average over the whole range.
pub proof fn is_the_average_chance(
  exam: Exam,
  plan: Plan,
  range: Range,
  chance: Chance,
  cutoffs: [Fraction],
) {
  spec accuracies = exam.accuracies(plan)
  spec passes =
    cutoffs.sum(cutoff => passes_below(exam.marking, accuracies, cutoff, accuracies.size + 1))

  require exam.is_chance_over(chance, plan, range)
  require is_one_from_each_step(cutoffs, range, exam.marking)

  claim chance.ways.value() * cutoffs.size * power(100, accuracies.size)
    == passes * chance.out_of.value()

  adds_up_the_steps(exam.marking, accuracies, range, cutoffs, accuracies.size + 1)
}

// It's never above the chance at the bottom, or below the chance at the top.
pub proof fn lies_between_its_ends(
  exam: Exam,
  plan: Plan,
  range: Range,
  chance: Chance,
  at_bottom: Chance,
  at_top: Chance,
) {
  spec accuracies = exam.accuracies(plan)

  require exam.is_chance_over(chance, plan, range)
  require exam.is_chance_of_reaching(at_bottom, plan, range.bottom)
  require exam.is_chance_of_reaching(at_top, plan, range.top)

  claim not is_less(at_bottom, chance) and not is_less(chance, at_top)

  clears_within_the_ends(exam.marking, accuracies, range, accuracies.size + 1)
  spec (steps, cases) = (range.steps(exam.marking), power(100, accuracies.size))
  spec cleared = range.cleared_below(exam.marking, accuracies, accuracies.size + 1)
  spec passes_bottom = passes_below(exam.marking, accuracies, range.bottom, accuracies.size + 1)
  spec passes_top = passes_below(exam.marking, accuracies, range.top, accuracies.size + 1)
  prove steps > 0
  keeps_order(chance, at_bottom, cleared, steps * passes_bottom, steps * cases)
  keeps_order(at_top, chance, steps * passes_top, cleared, steps * cases)
}

// Every score that the plan can end with is at least `cutoff`.
pub spec fn Exam.always_reaches(self, plan: Plan, cutoff: Fraction) -> Bool {
  divides_at(@marking, @accuracies(plan), cutoff, 0)
}

pub spec fn Exam.never_scores_above(self, plan: Plan, cutoff: Fraction) -> Bool {
  accuracies = @accuracies(plan)
  every right in 0..=accuracies.size {
    ways_exactly(accuracies, right) == 0
      or steps_above(cutoff, @marking, right, accuracies.size - right) <= 0
  }
}

pub proof fn is_settled_by_its_ends(exam: Exam, plan: Plan, range: Range, chance: Chance) {
  spec accuracies = exam.accuracies(plan)

  require exam.is_chance_over(chance, plan, range)

  claim (chance.ways.value() == chance.out_of.value()) == exam.always_reaches(plan, range.top)
  claim (chance.ways.value() == 0) == exam.never_scores_above(plan, range.bottom)

  counts_every_case(accuracies)
  clears_all(exam.marking, accuracies, range, accuracies.size + 1)
  clears_none(exam.marking, accuracies, range, accuracies.size + 1)
  spec (steps, cases) = (range.steps(exam.marking), power(100, accuracies.size))
  spec cleared = range.cleared_below(exam.marking, accuracies, accuracies.size + 1)
  keeps_extremes(chance, cleared, steps * cases)
}

// The mean adds up the plan's score in every case, and divides by the number of cases.
pub spec fn Exam.is_mean(self, mean: Fraction, plan: Plan) -> Bool {
  opaque

  accuracies = @accuracies(plan)
  total = range_list(0, accuracies.size + 1).sum(right => parts_from(@marking, accuracies, right))
  mean.numerator * @marking.parts_in_a_mark() * power(100, accuracies.size)
    == total * mean.denominator
}

// What's scored in all the cases that have exactly `right` right answers.
spec fn parts_from(marking: Marking, accuracies: [Percent], right: Int) -> Int {
  ways_exactly(accuracies, right) * marking.parts_scored(right, accuracies.size - right)
}

// Each answer adds its accuracy to the expected number that are right, so this counts in
// hundredths.
pub fn Exam.average(self, plan: Plan) -> Fraction {
  claim @is_mean(result, plan)

  right = @sure.count * @sure.accuracy + plan.twos * @twos.accuracy + plan.threes * @threes.accuracy
  hundredfold = @marking.score(right, 100 * @attempted(plan) - right)
  average = Fraction(hundredfold.numerator, 100 * hundredfold.denominator)
  proof adds_accuracies(self, plan)
  proof expected_score_is_mean(self, plan, right, average)
  average
}

// What she'd score by attempting everything, and getting it all right.
pub fn Exam.top_score(self) -> Fraction { @marking.score(@sure.count + @doubtful(), 0) }
