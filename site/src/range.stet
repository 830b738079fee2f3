// A range of cutoffs, and how much of it a plan clears.
//
// `steps`, `steps_above` and `steps_cleared` are definitions for the claims, and never run. Each is
// followed by its working form, whose name starts with `count_` and which is proved to equal it.
import big { Integer }
import ./fraction { Fraction }
import ./marking { Cutoff, GiveOrTake, Marking }
import ./tally { Percent, Shortfalls, Totals, counts_every_case, ways_exactly }

part proofs/range

// The real cutoff is equally likely to be anywhere between the ends. The bottom may be below zero.
pub data Range { bottom: Fraction, top: Fraction }
  where bottom.denominator == top.denominator and bottom.numerator < top.numerator

// Returns none for a give or take of 0, which leaves the cutoff exact.
pub fn around(cutoff: Cutoff, give_or_take: GiveOrTake) -> Range? {
  claim (result is none) == (give_or_take.numerator == 0)
  claim if result is some(range) {
    (expected, either_way) =
      (cutoff.numerator * give_or_take.denominator, give_or_take.numerator * cutoff.denominator)
    range.bottom.is_exactly(expected - either_way, cutoff.denominator * give_or_take.denominator)
      and range.top.is_exactly(expected + either_way, cutoff.denominator * give_or_take.denominator)
  }

  claim never panics

  if give_or_take.numerator == 0 { return none }
  middle = cutoff.numerator * give_or_take.denominator
  reach = give_or_take.numerator * cutoff.denominator
  denominator = cutoff.denominator * give_or_take.denominator
  Range {
    bottom: Fraction(middle - reach, denominator),
    top: Fraction(middle + reach, denominator),
  }
}

// A range is measured in steps, which are small enough for both ends and every score to be whole.
pub spec fn Range.steps(self, marking: Marking) -> Int {
  (@top.numerator - @bottom.numerator) * marking.parts_in_a_mark()
}

pub fn Range.count_steps(self, marking: Marking) -> Int {
  claim result == @steps(marking)

  (@top.numerator - @bottom.numerator) * marking.marks.denominator * marking.penalty.denominator
}

// How many steps a score is above one of the ends. It's negative for a score below it.
pub spec fn steps_above(end: Fraction, marking: Marking, right: Int, wrong: Int) -> Int {
  marking.parts_scored(right, wrong) * end.denominator - end.numerator * marking.parts_in_a_mark()
}

fn count_steps_above(end: Fraction, marking: Marking, right: Int, wrong: Int) -> Int {
  claim result == steps_above(end, marking, right, wrong)

  score = marking.score(right, wrong)
  score.numerator * end.denominator - end.numerator * score.denominator
}

// A score clears the steps that lie below it.
pub spec fn Range.steps_cleared(self, marking: Marking, right: Int, wrong: Int) -> Int {
  min(max(steps_above(@bottom, marking, right, wrong), 0), @steps(marking))
}

pub fn Range.count_steps_cleared(self, marking: Marking, right: Int, wrong: Int) -> Int {
  claim result == @steps_cleared(marking, right, wrong)

  count_steps_above(@bottom, marking, right, wrong).clamp(0, @count_steps(marking))
}

// The steps that are cleared, added up over the cases that have fewer than `limit` right answers.
pub spec fn Range.cleared_below(self, marking: Marking, accuracies: [Percent], limit: Int) -> Int {
  if limit <= 0 { return 0 }
  right = limit - 1
  @cleared_below(marking, accuracies, right)
    + ways_exactly(accuracies, right) * @steps_cleared(marking, right, accuracies.size - right)
}

// The steps by which the score is short of an end, added up in the same way.
spec fn short_below(end: Fraction, marking: Marking, accuracies: [Percent], limit: Int) -> Int {
  if limit <= 0 { return 0 }
  right = limit - 1
  short_below(end, marking, accuracies, right)
    + ways_exactly(accuracies, right) * max(
      -steps_above(end, marking, right, accuracies.size - right),
      0,
    )
}

// How far some questions leave her short of each end of a range.
pub type Climb {
  pub readonly range: Range,
  pub readonly marking: Marking,
  pub readonly to_bottom: Shortfalls,
  to_top: Shortfalls,
}
  claim @to_top.accuracies == @to_bottom.accuracies

// Starts with the questions in `totals`, and has room for `more` to be added.
pub fn Climb.new(range: Range, marking: Marking, totals: Totals, more: Size) -> Climb {
  claim result.range == range and result.marking == marking
  claim result.to_bottom.accuracies == totals.accuracies

  Climb {
    range,
    marking,
    to_bottom: shortfalls_near(range.bottom, marking, totals, more),
    to_top: shortfalls_near(range.top, marking, totals, more),
  }
}

// Each question that's added takes at most one more right answer, so these targets are enough.
fn shortfalls_near(end: Fraction, marking: Marking, totals: Totals, more: Size) -> Shortfalls {
  most_needed = marking.right_needed(totals.accuracies.size + more, end)
  totals.shortfalls(most_needed - more - 1, most_needed)
}

pub fn Climb.add_question(edit self, accuracy: Percent) {
  claim @range == old @range and @marking == old @marking
  claim @to_bottom.accuracies == old @to_bottom.accuracies + [accuracy]

  @to_bottom.add_question(accuracy)
  @to_top.add_question(accuracy)
}

// Returns the steps of the range that aren't cleared, added up over every case.
pub fn Climb.steps_missed(self) -> Integer {
  spec accuracies = @to_bottom.accuracies
  claim result.value()
    == @range.steps(@marking) * big.power(100, accuracies.size)
      - @range.cleared_below(@marking, accuracies, accuracies.size + 1)

  proof counts_every_case(accuracies)
  proof misses_between_the_ends(@range, @marking, accuracies, accuracies.size + 1)
  steps_short(@range.top, @marking, @to_top).sub(steps_short(@range.bottom, @marking, @to_bottom))
}

// The end lies between the scores for `needed` right answers and for one fewer. So the steps that
// she's short of it are a blend of the answers that she's short of those two.
fn steps_short(end: Fraction, marking: Marking, shortfalls: Shortfalls) -> Integer {
  spec accuracies = shortfalls.accuracies
  claim result.value() == short_below(end, marking, accuracies, accuracies.size + 1)

  attempted = shortfalls.accuracies.size
  needed = marking.right_needed(attempted, end)
  over = count_steps_above(end, marking, needed, attempted - needed)
  under = -count_steps_above(end, marking, needed - 1, attempted - needed + 1)
  proof blends(end, marking, accuracies, needed, over, under)
  shortfalls.of(needed).mul_int(under).add(shortfalls.of(needed - 1).mul_int(over))
}
