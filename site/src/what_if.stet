// How a plan fares if the cutoff isn't the one that she expects.
import ./axis { Axis }
import ./chance { Chance }
import ./exam { Exam, nothing_is_a_pass }
import ./fraction { Fraction }
import ./spread { Spread }

part proofs/what_if

// The cutoffs that are tried lie this many half questions from hers.
const shifts: List<Int> = [-4, -2, -1, 0, 1, 2, 4]

// Returns those that aren't below zero, and both ends of her range, in order and once each.
pub fn nearby_cutoffs(exam: Exam) -> List<Fraction> {
  marks = exam.marking.marks
  moved =
    shifts.map(shift => exam.cutoff.plus(Fraction(shift * marks.numerator, 2 * marks.denominator)))
  var cutoffs = moved.filter(cutoff => cutoff.numerator >= 0)
  range = exam.range() else return cutoffs
  for end in [range.bottom, range.top] {
    if cutoffs.all(it => it.compare(end) != 0) {
      cutoffs.insert(cutoffs.count(it => it.compare(end) < 0), end)
    }
  }

  cutoffs
}

pub fn chance_of_reaching(spread: Spread, cutoff: Fraction) -> Chance {
  claim spread.exam.is_chance_of_reaching(result, spread.plan, cutoff)

  lowest_pass = spread.outcomes.find_where(it => it.score.compare(cutoff) >= 0) else {
    proof nothing_is_a_pass(spread.exam, spread.plan, cutoff)
    return Chance.impossible()
  }

  proof passes_from_there(spread, cutoff, lowest_pass)
  spread.outcomes[lowest_pass].or_better
}

// Returns the corners of the graph of that chance, each as (cutoff, chance). It drops at each
// score.
pub fn staircase(spread: Spread, cutoffs: Axis) -> List<(F64, F64)> {
  var corners = List<(F64, F64)>(), from = cutoffs.low
  for outcome in spread.outcomes {
    to = min(outcome.score.to_float(), cutoffs.high)
    if to <= from { continue }
    level = outcome.or_better.to_float()
    corners.extend([(from, level), (to, level)])
    from = to
  }

  if from < cutoffs.high { corners.extend([(from, 0.0), (cutoffs.high, 0.0)]) }
  corners
}
