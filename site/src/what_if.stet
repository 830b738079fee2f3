// How a plan fares if the cutoff isn't the one that she expects.
import ./axis { Axis }
import ./chance { Chance }
import ./exam { Exam }
import ./fraction { Fraction }
import ./spread { Outcome }

// The cutoffs that are tried lie this many half questions from hers.
const shifts: List<Int> = [-4, -2, -1, 0, 1, 2, 4]

pub fn nearby_cutoffs(exam: Exam) -> List<Fraction> {
  marks = exam.marking.marks
  moved =
    shifts.map(shift => exam.cutoff.plus(Fraction(shift * marks.numerator, 2 * marks.denominator)))
  moved.filter(cutoff => cutoff.numerator >= 0)
}

// The outcomes have to be in order of score, as a spread's are.
pub fn chance_of_reaching(outcomes: [Outcome], cutoff: Fraction) -> Chance {
  outcomes.first_where(it => it.score.compare(cutoff) >= 0)?.or_better else Chance.impossible()
}

// Returns the corners of the graph of that chance, each as (cutoff, chance). It drops at each
// score.
pub fn staircase(outcomes: [Outcome], cutoffs: Axis) -> List<(F64, F64)> {
  var corners = List<(F64, F64)>(), from = cutoffs.low
  for outcome in outcomes {
    to = min(outcome.score.to_float(), cutoffs.high)
    if to <= from { continue }
    level = outcome.or_better.to_float()
    corners.extend([(from, level), (to, level)])
    from = to
  }

  if from < cutoffs.high { corners.extend([(from, 0.0), (cutoffs.high, 0.0)]) }
  corners
}
