// Every score that a plan can end with, and the chance of each.
import big { power }
import ./chance { Chance }
import ./exam { Plan }
import ./fraction { Fraction }
import ./grid { Grid }
import ./marking { is_pass }
import ./tally { Tally, counts_every_case, ways_below, ways_exactly }

// `chance` is that of exactly this score, and `or_better` is that of this score or a higher one.
pub data Outcome {
  key right: Int,
  wrong: Int,
  score: Fraction,
  clears: Bool,
  chance: Chance,
  or_better: Chance,
}

// Returns an outcome for each number of right answers, from none to all that are attempted.
pub fn outcomes(grid: Grid, plan: Plan) -> List<Outcome> {
  spec answers = grid.exam.attempted(plan)
  claim result.size == answers + 1
  claim every right, outcome in result {
    outcome.chance.ways.value() == ways_exactly(grid.exam.accuracies(plan), right)
      and outcome.clears == is_pass(grid.exam.marking, right, answers - right, grid.exam.cutoff)
  }

  // The chances have one denominator, and their numerators add up to it, so they total one.
  spec cases = power(100, answers)
  claim every outcome in result { outcome.chance.out_of.value() == cases }
  claim result.sum(outcome => outcome.chance.ways.value()) == cases

  exam = grid.exam
  counted = grid.tally(plan)
  totals = counted.totals()
  attempted = exam.attempted(plan)
  var found = List<Outcome>()
  for right in 0..attempted + 1 {
    invariant found.sum(outcome => outcome.chance.ways.value())
      == ways_below(counted.accuracies, right)

    wrong = attempted - right
    found.push(Outcome {
      right,
      wrong,
      score: exam.marking.score(right, wrong),
      clears: exam.marking.clears(right, wrong, exam.cutoff),
      chance: counted.chance_of(right),
      or_better: totals.chance_of_at_least(right, Tally()),
    })
  }

  proof counts_every_case(counted.accuracies)
  found
}

// Leaves out the scores that an accuracy of 0% or 100% makes impossible.
pub fn possible(grid: Grid, plan: Plan) -> List<Outcome> {
  outcomes(grid, plan).filter(outcome => not outcome.chance.is_impossible())
}
