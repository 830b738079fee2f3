// Every score that a plan can end with, and the chance of each.
import big { Integer, power }
import ./chance { Chance }
import ./exam { Exam, Plan, enough_right_is_a_pass }
import ./fraction { Fraction, is_below }
import ./grid { Grid }
import ./marking { is_pass }
import ./tally { Tally, counts_every_case, ways_below, ways_exactly }

part proofs/spread

// A score that's inside her range clears the share of it that lies below.
pub type Standing = clears | may_clear(share: Chance) | falls_short

spec fn Standing.is_for(self, exam: Exam, right: Int, wrong: Int) -> Bool {
  opaque

  range = exam.range() else {
    return if is_pass(exam.marking, right, wrong, exam.cutoff) {
      self is :clears
    } else {
      self is :falls_short
    }
  }

  (cleared, steps) = (range.steps_cleared(exam.marking, right, wrong), range.steps(exam.marking))
  match self {
    :clears => is_pass(exam.marking, right, wrong, range.top)
    :may_clear(share) =>
      0 < cleared < steps and share.ways.value() == cleared and share.out_of.value() == steps
    :falls_short => cleared == 0
  }
}

fn standing_of(exam: Exam, right: Int, wrong: Int) -> Standing {
  claim result.is_for(exam, right, wrong)

  range = exam.range() else {
    return if exam.marking.clears(right, wrong, exam.cutoff) { :clears } else { :falls_short }
  }

  (cleared, steps) =
    (range.count_steps_cleared(exam.marking, right, wrong), range.count_steps(exam.marking))
  if cleared == 0 { return :falls_short }
  if cleared == steps { return :clears }
  :may_clear(Chance(Integer.from_int(cleared), Integer.from_int(steps)))
}

// `chance` is that of exactly this score, and `or_better` is that of this score or a higher one.
pub data Outcome {
  key right: Int,
  wrong: Int,
  score: Fraction,
  standing: Standing,
  chance: Chance,
  or_better: Chance,
}

spec fn is_true(outcome: Outcome, exam: Exam, plan: Plan) -> Bool {
  (right, wrong) = (outcome.right, outcome.wrong)
  right >= 0
    and wrong >= 0
    and right + wrong == exam.attempted(plan)
    and exam.marking.gives(outcome.score, right, wrong)
    and outcome.standing.is_for(exam, right, wrong)
    and outcome.chance.ways.value() == ways_exactly(exam.accuracies(plan), right)
    and outcome.chance.out_of.value() == power(100, exam.attempted(plan))
    and exam.is_chance_of_at_least(outcome.or_better, plan, right)
    and exam.is_chance_of_reaching(outcome.or_better, plan, outcome.score)
}

// The scores that the page draws for a plan.
pub type Spread {
  pub readonly exam: Exam,
  pub readonly plan: Plan,
  pub readonly outcomes: List<Outcome>,
}
  claim every outcome in @outcomes { is_true(outcome, @exam, @plan) }
  // It has every score that can happen, and no other.
  claim every outcome in @outcomes { outcome.chance.ways.value() > 0 }
  claim every right in 0..=@exam.attempted(@plan) {
    ways_exactly(@exam.accuracies(@plan), right) == 0
      or any outcome in @outcomes { outcome.right == right }
  }
  // Each comes once, from the lowest to the highest.
  claim is_in_order(@outcomes)
  // The chances total one.
  claim @outcomes.sum(outcome => outcome.chance.ways.value()) == power(100, @exam.attempted(@plan))

spec fn is_in_order(listed: [Outcome]) -> Bool {
  every later in 0..listed.size {
    every earlier in 0..later { is_worse(listed[earlier], listed[later]) }
  }
}

spec fn is_worse(a: Outcome, b: Outcome) -> Bool {
  a.right < b.right and is_below(a.score, b.score)
}

// Returns an outcome for each number of right answers, from none to all that are attempted.
fn outcomes(grid: Grid, plan: Plan) -> List<Outcome> {
  spec answers = grid.exam.attempted(plan)
  claim result.size == answers + 1
  claim every right, outcome in result {
    outcome.right == right and is_true(outcome, grid.exam, plan)
  }

  // The chances have one denominator, and their numerators add up to it, so they total one.
  spec cases = power(100, answers)
  claim every outcome in result { outcome.chance.out_of.value() == cases }
  claim result.sum(outcome => outcome.chance.ways.value()) == cases

  exam = grid.exam
  counted = grid.tally(plan)
  totals = counted.totals()
  attempted = exam.attempted(plan)
  var found = List<Outcome>()
  for right in 0..attempted + 1 {
    invariant found.sum(outcome => outcome.chance.ways.value())
      == ways_below(counted.accuracies, right)

    wrong = attempted - right
    score = exam.marking.score(right, wrong)
    or_better = totals.chance_of_at_least(right, Tally())
    proof enough_right_is_a_pass(exam, plan, score, right, or_better)
    found.push(Outcome {
      right,
      wrong,
      score,
      standing: standing_of(exam, right, wrong),
      chance: counted.chance_of(right),
      or_better,
    })
  }

  proof counts_every_case(counted.accuracies)
  found
}

// Leaves out the scores that an accuracy of 0% or 100% makes impossible.
pub fn possible(grid: Grid, plan: Plan) -> Spread {
  claim result.exam == grid.exam and result.plan == plan

  all = outcomes(grid, plan)
  proof scores_rise(grid.exam, plan, all)
  kept = all.filter(outcome => not outcome.chance.is_impossible())
  Spread { exam: grid.exam, plan, outcomes: kept }
}
