part of what_if

import ../exam { enough_right_is_a_pass }
import ../fraction { is_below }
import ../marking { is_pass }

// The scores are in order, so those that pass are the first that does and all that follow it.
proof fn passes_from_there(spread: Spread, cutoff: Fraction, first: Int) {
  spec outcomes = spread.outcomes

  require 0 <= first < outcomes.size and not is_below(outcomes[first].score, cutoff)
  require every at in 0..first { is_below(outcomes[at].score, cutoff) }

  claim spread.exam.is_chance_of_reaching(outcomes[first].or_better, spread.plan, cutoff)

  (exam, lowest) = (spread.exam, outcomes[first])
  prove every at, outcome in outcomes {
    (outcome.right >= lowest.right) == is_pass(exam.marking, outcome.right, outcome.wrong, cutoff)
  } by {
    prove (at < first) == is_below(outcome.score, cutoff)
  }

  enough_right_is_a_pass(exam, spread.plan, cutoff, lowest.right, lowest.or_better)
}
