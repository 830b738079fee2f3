part of spread

proof fn more_right_scores_more(exam: Exam, plan: Plan, a: Outcome, b: Outcome) {
  require is_true(a, exam, plan) and is_true(b, exam, plan) and a.right < b.right

  claim is_worse(a, b)
}

proof fn scores_rise(exam: Exam, plan: Plan, listed: [Outcome]) {
  require every right, outcome in listed { outcome.right == right and is_true(outcome, exam, plan) }

  claim is_in_order(listed)

  // Of any two outcomes, the one with more right answers has the higher score.
  prove every later in 0..listed.size {
    every earlier in 0..later { is_worse(listed[earlier], listed[later]) }
  } by {
    more_right_scores_more(exam, plan, listed[earlier], listed[later])
  }
}
