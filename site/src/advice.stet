// Which plan to recommend, and why.
import ./chance { is_less }
import ./exam { Exam, no_guesses }
import ./fraction { is_below }
import ./grid { Grid, Outlook }
import ./marking { is_pass }
import ./range { Range }

part proofs/advice

pub type Verdict =
  | already_safe  // The sure answers can't fail to pass.
  | out_of_reach  // No plan can pass.
  | goals_agree   // The recommended plan has the best average too.
  | goals_part    // Another plan has a better average.

pub data Advice {
  verdict: Verdict,
  recommended: Outlook,
  best_average: Outlook,
  sure_only: Outlook,
}

// She reaches the highest that the cutoff could be, even if she gets wrong every sure answer that
// she possibly could.
spec fn is_guaranteed(exam: Exam) -> Bool {
  highest = if exam.range() is some(range) { range.top } else { exam.cutoff }
  if exam.sure.accuracy == 100 {
    is_pass(exam.marking, exam.sure.count, 0, highest)
  } else {
    is_pass(exam.marking, 0, exam.sure.count, highest)
  }
}

spec fn is_hopeless(grid: Grid) -> Bool {
  every row in grid.rows {
    every outlook in row { outlook.chance.ways.value() == 0 }
  }
}

spec fn never_enters(range: Range, grid: Grid) -> Bool {
  every row in grid.rows {
    every outlook in row { grid.exam.never_scores_above(outlook.plan, range.bottom) }
  }
}

// Equal chances go to the plan with fewer guesses, then to the one with the better average, and
// last to the one with fewer two-option guesses. So no two plans tie.
spec fn is_as_safe(a: Outlook, b: Outlook) -> Bool {
  opaque

  if is_less(a.chance, b.chance) { return false }
  if is_less(b.chance, a.chance) { return true }
  if a.plan.guesses() != b.plan.guesses() { return a.plan.guesses() < b.plan.guesses() }
  if is_below(a.average, b.average) { return false }
  is_below(b.average, a.average) or a.plan.twos <= b.plan.twos
}

// Equal averages go to the safer plan.
spec fn is_as_rich(a: Outlook, b: Outlook) -> Bool {
  opaque

  is_below(b.average, a.average) or (not is_below(a.average, b.average) and is_as_safe(a, b))
}

spec fn is_safest(best: Outlook, grid: Grid) -> Bool {
  every row in grid.rows {
    every other in row { is_as_safe(best, other) }
  }
}

spec fn is_richest(best: Outlook, grid: Grid) -> Bool {
  every row in grid.rows {
    every other in row { is_as_rich(best, other) }
  }
}

pub fn advise(grid: Grid) -> Advice {
  // If the sure answers guarantee a pass, no guess is recommended.
  claim if is_guaranteed(grid.exam) {
    result.recommended.plan == no_guesses and result.verdict == :already_safe
  }

  // She's never told to attempt questions that she doesn't have, or shown another plan's figures.
  claim grid.has(result.recommended) and grid.has(result.best_average)
  claim grid.has(result.sure_only) and result.sure_only.plan == no_guesses

  // She's told that she's through just when she can't fail, and to give up hope just when every
  // plan must.
  claim (result.verdict == :already_safe) == result.sure_only.chance.is_certain()
  claim if result.verdict == :already_safe { result.recommended.plan == no_guesses }
  claim (result.verdict == :out_of_reach) == is_hopeless(grid)

  // With a range, that's when her sure answers always reach its top, and when no plan can score
  // above its bottom.
  claim if grid.exam.range() is some(range) {
    (result.verdict == :already_safe) == grid.exam.always_reaches(no_guesses, range.top)
      and (result.verdict == :out_of_reach) == never_enters(range, grid)
  }

  // Otherwise, the goals part just when the recommended plan gives up some of her average.
  claim if result.verdict is :goals_agree | :goals_part {
    (result.verdict == :goals_part)
      == (result.best_average.average.compare(result.recommended.average) > 0)
  }

  // The two are different plans only if the second really does average more.
  claim (result.recommended.plan == result.best_average.plan)
    == (result.best_average.average.compare(result.recommended.average) == 0)

  // Each wins its ties. If no plan can pass, the best average is recommended.
  claim is_richest(result.best_average, grid)
  claim if is_hopeless(grid) {
    identical(result.recommended, result.best_average)
  } else {
    is_safest(result.recommended, grid)
  }

  // No plan has a better chance than the recommended one, or a better average than the other.
  claim every row in grid.rows {
    every other in row {
      not is_less(result.recommended.chance, other.chance)
        and result.best_average.average.compare(other.average) >= 0
    }
  }

  // If she could pass without guessing, she's told to guess only when that's strictly likelier to.
  claim if result.recommended.plan != no_guesses and not grid.rows[0][0].chance.is_impossible() {
    is_less(grid.rows[0][0].chance, result.recommended.chance)
  }

  sure_only = grid.rows[0][0]
  best_chance = find_best_chance(grid)
  best_average = find_best_average(grid)
  proof guarantee_is_certain(grid)
  proof ends_decide(grid)
  proof certainty_is_safest(sure_only, best_chance)
  proof goals_part_over_marks(best_chance, best_average)
  verdict: Verdict = if sure_only.chance.is_certain() {
    :already_safe
  } else if best_chance.chance.is_impossible() {
    :out_of_reach
  } else if best_chance.plan == best_average.plan {
    :goals_agree
  } else {
    :goals_part
  }

  // If no plan can pass, her hope is that the cutoff turns out lower, so she should play for marks.
  recommended = if verdict == :out_of_reach { best_average } else { best_chance }
  proof nothing_is_likelier(grid, best_chance, recommended)
  Advice { verdict, recommended, best_average, sure_only }
}

fn find_best_chance(grid: Grid) -> Outlook {
  claim grid.has(result) and is_safest(result, grid)

  var best = grid.rows[0][0]
  for twos, row in grid.rows {
    // The best so far is as safe as every plan that has been looked at.
    invariant every done in grid.rows[..twos] {
      every other in done { is_as_safe(best, other) }
    }

    for threes, outlook in row {
      invariant every other in row[..threes] { is_as_safe(best, other) }

      if is_safer(outlook, best) { best = outlook }
    }
  }

  best
}

fn find_best_average(grid: Grid) -> Outlook {
  claim grid.has(result) and is_richest(result, grid)

  var best = grid.rows[0][0]
  for row in grid.rows {
    for outlook in row {
      if is_richer(outlook, best) { best = outlook }
    }
  }

  best
}

fn is_safer(a: Outlook, b: Outlook) -> Bool {
  claim if result { is_as_safe(a, b) } else { is_as_safe(b, a) }

  leads = (
    a.chance.compare(b.chance),
    b.plan.guesses() - a.plan.guesses(),
    a.average.compare(b.average),
    b.plan.twos - a.plan.twos,
  )

  leads > (0, 0, 0, 0)
}

// Equal averages go to the safer plan, so that the two goals don't seem to part over a tie.
fn is_richer(a: Outlook, b: Outlook) -> Bool {
  claim if result { is_as_rich(a, b) } else { is_as_rich(b, a) }

  order = a.average.compare(b.average)
  order > 0 or (order == 0 and is_safer(a, b))
}
