// Which plan to recommend, and why.
import ./chance { is_less }
import ./exam { Exam, no_guesses }
import ./grid { Grid, Outlook }
import ./marking { is_pass }

part proofs/advice

pub type Verdict =
  | already_safe  // The sure answers can't fail to pass.
  | out_of_reach  // No plan can pass.
  | goals_agree   // One plan has both the best chance and the best average.
  | goals_part

pub data Advice {
  verdict: Verdict,
  recommended: Outlook,
  best_average: Outlook,
  sure_only: Outlook,
}

// She passes even if she gets wrong every sure answer that she possibly could.
spec fn is_guaranteed(exam: Exam) -> Bool {
  if exam.sure.accuracy == 100 {
    is_pass(exam.marking, exam.sure.count, 0, exam.cutoff)
  } else {
    is_pass(exam.marking, 0, exam.sure.count, exam.cutoff)
  }
}

pub fn advise(grid: Grid) -> Advice {
  // If the sure answers guarantee a pass, no guess is recommended.
  claim if is_guaranteed(grid.exam) {
    result.recommended.plan == no_guesses and result.verdict == :already_safe
  }

  // She's never told that she's through while she could still fail.
  claim if result.verdict == :already_safe { grid.rows[0][0].chance.is_certain() }

  // No plan has a better chance than the recommended one, or a better average than the other.
  claim every row in grid.rows {
    every other in row {
      not is_less(result.recommended.chance, other.chance)
        and result.best_average.average.compare(other.average) >= 0
    }
  }

  // She's never told to attempt questions that she doesn't have, or shown another plan's figures.
  claim grid.has(result.recommended) and grid.has(result.best_average)

  // If she could pass without guessing, she's told to guess only when that's strictly likelier to.
  claim if result.recommended.plan != no_guesses and not grid.rows[0][0].chance.is_impossible() {
    is_less(grid.rows[0][0].chance, result.recommended.chance)
  }

  sure_only = grid.rows[0][0]
  best_chance = find_best_chance(grid)
  best_average = find_best_average(grid)
  proof guarantee_is_certain(grid)
  verdict: Verdict = if sure_only.chance.is_certain() {
    :already_safe
  } else if best_chance.chance.is_impossible() {
    :out_of_reach
  } else if best_chance.plan == best_average.plan {
    :goals_agree
  } else {
    :goals_part
  }

  // If no plan can pass, her hope is that the cutoff turns out lower, so she should play for marks.
  recommended = if verdict == :out_of_reach { best_average } else { best_chance }
  proof nothing_is_likelier(grid, best_chance, recommended)
  Advice { verdict, recommended, best_average, sure_only }
}

fn find_best_chance(grid: Grid) -> Outlook {
  claim grid.has(result)
  claim every row in grid.rows {
    every other in row { is_as_safe(result, other) }
  }

  var best = grid.rows[0][0]
  for twos, row in grid.rows {
    invariant every done in grid.rows[..twos] {
      every other in done { is_as_safe(best, other) }
    }

    for threes, outlook in row {
      invariant every other in row[..threes] { is_as_safe(best, other) }

      if is_safer(outlook, best) { best = outlook }
    }
  }

  best
}

fn find_best_average(grid: Grid) -> Outlook {
  claim grid.has(result)
  claim every row in grid.rows {
    every other in row { is_as_rich(result, other) }
  }

  var best = grid.rows[0][0]
  for row in grid.rows {
    for outlook in row {
      if is_richer(outlook, best) { best = outlook }
    }
  }

  best
}

// Equal chances go to the plan with fewer guesses, and then to the one with the better average.
fn is_safer(a: Outlook, b: Outlook) -> Bool {
  claim if result { is_as_safe(a, b) } else { is_as_safe(b, a) }

  (a.chance.compare(b.chance), b.plan.guesses() - a.plan.guesses(), a.average.compare(b.average))
    > (0, 0, 0)
}

// Equal averages go to the safer plan, so that the two goals don't seem to part over a tie.
fn is_richer(a: Outlook, b: Outlook) -> Bool {
  order = a.average.compare(b.average)
  order > 0 or (order == 0 and is_safer(a, b))
}
