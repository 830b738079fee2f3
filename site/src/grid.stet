// The average score and the chance of passing, for every plan.
import big { Integer }
import ./chance { Chance }
import ./exam { Count, Exam, Plan, blanks_change_nothing, enough_right_is_a_pass }
import ./fraction { Fraction }
import ./range { Climb, Range }
import ./tally { Tally, Totals, repeated }

// How a plan is likely to go. `needed` is how many of its answers have to be right. It's none
// for a range of cutoffs, where no one number decides.
pub data Outlook { plan: Plan, needed: Int?, chance: Chance, average: Fraction }

spec fn is_true(outlook: Outlook, exam: Exam) -> Bool {
  exam.is_mean(outlook.average, outlook.plan)
    and if exam.range() is some(range) {
      outlook.needed is none and exam.is_chance_over(outlook.chance, outlook.plan, range)
    } else {
      outlook.needed is some(needed)
        and exam.marking.needs(needed, exam.attempted(outlook.plan), exam.cutoff)
        and exam.is_chance_of_at_least(outlook.chance, outlook.plan, needed)
        and exam.is_chance_of_reaching(outlook.chance, outlook.plan, exam.cutoff)
    }
}

spec fn is_true_row(row: [Outlook], twos: Int, exam: Exam) -> Bool {
  row.size == exam.threes.count + 1 and every threes, outlook in row {
    outlook.plan.twos == twos and outlook.plan.threes == threes and is_true(outlook, exam)
  }
}

spec fn are_true_rows(rows: [List<Outlook>], exam: Exam) -> Bool {
  rows.size == exam.twos.count + 1 and every twos, row in rows { is_true_row(row, twos, exam) }
}

// There's a row for each number of two-option guesses, and a column for each of three-option ones.
pub type Grid { pub readonly exam: Exam, pub readonly rows: List<List<Outlook>>, sure: Tally }
  claim @sure.accuracies == repeated(@exam.sure.accuracy, @exam.sure.count)
  claim @rows.size == @exam.twos.count + 1
  claim every twos, row in @rows { is_true_row(row, twos, @exam) }

pub fn Grid.new(exam: Exam) -> Grid {
  claim result.exam == exam

  var sure = Tally()
  sure.add_questions(exam.sure.accuracy, exam.sure.count)
  rows = if exam.range() is some(range) {
    rows_over_range(exam, sure, range)
  } else {
    rows_at_cutoff(exam, sure)
  }

  Grid { exam, rows, sure }
}

// At an exact cutoff, a plan passes just when it has enough right answers. That's one target, whose
// chance comes straight from its row's running totals and its column's tally.
fn rows_at_cutoff(exam: Exam, sure: Tally) -> List<List<Outlook>> {
  proved require sure.accuracies == repeated(exam.sure.accuracy, exam.sure.count)
  proved require exam.range() is none
  claim are_true_rows(result, exam)

  columns = tally_columns(exam)
  var counted = copy sure, rows = List<List<Outlook>>()
  for twos in 0..exam.twos.count + 1 {
    // The tally has the sure answers, and this row's two-option guesses.
    invariant counted.accuracies
      == repeated(exam.sure.accuracy, exam.sure.count) + repeated(exam.twos.accuracy, twos)

    rows.push(row_at_cutoff(exam, twos, counted.totals(), columns))
    counted.add_question(exam.twos.accuracy)
  }

  rows
}

spec fn are_columns(columns: [Tally], exam: Exam) -> Bool {
  columns.size == exam.threes.count + 1 and every threes, column in columns {
    column.accuracies == repeated(exam.threes.accuracy, threes)
  }
}

// Every row shares these tallies of the three-option guesses alone.
fn tally_columns(exam: Exam) -> List<Tally> {
  claim are_columns(result, exam)

  var counted = Tally(), columns = List<Tally>()
  for threes in 0..exam.threes.count + 1 {
    invariant counted.accuracies == repeated(exam.threes.accuracy, threes)

    columns.push(counted)
    counted.add_question(exam.threes.accuracy)
  }

  columns
}

fn row_at_cutoff(exam: Exam, twos: Count, totals: Totals, columns: [Tally]) -> List<Outlook> {
  proved require totals.accuracies == exam.accuracies(Plan { twos, threes: 0 })
  proved require are_columns(columns, exam) and exam.range() is none
  claim is_true_row(result, twos, exam)

  var row = List<Outlook>()
  for threes, column in columns {
    plan = Plan { twos, threes }
    needed = exam.marking.right_needed(exam.attempted(plan), exam.cutoff)
    chance = totals.chance_of_at_least(needed, column)
    proof enough_right_is_a_pass(exam, plan, exam.cutoff, needed, chance)
    row.push(Outlook { plan, needed, chance, average: exam.average(plan) })
  }

  row
}

// Over a range, every score inside it clears its own share, so no one target decides. Joining a row
// to a column for each of those scores would be slower the wider the range. So a row has no
// columns, and instead follows how far she falls short of the two ends, as each three-option guess
// is added.
fn rows_over_range(exam: Exam, sure: Tally, range: Range) -> List<List<Outlook>> {
  proved require sure.accuracies == repeated(exam.sure.accuracy, exam.sure.count)
  proved require exam.range() == range
  claim are_true_rows(result, exam)

  var counted = copy sure, rows = List<List<Outlook>>()
  for twos in 0..exam.twos.count + 1 {
    // The tally has the sure answers, and this row's two-option guesses.
    invariant counted.accuracies
      == repeated(exam.sure.accuracy, exam.sure.count) + repeated(exam.twos.accuracy, twos)

    rows.push(row_over_range(exam, twos, counted.totals(), range))
    counted.add_question(exam.twos.accuracy)
  }

  rows
}

fn row_over_range(exam: Exam, twos: Count, totals: Totals, range: Range) -> List<Outlook> {
  proved require totals.accuracies == exam.accuracies(Plan { twos, threes: 0 })
  proved require exam.range() == range
  claim is_true_row(result, twos, exam)

  // A question that's left blank is counted as 100 cases too. Then every plan's chance is out of
  // the same number, which makes them quick to compare.
  hundred = Integer.from_int(100)
  out_of = hundred.pow(exam.sure.count + exam.doubtful()).mul_int(range.count_steps(exam.marking))
  var climb = Climb(range, exam.marking, totals, exam.threes.count), row = List<Outlook>()
  for threes in 0..exam.threes.count + 1 {
    invariant row.size == threes and every at, done in row {
      done.plan == Plan { twos, threes: at } and is_true(done, exam)
    }

    invariant climb.range == range and climb.marking == exam.marking
    invariant climb.to_bottom.accuracies
      == totals.accuracies + repeated(exam.threes.accuracy, threes)

    plan = Plan { twos, threes }
    missed = climb.steps_missed().mul(hundred.pow(exam.doubtful() - plan.guesses()))
    proof blanks_change_nothing(exam, plan, range, missed.value(), out_of.value())
    chance = Chance(out_of.sub(missed), out_of)
    prove exam.is_chance_over(chance, plan, range)
    row.push(Outlook { plan, needed: none, chance, average: exam.average(plan) })
    climb.add_question(exam.threes.accuracy)
  }

  row
}

// The sure answers are most of the work, so each plan starts from the tally that's kept of them.
pub fn Grid.tally(self, plan: Plan) -> Tally {
  claim result.accuracies == @exam.accuracies(plan)

  var counted = @sure
  counted.add_questions(@exam.twos.accuracy, plan.twos)
  counted.add_questions(@exam.threes.accuracy, plan.threes)
  counted
}

// Returns none if the plan attempts more questions than she has.
pub fn Grid.get(self, plan: Plan) -> read Outlook? {
  claim (result is none) == (plan.twos > @exam.twos.count or plan.threes > @exam.threes.count)
  claim if result is some(outlook) { outlook.plan == plan and @has(outlook) }

  @rows.get(plan.twos)?.get(plan.threes)
}

pub spec fn Grid.has(self, outlook: Outlook) -> Bool {
  (twos, threes) = (outlook.plan.twos, outlook.plan.threes)
  twos < @rows.size and threes < @rows[twos].size and identical(@rows[twos][threes], outlook)
}
