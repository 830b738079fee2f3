import ./chance { chance_of }
import ./exam { Pile, ranged, two_guesses, upsc }
import ./marking { Marking }
import ./tally { Percent }

type Few = Int where 0 <= it <= 3
type Small = Int where 1 <= it <= 4
pub type Twelfths = Int where 0 <= it <= 72

// An exam that's small enough to try every answer sheet. Its cutoff is often exactly a score.
pub data SmallExam {
  counts: (Few, Few, Few),
  accuracies: (Percent, Percent, Percent),
  marks: (Small, Small),
  penalty: (Few, Small),
  cutoff: Twelfths,
}

pub fn SmallExam.exam(self) -> Exam {
  Exam {
    marking: Marking {
      marks: Fraction(@marks.0, @marks.1),
      penalty: Fraction(min(@penalty.0, @penalty.1), @penalty.1),
    },
    cutoff: Fraction(@cutoff, 12),
    sure: Pile { count: @counts.0, accuracy: @accuracies.0 },
    twos: Pile { count: @counts.1, accuracy: @accuracies.1 },
    threes: Pile { count: @counts.2, accuracy: @accuracies.2 },
  }
}

// The slow model marks each possible answer sheet, a question at a time. With a range, a sheet
// passes for the share of it that's below its score.
pub fn chance_by_marking_every_sheet(exam: Exam, plan: Plan) -> Chance {
  accuracies = List.filled(exam.sure.count, exam.sure.accuracy)
    + List.filled(plan.twos, exam.twos.accuracy)
    + List.filled(plan.threes, exam.threes.accuracy)
  (marks, penalty) = (exam.marking.marks, exam.marking.penalty)
  units_in_a_mark = marks.denominator * penalty.denominator * exam.cutoff.denominator
    * exam.give_or_take.denominator
  gain = units_in_a_mark * marks.numerator / marks.denominator
  loss = gain * penalty.numerator / penalty.denominator
  cutoff = units_in_a_mark * exam.cutoff.numerator / exam.cutoff.denominator
  reach = units_in_a_mark * exam.give_or_take.numerator / exam.give_or_take.denominator
  whole = if reach == 0 { 1 } else { 2 * reach }

  var passing = Integer.from_int(0)
  for sheet in 0..(1 << accuracies.size) {
    var score = 0, ways = 1
    for question, accuracy in accuracies {
      is_right = ((sheet >> question) & 1) == 1
      score += if is_right { gain } else { -loss }
      ways *= if is_right { accuracy } else { 100 - accuracy }
    }

    share = if score >= cutoff + reach { whole } else { max(score - (cutoff - reach), 0) }
    passing = passing.add(Integer.from_int(ways).mul_int(share))
  }

  Chance(passing, Integer.from_int(100.pow(accuracies.size)).mul_int(whole))
}

test "each chance is what marking every answer sheet gives" (small: SmallExam) {
  exam = small.exam()
  for row in Grid(exam).rows {
    for outlook in row {
      expect outlook.chance.compare(chance_by_marking_every_sheet(exam, outlook.plan)) == 0
    }
  }
}

test "so is each chance over a range" (small: SmallExam, reach: Twelfths) {
  exam = ranged(small.exam(), reach + 1, each(1, 12))
  for row in Grid(exam).rows {
    for outlook in row {
      expect outlook.chance.compare(chance_by_marking_every_sheet(exam, outlook.plan)) == 0
    }
  }
}

test "a chance over a range is exact" {
  (cutoff, reach, plan, ways, out_of) = each(
    (2, (1, 1), Plan { twos: 1, threes: 0 }, 1, 4),
    (2, (1, 1), Plan { twos: 1, threes: 1 }, 7, 30),
    (5, (1, 1), Plan { twos: 1, threes: 1 }, 0, 1),
    (5, (11, 10), Plan { twos: 1, threes: 1 }, 3, 440),
    (1, (2, 1), Plan { twos: 0, threes: 0 }, 1, 4),
    (1, (2, 1), Plan { twos: 1, threes: 1 }, 53, 120),
  )

  grid = Grid(ranged(two_guesses(cutoff), reach.0, reach.1))
  expect grid.get(plan)?.chance.compare(chance_of(ways, out_of)) == 0
}

test "a guess that takes another right answer lowers the chance" {
  // From 86, she needs 1 of 1 coin tosses, 2 of 2, 2 of 3, 2 of 4, 2 of 5, and then 3 of 6.
  grid = Grid(upsc((43, 100), (6, 50), (0, 33), 88))
  chances = grid.rows.map(row => row[0].chance.text())
  expect chances == ["0%", "50.0%", "25.0%", "50.0%", "68.8%", "81.3%", "65.6%"]
}
