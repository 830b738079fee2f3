import ./writing { exact_text, range_text }

// A paper with 2 marks a question and a penalty of a third. Each pile is (count, accuracy).
pub fn upsc(
  sure: (Count, Percent),
  twos: (Count, Percent),
  threes: (Count, Percent),
  cutoff: Int,
) -> Exam {
  Exam {
    marking: Marking { marks: Fraction(2), penalty: Fraction(1, 3) },
    cutoff: Fraction(cutoff),
    sure: Pile { count: sure.0, accuracy: sure.1 },
    twos: Pile { count: twos.0, accuracy: twos.1 },
    threes: Pile { count: threes.0, accuracy: threes.1 },
  }
}

test "the average counts only the guesses that the plan makes" {
  // She expects 36 + 3 + 0.6 right and 7.4 wrong, for 79.2 − 4 14/15.
  exam = upsc((40, 90), (10, 60), (10, 30), 88)
  expect exact_text(exam.average(Plan { twos: 5, threes: 2 })) == "74 4/15"
}

test "the average of the largest exam is exact" {
  // She expects 205 right and 95 wrong, for 99.999 × (205 − 0.997 × 95).
  marking = Marking { marks: Fraction(99_999, 1000), penalty: Fraction(997, 1000) }
  exam = Exam { ..upsc((200, 77), (50, 53), (50, 49), 88), marking }
  average = exam.average(Plan { twos: 50, threes: 50 })
  expect average.compare(Fraction(11_028_389_715, 1_000_000)) == 0
}

// One two-option question at 50%, one three-option at 30%, and no sure ones.
pub fn two_guesses(cutoff: Int) -> Exam { upsc((0, 95), (1, 50), (1, 30), cutoff) }

pub fn ranged(exam: Exam, numerator: Int, denominator: Int = 1) -> Exam {
  Exam { ..exam, give_or_take: Fraction(numerator, denominator) }
}

test "a range's ends are exact, and aren't trimmed at zero" {
  expect two_guesses(88).range() is none
  expect ranged(two_guesses(88), 5).range().map(range_text) == "83 to 93"
  expect ranged(two_guesses(88), 2001, 1000).range().map(range_text) == "85.999 to 90.001"
  expect ranged(two_guesses(1), 7, 3).range().map(range_text) == "−1 1/3 to 3 1/3"
}
