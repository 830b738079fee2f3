import ./exam { Plan, ranged, two_guesses, upsc }
import ./grid { Grid, SmallExam, chance_by_marking_every_sheet }
import ./marking { Cutoff }
import ./writing { exact_text }

test "the graph drops at each score, and is cut off at the chart's edges" {
  // The scores are −2, 2/3, 3 1/3 and 6.
  grid = Grid(upsc((0, 100), (3, 50), (0, 30), 3))
  scores = spread.possible(grid, Plan { twos: 3, threes: 0 })
  expect staircase(scores, Axis { low: -3.0, high: 0.0 })
    == [(-3.0, 1.0), (-2.0, 1.0), (-2.0, 0.875), (0.0, 0.875)]
  expect staircase(scores, Axis { low: 4.0, high: 7.0 })
    == [(4.0, 0.125), (6.0, 0.125), (6.0, 0.0), (7.0, 0.0)]
}

test "a plan's spread agrees with its chance and its average in the grid" (small: SmallExam) {
  grid = Grid(small.exam())
  for outlook in grid.rows.flat_map(row => row) {
    scores = spread.possible(grid, outlook.plan)
    expect chance_of_reaching(scores, grid.exam.cutoff).compare(outlook.chance) == 0
    var mean = 0.0
    for outcome in scores.outcomes { mean += outcome.score.to_float() * outcome.chance.to_float() }

    expect (mean - outlook.average.to_float()).abs() < 0.000_000_001
  }
}

test "the chance at each nearby cutoff is what marking every sheet gives" (small: SmallExam) {
  exam = small.exam()
  plan = Plan { twos: exam.twos.count, threes: exam.threes.count }
  scores = spread.possible(Grid(exam), plan)
  for nearby in nearby_cutoffs(exam) {
    cutoff = Cutoff.of(nearby) else panic("a small exam's cutoffs are within the limits")
    expected = chance_by_marking_every_sheet(Exam { ..exam, cutoff }, plan)
    expect chance_of_reaching(scores, cutoff).compare(expected) == 0
  }
}

test "nearby cutoffs are exact, and none is below zero" {
  var exam = upsc((0, 100), (3, 50), (0, 30), 0)
  exam.marking.marks = Fraction(4, 3)
  exam.cutoff = Fraction(4, 3)
  expect nearby_cutoffs(exam).map(exact_text) == ["0", "2/3", "1 1/3", "2", "2 2/3", "4"]
}

test "a range adds its ends to the nearby cutoffs, in order, once each and even below zero" {
  (cutoff, reach, listed) = each(
    (88, (2, 1), "84, 86, 87, 88, 89, 90, 92"),
    (88, (1, 3), "84, 86, 87, 87 2/3, 88, 88 1/3, 89, 90, 92"),
    (1, (2, 1), "−1, 0, 1, 2, 3, 5"),
  )

  exam = ranged(two_guesses(cutoff), reach.0, reach.1)
  expect nearby_cutoffs(exam).map(exact_text).join(", ") == listed
}
