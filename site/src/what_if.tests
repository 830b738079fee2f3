import ./exam { Plan, upsc }
import ./grid { Grid, SmallExam }

test "the graph drops at each score, and is cut off at the chart's edges" {
  // The scores are −2, 2/3, 3 1/3 and 6.
  grid = Grid(upsc((0, 100), (3, 50), (0, 30), 3))
  outcomes = spread.possible(grid, Plan { twos: 3, threes: 0 })
  expect staircase(outcomes, Axis { low: -3.0, high: 0.0 })
    == [(-3.0, 1.0), (-2.0, 1.0), (-2.0, 0.875), (0.0, 0.875)]
  expect staircase(outcomes, Axis { low: 4.0, high: 7.0 })
    == [(4.0, 0.125), (6.0, 0.125), (6.0, 0.0), (7.0, 0.0)]
}

test "a plan's spread agrees with its chance and its average in the grid" (small: SmallExam) {
  grid = Grid(small.exam())
  for outlook in grid.rows.flat_map(row => row) {
    outcomes = spread.possible(grid, outlook.plan)
    expect chance_of_reaching(outcomes, grid.exam.cutoff).compare(outlook.chance) == 0
    var mean = 0.0
    for outcome in outcomes { mean += outcome.score.to_float() * outcome.chance.to_float() }

    expect (mean - outlook.average.to_float()).abs() < 0.000_000_001
  }
}
