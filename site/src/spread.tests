import ./exam { no_guesses, upsc }

test "one guess of each kind, worked out by hand" {
  exam = upsc((1, 100), (3, 60), (3, 30), 3)
  described = outcomes(Grid(exam), Plan { twos: 1, threes: 1 })
    .map(it => "{it.score.text()}: {it.chance.text()}, {it.clears}")
  expect described == ["−2: 0%, false", "2/3: 28.0%, false", "3 1/3: 54.0%, true", "6: 18.0%, true"]
}

test "a blank paper is certain to score nothing" {
  [only] = outcomes(Grid(upsc((0, 90), (0, 50), (0, 30), 88)), no_guesses) else panic("there's one")
  expect only.score.text() == "0" and only.chance.is_certain() and not only.clears
}

test "the scores that can't happen are left out, at both ends" {
  described = possible(Grid(upsc((2, 100), (1, 60), (2, 0), 3)), Plan {
    twos: 1,
    threes: 2,
  }).outcomes.map(it => "{it.score.text()}: {it.chance.text()}, {it.or_better.text()}")

  expect described == ["2: 40.0%, 100%", "4 2/3: 60.0%, 60.0%"]
}
