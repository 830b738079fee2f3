import ./exam { no_guesses, ranged, two_guesses, upsc }
import ./marking { Marking }
import ./tally { Percent }
import ./writing { exact_text }

test "one guess of each kind, worked out by hand" {
  exam = upsc((1, 100), (3, 60), (3, 30), 3)
  described = outcomes(Grid(exam), Plan { twos: 1, threes: 1 })
    .map(it => "{exact_text(it.score)}: {it.chance.text()}, {it.standing is :clears}")
  expect described == ["−2: 0%, false", "2/3: 28.0%, false", "3 1/3: 54.0%, true", "6: 18.0%, true"]
}

test "a blank paper is certain to score nothing" {
  [only] = outcomes(Grid(upsc((0, 90), (0, 50), (0, 30), 88)), no_guesses) else panic("there's one")
  expect exact_text(only.score) == "0"
    and only.chance.is_certain()
    and only.standing is :falls_short
}

test "the scores that can't happen are left out, at both ends" {
  described = possible(Grid(upsc((2, 100), (1, 60), (2, 0), 3)), Plan {
    twos: 1,
    threes: 2,
  }).outcomes.map(it => "{exact_text(it.score)}: {it.chance.text()}, {it.or_better.text()}")

  expect described == ["2: 40.0%, 100%", "4 2/3: 60.0%, 60.0%"]
}

fn standings(exam: Exam) -> List<Text> {
  outcomes(Grid(exam), Plan { twos: 1, threes: 1 }).map(it => match it.standing {
    :clears => "all"
    :may_clear(share) => share.text()
    :falls_short => "none"
  })
}

test "a score at the bottom of a range clears none of it, and one at the top clears all" {
  // The scores are −1 1/3, 1 1/3 and 4.
  expect standings(ranged(two_guesses(2), 1)) == ["none", "16.7%", "all"]
  expect standings(ranged(two_guesses(0), 4, 3)) == ["none", "all", "all"]
  expect standings(ranged(two_guesses(0), 1334, 1000)) == ["<0.1%", ">99.9%", "all"]
}

type Dozen = Int where 0 <= it <= 12

// These have longer rows than the slow model can mark, and the finest fractions.
test "a plan's chance adds up each score's chance times its share" (
  counts: (Dozen, Dozen),
  accuracies: (Percent, Percent),
  cutoff: u16,
  reach: u16,
) {
  exam = Exam {
    ..ranged(
      upsc((counts.0, accuracies.0), (1, 50), (counts.1, accuracies.1), 0),
      Int(reach) + 1,
      991,
    ),
    marking: Marking { marks: Fraction(1999, 1000), penalty: Fraction(each(0, 333, 997), 997) },
    cutoff: Fraction(cutoff, 999),
  }

  grid = Grid(exam)
  steps = Integer.from_int(exam.range()?.count_steps(exam.marking) else panic("there's a range"))
  for outlook in grid.rows[1] {
    var ways = Integer.from_int(0)
    for outcome in possible(grid, outlook.plan).outcomes {
      ways = ways.add(outcome.chance.ways.mul(match outcome.standing {
        :clears => steps
        :may_clear(share) => share.ways
        :falls_short => Integer.from_int(0)
      }))
    }

    cases = Integer.from_int(100).pow(exam.attempted(outlook.plan))
    expect outlook.chance.compare(Chance(ways, cases.mul(steps))) == 0
  }
}
