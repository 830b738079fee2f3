import ./advice { advise }
import ./exam { ranged, two_guesses, upsc }
import ./grid { Grid }

fn said(exam: Exam) -> List<Text> {
  advice = advise(Grid(exam))
  [headline(exam, advice), instruction(exam, advice), trade_off(exam, advice) else ""]
}

expect said(upsc((44, 100), (1, 50), (0, 33), 88)) == [
  "No. You’re already through.",
  "Your sure answers are certain to reach 88, so leave the rest blank.",
  "Playing for marks would raise your average from 88.00 to 88.67, but cut your chance from 100% to 50.0%.",
]

expect said(upsc((50, 100), (1, 50), (0, 33), 88))[2]
  == "Playing for marks would raise your average from 100.00 to 100.67, but wouldn’t improve your chance."

expect said(upsc((10, 100), (2, 50), (3, 20), 88)) == [
  "No plan reaches 88.",
  "The cutoff may turn out lower, so play for marks. Attempt the two you’ve narrowed to two options, and none of the 3 you’ve narrowed to three options.",
  "",
]

expect said(upsc((43, 100), (0, 50), (1, 40), 88)) == [
  "Yes. Guess your one doubtful question.",
  "Attempt the one you’ve narrowed to three options. That lifts your chance of reaching 88 from 0% to 40.0%.",
  "The same plan has the best average score too.",
]

expect said(upsc((43, 100), (5, 50), (0, 40), 88))[0] == "Yes. Guess every doubtful question."
expect said(upsc((1, 90), (0, 50), (0, 40), 2))[0] == "There’s nothing to guess."

expect said(upsc((1, 90), (1, 50), (0, 40), 2)) == [
  "No. Stick to your sure answers.",
  "Your chance of reaching 2 is 90.0%, and no guess improves it.",
  "Playing for marks would raise your average from 1.73 to 2.40, but cut your chance from 90.0% to 45.0%.",
]

expect said(upsc((60, 99), (4, 90), (0, 40), 88))[1].ends_with("reaching 88 very slightly.")
expect said(upsc((60, 99), (4, 90), (0, 40), 88))[0] == "It hardly matters."

expect guess_worth(Marking { marks: Fraction(1), penalty: Fraction(33, 100) }, 25)
  == "On average, each guess gains under 0.01 marks."

expect penalty_cost(Marking { marks: Fraction(5, 2), penalty: Fraction(1, 4) })
  == "A wrong answer scores −0.625, so a guess breaks even at 20% accuracy."

expect penalty_cost(Marking { marks: Fraction(2), penalty: Fraction(1, 31) })
  == "A wrong answer scores −2/31, so a guess breaks even at 3.125% accuracy."

test how_many {
  0, 1 => "not the one"
  1, 1 => "the one"
  0, 2 => "none of the 2"
  1, 2 => "1 of the 2"
  2, 2 => "the two"
  2, 3 => "2 of the 3"
  3, 3 => "all 3"
}

fn briefly(exam: Exam) -> Text { in_brief(advise(Grid(exam))) }

expect briefly(upsc((44, 100), (1, 50), (0, 33), 88)) == "Best chance: 100%, with 0 guesses"
expect briefly(upsc((43, 100), (1, 50), (0, 33), 88)) == "Best chance: 50.0%, with 1 guess"
expect briefly(upsc((42, 100), (1, 50), (0, 33), 88)) == "The cutoff is out of reach"

test "a plan that needs every answer right isn't called too few" {
  grid = Grid(upsc((43, 100), (1, 50), (0, 33), 88))
  outlook = grid.rows[1][0]
  expect target(grid.exam, outlook)
    == "You attempt 44 and need 44 right. The chance of that is 50.0%, and your average is 86.67."
  expect spread.possible(grid, outlook.plan).outcomes.map(it => outcome(grid.exam, it)) == [
    "43 right and 1 wrong make 85.33, which falls short. The chance of that score is 50.0%.",
    "44 right and 0 wrong make 88.00, which clears the cutoff. The chance of that score is 50.0%.",
  ]
}

test "a hopeless exam is called a long shot, and keeps its plan" {
  expect said(upsc((20, 90), (20, 55), (15, 35), 88)) == [
    "Reaching 88 is a long shot.",
    "Attempt all 20 you’ve narrowed to two options, and all 15 you’ve narrowed to three options. That lifts your chance of reaching 88 from 0% to <0.1%.",
    "The same plan has the best average score too.",
  ]
}

test "a long shot is under 1% exactly, however its chance is written" {
  (under, exactly) = (upsc((0, 95), (1, 9), (1, 11), 4), upsc((0, 95), (1, 10), (1, 10), 4))
  expect briefly(under) == "Best chance: 1.0%, with 2 guesses"
    and briefly(exactly) == briefly(under)
  expect said(under)[0] == "Reaching 4 is a long shot."
  expect said(exactly)[0] == "Yes. Guess every doubtful question."
}

test "a long shot is one even if no guess helps, and names her own cutoff" {
  (twos, accuracy) = each((0, 50), (1, 0), (1, 1))
  exam = Exam { ..upsc((7, 50), (twos, accuracy), (0, 33), 0), cutoff: Fraction(38, 3) }
  expect said(exam)[0] == "Reaching 12 2/3 is a long shot."
}

test "a plan says how many right answers reach each end of a range, or that it has too few" {
  grid = Grid(ranged(upsc((0, 95), (3, 50), (0, 30), 5), 1))
  expect grid.rows[1..].map(row => target(grid.exam, row[0])) == [
    "You attempt 1, which is too few to reach 4 or 6. Your average is 0.67.",
    "You attempt 2, which is too few to reach 6, and need 2 right for 4. Your chance is 0%, and your average is 1.33.",
    "You attempt 3, and need 3 right for 4 and 3 for 6. Your chance is 12.5%, and your average is 2.00.",
  ]
}

test "the advice names her range, or the end of it that's meant" {
  expect said(ranged(two_guesses(1), 2))[..2] == [
    "Yes. Guess every doubtful question.",
    "Attempt the one you’ve narrowed to two options, and the one you’ve narrowed to three options. That lifts your chance of reaching a cutoff of −1 to 3 from 25.0% to 44.2%.",
  ]

  through = upsc((45, 100), (12, 50), (16, 30), 88)
  expect said(ranged(through, 2))[..2] == [
    "No. You’re already through.",
    "Your sure answers are certain to reach 90, the top of your range, so leave the rest blank.",
  ]

  expect said(ranged(through, 2001, 1000))[..2] == [
    "No. Stick to your sure answers.",
    "Your chance of reaching a cutoff of 85.999 to 90.001 is >99.9%, and no guess improves it.",
  ]
}

test "a range that her top score only touches is hopeless, and one that it just enters is a long shot" {
  expect said(ranged(two_guesses(5), 1))[0] == "No plan scores above 4."
  expect said(ranged(two_guesses(5), 11, 10))[0]
    == "Reaching a cutoff of 3.9 to 6.1 is a long shot."
  expect briefly(ranged(two_guesses(5), 11, 10)) == "Best chance: 0.7%, with 2 guesses"
}

test "a score that may clear gives its share of the range" {
  exam = ranged(two_guesses(2), 1)
  outcomes = spread.possible(Grid(exam), Plan { twos: 1, threes: 1 }).outcomes
  expect outcomes.map(it => standing(it.standing)) == ["Falls short", "May clear (16.7%)", "Clears"]
  expect outcome(exam, outcomes[1])
    == "1 right and 1 wrong make 1.33, which may clear: it’s above 16.7% of your range. The chance of that score is 50.0%."
}
