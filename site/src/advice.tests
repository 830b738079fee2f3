import ./exam { Plan, ranged, two_guesses, upsc }
import ./grid { SmallExam }

fn plan(twos: exam.Count, threes: exam.Count) -> Plan { Plan { twos, threes } }

fn summary(exam: Exam) -> (Verdict, Plan, Plan) {
  advice = advise(Grid(exam))
  (advice.verdict, advice.recommended.plan, advice.best_average.plan)
}

test "sure answers that land exactly on the cutoff are left alone, however well she guesses" {
  accuracy = each(99, 100)
  expect summary(upsc((44, 100), (3, accuracy), (2, 80), 88))
    == (:already_safe, plan(0, 0), plan(3, 2))
}

test "guesses that she could afford to lose aren't recommended either" {
  expect summary(upsc((60, 100), (3, 50), (2, 33), 88)) == (:already_safe, plan(0, 0), plan(3, 2))
}

test "sure answers that might be wrong guarantee nothing" {
  expect summary(upsc((44, 99), (4, 80), (0, 33), 88)) == (:goals_agree, plan(4, 0), plan(4, 0))
}

test "she stops short of a guess that would take another right answer" {
  expect summary(upsc((43, 100), (6, 50), (0, 33), 88)) == (:goals_part, plan(5, 0), plan(6, 0))
}

test "when she's behind, guesses that lose marks are still her only chance" {
  expect summary(upsc((42, 100), (0, 50), (6, 20), 88)) == (:goals_part, plan(0, 6), plan(0, 0))
}

test "when no plan can pass, she plays for marks" {
  expect summary(upsc((10, 100), (3, 50), (3, 20), 88)) == (:out_of_reach, plan(3, 0), plan(3, 0))
}

test "the goals don't part over guesses that just break even" {
  expect summary(upsc((43, 100), (0, 50), (6, 25), 88)) == (:goals_agree, plan(0, 5), plan(0, 5))
}

test "of plans that are certain, the one with the fewest guesses is recommended" {
  expect summary(upsc((42, 100), (5, 100), (2, 40), 88)) == (:goals_part, plan(2, 0), plan(5, 2))
}

test "the cutoff is out of reach just when every plan is hopeless" (small: SmallExam) {
  grid = Grid(small.exam())
  is_hopeless = grid.rows.all(row => row.all(outlook => outlook.chance.is_impossible()))
  expect (advise(grid).verdict == :out_of_reach) == is_hopeless
}

test "between plans with the same chance and as many guesses, the better average is safer" {
  rows = Grid(upsc((60, 100), (1, 50), (1, 30), 88)).rows
  expect is_safer(rows[1][0], rows[0][1]) and not is_safer(rows[0][1], rows[1][0])
}

test "of plans that tie in every way, the one with fewer two-option guesses is recommended" {
  expect summary(upsc((43, 100), (3, 50), (3, 50), 88)) == (:goals_part, plan(2, 3), plan(3, 3))
}

test "when no plan can pass, guesses that just break even are left blank" {
  expect summary(upsc((10, 100), (3, 50), (3, 25), 88)) == (:out_of_reach, plan(3, 0), plan(3, 0))
}

test "she's through only if her sure answers are certain to reach the top of her range" {
  through = upsc((45, 100), (12, 50), (16, 30), 88)
  expect summary(ranged(through, 2)) == (:already_safe, plan(0, 0), plan(12, 16))
  expect summary(ranged(through, 2001, 1000)) == (:goals_part, plan(0, 0), plan(12, 16))
  expect summary(ranged(through, 5)) == (:goals_part, plan(12, 0), plan(12, 16))
}

test "a range is out of reach if no plan scores above its bottom" {
  expect summary(ranged(two_guesses(5), 1)) == (:out_of_reach, plan(1, 1), plan(1, 1))
  expect summary(ranged(two_guesses(5), 11, 10)) == (:goals_agree, plan(1, 1), plan(1, 1))
}

test "equal chances over a range go to the plan with fewer guesses" {
  // Every score is inside the range, and the three-option guess just breaks even.
  expect summary(ranged(upsc((0, 95), (1, 50), (1, 25), 2), 10))
    == (:goals_agree, plan(1, 0), plan(1, 0))
}
