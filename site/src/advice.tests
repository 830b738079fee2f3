import ./exam { Plan, upsc }
import ./grid { SmallExam }

fn plan(twos: exam.Count, threes: exam.Count) -> Plan { Plan { twos, threes } }

fn summary(exam: Exam) -> (Verdict, Plan, Plan) {
  advice = advise(Grid(exam))
  (advice.verdict, advice.recommended.plan, advice.best_average.plan)
}

test "sure answers that land exactly on the cutoff are left alone, however well she guesses" {
  accuracy = each(99, 100)
  expect summary(upsc((44, 100), (3, accuracy), (2, 80), 88))
    == (:already_safe, plan(0, 0), plan(3, 2))
}

test "guesses that she could afford to lose aren't recommended either" {
  expect summary(upsc((60, 100), (3, 50), (2, 33), 88)) == (:already_safe, plan(0, 0), plan(3, 2))
}

test "sure answers that might be wrong guarantee nothing" {
  expect summary(upsc((44, 99), (4, 80), (0, 33), 88)) == (:goals_agree, plan(4, 0), plan(4, 0))
}

test "she stops short of a guess that would take another right answer" {
  expect summary(upsc((43, 100), (6, 50), (0, 33), 88)) == (:goals_part, plan(5, 0), plan(6, 0))
}

test "when she's behind, guesses that lose marks are still her only chance" {
  expect summary(upsc((42, 100), (0, 50), (6, 20), 88)) == (:goals_part, plan(0, 6), plan(0, 0))
}

test "when no plan can pass, she plays for marks" {
  expect summary(upsc((10, 100), (3, 50), (3, 20), 88)) == (:out_of_reach, plan(3, 0), plan(3, 0))
}

test "the goals don't part over guesses that just break even" {
  expect summary(upsc((43, 100), (0, 50), (6, 25), 88)) == (:goals_agree, plan(0, 5), plan(0, 5))
}

test "of plans that are certain, the one with the fewest guesses is recommended" {
  expect summary(upsc((42, 100), (5, 100), (2, 40), 88)) == (:goals_part, plan(2, 0), plan(5, 2))
}

test "the cutoff is out of reach just when every plan is hopeless" (small: SmallExam) {
  grid = Grid(small.exam())
  is_hopeless = grid.rows.all(row => row.all(outlook => outlook.chance.is_impossible()))
  expect (advise(grid).verdict == :out_of_reach) == is_hopeless
}

test "between plans with the same chance and as many guesses, the better average is safer" {
  rows = Grid(upsc((60, 100), (1, 50), (1, 30), 88)).rows
  expect is_safer(rows[1][0], rows[0][1]) and not is_safer(rows[0][1], rows[1][0])
}

test "of plans that tie in every way, the one with fewer two-option guesses is recommended" {
  expect summary(upsc((43, 100), (3, 50), (3, 50), 88)) == (:goals_part, plan(2, 3), plan(3, 3))
}

test "when no plan can pass, guesses that just break even are left blank" {
  expect summary(upsc((10, 100), (3, 50), (3, 25), 88)) == (:out_of_reach, plan(3, 0), plan(3, 0))
}
