// What a candidate knows about her paper, and the plans that she can choose between.
import big { power }
import ./chance { Chance, is_less }
import ./fraction { Fraction }
import ./marking { Cutoff, GiveOrTake, Marking, is_pass }
import ./range { Range, steps_above }
import ./tally { Percent, counts_every_case, repeated, ways_below, ways_exactly }

// These define a plan's average and its chances, and have the rules that are proved of them.
// Nothing in them runs. The lemmas behind those rules are in proofs/exam, in the same order.
part exam/mean, exam/passing, exam/over_range
part proofs/exam

// The exams that have negative marking set at most 200 questions in a paper.
pub const max_sure = 200

// This limit is for each doubtful kind. It keeps the grid legible, and quick to work out.
pub const max_doubtful = 50

pub type Count = Int where 0 <= it <= max_sure

// The questions of one kind, and how often she gets that kind right.
pub data Pile { count: Count, accuracy: Percent }

// `twos` are the questions that she has narrowed to two options, and `threes` to three.
pub data Exam {
  marking: Marking,
  cutoff: Cutoff,
  give_or_take: GiveOrTake = Fraction(0),
  sure: Pile,
  twos: Pile,
  threes: Pile,
}

// How many doubtful questions of each kind to attempt. The sure ones are always attempted.
pub data Plan { twos: Count, threes: Count }

pub const no_guesses = Plan { twos: 0, threes: 0 }

pub fn Plan.guesses(self) -> Int { @twos + @threes }

pub fn Exam.range(self) -> Range? { range.around(@cutoff, @give_or_take) }

pub fn Exam.doubtful(self) -> Int { @twos.count + @threes.count }

pub fn Exam.attempted(self, plan: Plan) -> Size { @sure.count + plan.guesses() }

// What she'd score by attempting everything, and getting it all right.
pub fn Exam.top_score(self) -> Fraction { @marking.score(@sure.count + @doubtful(), 0) }

// Each answer adds its accuracy to the expected number that are right, so this counts in
// hundredths.
pub fn Exam.average(self, plan: Plan) -> Fraction {
  claim @is_mean(result, plan)

  right = @sure.count * @sure.accuracy + plan.twos * @twos.accuracy + plan.threes * @threes.accuracy
  hundredfold = @marking.score(right, 100 * @attempted(plan) - right)
  average = Fraction(hundredfold.numerator, 100 * hundredfold.denominator)
  proof adds_accuracies(self, plan)
  proof expected_score_is_mean(self, plan, right, average)
  average
}

// The accuracy of each question that the plan attempts.
pub spec fn Exam.accuracies(self, plan: Plan) -> [Percent] {
  repeated(@sure.accuracy, @sure.count)
    + repeated(@twos.accuracy, plan.twos)
    + repeated(@threes.accuracy, plan.threes)
}
