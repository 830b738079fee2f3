// What a candidate knows about her paper, and the plans that she can choose between.
import big { power }
import ./fraction { Fraction }
import ./marking { Cutoff, Marking, is_pass }
import ./tally { Percent, repeated, ways_exactly }

part proofs/exam

// The exams that have negative marking set at most 200 questions in a paper.
pub const max_sure = 200

// This limit is for each doubtful kind. It keeps the grid legible, and quick to work out.
pub const max_doubtful = 50

pub type Count = Int where 0 <= it <= max_sure

// The questions of one kind, and how often she gets that kind right.
pub data Pile { count: Count, accuracy: Percent }

// `twos` are the questions that she has narrowed to two options, and `threes` to three.
pub data Exam { marking: Marking, cutoff: Cutoff, sure: Pile, twos: Pile, threes: Pile }

// How many doubtful questions of each kind to attempt. The sure ones are always attempted.
pub data Plan { twos: Count, threes: Count }

pub const no_guesses = Plan { twos: 0, threes: 0 }

pub fn Plan.guesses(self) -> Int { @twos + @threes }

pub fn Exam.doubtful(self) -> Int { @twos.count + @threes.count }

pub fn Exam.attempted(self, plan: Plan) -> Size { @sure.count + plan.guesses() }

// The accuracy of each question that the plan attempts.
pub spec fn Exam.accuracies(self, plan: Plan) -> [Percent] {
  repeated(@sure.accuracy, @sure.count)
    + repeated(@twos.accuracy, plan.twos)
    + repeated(@threes.accuracy, plan.threes)
}

// The mean adds up the plan's score in every case, and divides by the number of cases.
pub spec fn Exam.is_mean(self, mean: Fraction, plan: Plan) -> Bool {
  opaque

  accuracies = @accuracies(plan)
  total = range_list(0, accuracies.size + 1).sum(right => parts_from(@marking, accuracies, right))
  mean.numerator * @marking.parts_in_a_mark() * power(100, accuracies.size)
    == total * mean.denominator
}

// What's scored in all the cases that have exactly `right` right answers.
spec fn parts_from(marking: Marking, accuracies: [Percent], right: Int) -> Int {
  ways_exactly(accuracies, right) * marking.parts_scored(right, accuracies.size - right)
}

// Each answer adds its accuracy to the expected number that are right, so this counts in
// hundredths.
pub fn Exam.average(self, plan: Plan) -> Fraction {
  claim @is_mean(result, plan)

  right = @sure.count * @sure.accuracy + plan.twos * @twos.accuracy + plan.threes * @threes.accuracy
  hundredfold = @marking.score(right, 100 * @attempted(plan) - right)
  average = Fraction(hundredfold.numerator, 100 * hundredfold.denominator)
  proof adds_accuracies(self, plan)
  proof expected_score_is_mean(self, plan, right, average)
  average
}

// What she'd score by attempting everything, and getting it all right.
pub fn Exam.top_score(self) -> Fraction { @marking.score(@sure.count + @doubtful(), 0) }
