// What a plan's average is, as `Exam.average` is proved to give it.
part of exam

// The mean adds up the plan's score in every case, and divides by the number of cases.
pub spec fn Exam.is_mean(self, mean: Fraction, plan: Plan) -> Bool {
  opaque

  accuracies = @accuracies(plan)
  total = range_list(0, accuracies.size + 1).sum(right => parts_from(@marking, accuracies, right))
  mean.numerator * @marking.parts_in_a_mark() * power(100, accuracies.size)
    == total * mean.denominator
}

// What's scored in all the cases that have exactly `right` right answers.
spec fn parts_from(marking: Marking, accuracies: [Percent], right: Int) -> Int {
  ways_exactly(accuracies, right) * marking.parts_scored(right, accuracies.size - right)
}
