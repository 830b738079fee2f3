part of tally

// A sum of counts splits by the last question's answer, as each count does.
proof fn split_ways_below(accuracies: [Percent], limit: Int) {
  require accuracies.size > 0

  spec last = accuracies[accuracies.size - 1]
  spec others = accuracies[..accuracies.size - 1]
  claim ways_below(accuracies, limit)
    == last * ways_below(others, limit - 1) + (100 - last) * ways_below(others, limit)

  if limit > 0 { split_ways_below(accuracies, limit - 1) }
}

proof fn split_right_answers(accuracies: [Percent], limit: Int) {
  require accuracies.size > 0

  spec last = accuracies[accuracies.size - 1]
  spec others = accuracies[..accuracies.size - 1]
  claim right_answers_below(accuracies, limit)
    == last * (right_answers_below(others, limit - 1) + ways_below(others, limit - 1))
      + (100 - last) * right_answers_below(others, limit)

  if limit > 0 { split_right_answers(accuracies, limit - 1) }
}

proof fn stops_at_every_case(accuracies: [Percent], limit: Int) {
  spec cases = power(100, accuracies.size)
  claim ways_below(accuracies, limit) <= cases
  claim if limit > accuracies.size { ways_below(accuracies, limit) == cases }

  if accuracies.size > 0 {
    split_ways_below(accuracies, limit)
    stops_at_every_case(accuracies[..accuracies.size - 1], limit)
    stops_at_every_case(accuracies[..accuracies.size - 1], limit - 1)
  } else {
    no_questions(accuracies, limit)
  }
}

proof fn no_questions(accuracies: [Percent], limit: Int) {
  require accuracies.size == 0

  claim ways_below(accuracies, limit) == if limit > 0 { 1 } else { 0 }
}

// The cases in which two sets of questions have fewer than `needed` right between them, and the
// second has fewer than `limit`.
spec fn ways_short(first: [Percent], second: [Percent], needed: Int, limit: Int) -> Int {
  if limit <= 0 { return 0 }
  right = limit - 1
  ways_short(first, second, needed, right)
    + ways_exactly(second, right) * ways_below(first, needed - right)
}

proof fn split_ways_short(first: [Percent], second: [Percent], needed: Int, limit: Int) {
  require second.size > 0

  spec last = second[second.size - 1]
  spec others = second[..second.size - 1]
  claim ways_short(first, second, needed, limit)
    == last * ways_short(first, others, needed - 1, limit - 1)
      + (100 - last) * ways_short(first, others, needed, limit)

  if limit > 0 { split_ways_short(first, second, needed, limit - 1) }
}

// Counting two sets of questions apart gives the same answer as counting them together.
proof fn joins(first: [Percent], second: [Percent], needed: Int) {
  claim ways_short(first, second, needed, second.size + 1) == ways_below(first + second, needed)

  if second.size > 0 {
    others = second[..second.size - 1]
    joins(first, others, needed)
    joins(first, others, needed - 1)
    split_ways_short(first, second, needed, second.size + 1)
    split_ways_below(first + second, needed)
  }
}

proof fn split_answers_short(others: [Percent], last: Percent, needed: Int) {
  claim answers_short(others + [last], needed)
    == last * answers_short(others, needed - 1) + (100 - last) * answers_short(others, needed)

  if needed > 0 {
    split_answers_short(others, last, needed - 1)
    split_ways_below(others + [last], needed)
  }
}
