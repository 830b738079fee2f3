part of tally

// A sum of counts splits by the last question's answer, as each count does.
proof fn split_ways_below(accuracies: [Percent], limit: Int) {
  require accuracies.size > 0

  spec last = accuracies[accuracies.size - 1]
  spec others = accuracies[..accuracies.size - 1]
  claim ways_below(accuracies, limit)
    == last * ways_below(others, limit - 1) + (100 - last) * ways_below(others, limit)

  if limit > 0 { split_ways_below(accuracies, limit - 1) }
}
