fn chances(accuracies: [Percent]) -> List<Text> {
  var tally = Tally()
  for accuracy in accuracies { tally.add_question(accuracy) }

  List.filled_by(accuracies.size + 1, right => tally.chance_of(right).text())
}

expect chances([]) == ["100%"]
expect chances([60, 30]) == ["28.0%", "54.0%", "18.0%"]
expect chances([50, 50, 50]) == ["12.5%", "37.5%", "37.5%", "12.5%"]
expect chances([100, 0]) == ["0%", "100%", "0%"]

test "a run of shortfalls goes below zero and past the last answer, and follows each question" {
  var tally = Tally()
  tally.add_question(60)
  var run = tally.totals().shortfalls(-1, 3)
  expect [-1, 0, 1, 2, 3].map(it => "{run.of(it)}") == ["0", "0", "40", "140", "240"]

  // Now none is right in 2,800 cases, one in 5,400 and both in 1,800.
  run.add_question(30)
  expect [0, 1, 2, 3].map(it => "{run.of(it)}") == ["0", "2800", "11000", "21000"]
  expect "{tally.totals().shortfalls(2, 2).of(2)}" == "140"
}

test "an answer that's certain either way only moves and scales a run of shortfalls" {
  var tally = Tally()
  tally.add_question(60)
  var run = tally.totals().shortfalls(0, 3)
  run.add_question(0)
  expect [1, 2, 3].map(it => "{run.of(it)}") == ["4000", "14000", "24000"]
  run.add_question(100)
  expect [2, 3].map(it => "{run.of(it)}") == ["400000", "1400000"]
}
