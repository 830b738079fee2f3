test "two questions, worked out by hand" {
  tally = Tally().with_question(60).with_question(30)
  expect [0, 1, 2, 3].map(right => tally.chance_of(right).text())
    == ["28.0%", "54.0%", "18.0%", "0%"]
}

expect Tally().chance_of(0).is_certain()
expect Tally().with_question(100).with_question(0).chance_of(1).is_certain()
