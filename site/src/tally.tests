fn chances(accuracies: [Percent]) -> List<Text> {
  var tally = Tally()
  for accuracy in accuracies { tally.add_question(accuracy) }

  List.filled_by(accuracies.size + 1, right => tally.chance_of(right).text())
}

expect chances([]) == ["100%"]
expect chances([60, 30]) == ["28.0%", "54.0%", "18.0%"]
expect chances([50, 50, 50]) == ["12.5%", "37.5%", "37.5%", "12.5%"]
expect chances([100, 0]) == ["0%", "100%", "0%"]
