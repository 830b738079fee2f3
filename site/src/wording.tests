import ./advice { advise }
import ./exam { upsc }
import ./grid { Grid }

fn said(exam: Exam) -> List<Text> {
  advice = advise(Grid(exam))
  [headline(exam, advice), instruction(exam, advice), trade_off(exam, advice) else ""]
}

expect said(upsc((44, 100), (1, 50), (0, 33), 88)) == [
  "No. You’re already through.",
  "Your sure answers are certain to reach 88, so leave the rest blank.",
  "Playing for marks would raise your average from 88.00 to 88.67, but cut your chance from 100% to 50.0%.",
]

expect said(upsc((50, 100), (1, 50), (0, 33), 88))[2]
  == "Playing for marks would raise your average from 100.00 to 100.67, but wouldn’t improve your chance."

expect said(upsc((10, 100), (2, 50), (3, 20), 88)) == [
  "No plan reaches 88.",
  "The cutoff may turn out lower, so play for marks. Attempt the two you’ve narrowed to two options, and none of the 3 you’ve narrowed to three options.",
  "",
]

expect said(upsc((43, 100), (0, 50), (1, 40), 88)) == [
  "Yes. Guess your one doubtful question.",
  "Attempt the one you’ve narrowed to three options. That lifts your chance of reaching 88 from 0% to 40.0%.",
  "The same plan has the best average score too.",
]

expect said(upsc((43, 100), (5, 50), (0, 40), 88))[0] == "Yes. Guess every doubtful question."
expect said(upsc((1, 90), (0, 50), (0, 40), 2))[0] == "There’s nothing to guess."

expect said(upsc((1, 90), (1, 50), (0, 40), 2)) == [
  "No. Stick to your sure answers.",
  "Your chance of reaching 2 is 90.0%, and no guess improves it.",
  "Playing for marks would raise your average from 1.73 to 2.40, but cut your chance from 90.0% to 45.0%.",
]

expect said(upsc((60, 99), (4, 90), (0, 40), 88))[1].ends_with("reaching 88 very slightly.")
expect said(upsc((60, 99), (4, 90), (0, 40), 88))[0] == "It hardly matters."

expect guess_worth(Marking { marks: Fraction(1), penalty: Fraction(33, 100) }, 25)
  == "On average, each guess gains under 0.01 marks."
