// The advice, in a candidate's words.
import ./advice { Advice }
import ./exam { Exam, Plan, no_guesses }
import ./fraction { Fraction }
import ./grid { Outlook }
import ./marking { Marking }
import ./range { Range }
import ./spread { Outcome, Spread, Standing }
import ./tally { Percent }
import ./what_if { chance_of_reaching }
import ./writing { exact_text, range_text, rounded_text, score_text }

// Gives "88", or "a cutoff of 83 to 93".
pub fn her_cutoff(exam: Exam) -> Text {
  claim if exam.give_or_take.numerator == 0 { result == exact_text(exam.cutoff) }

  if exam.range() is some(range) {
    "a cutoff of {range_text(range)}"
  } else {
    exact_text(exam.cutoff)
  }
}

pub fn headline(exam: Exam, advice: Advice) -> Text {
  // She's told that it's a long shot just when her best chance is above zero and below 1%.
  spec best = advice.recommended.chance
  claim (result == "Reaching {her_cutoff(exam)} is a long shot.")
    == (0 < 100 * best.ways.value() < best.out_of.value())

  // Whatever the wording, she's never told "Yes" on such a chance.
  claim if result.starts_with("Yes") and not best.is_impossible() {
    100 * best.ways.value() >= best.out_of.value()
  }

  guesses = advice.recommended.plan.guesses()
  doubtful = exam.doubtful()
  match advice.verdict {
    _ if advice.recommended.chance.is_long_shot() => "Reaching {her_cutoff(exam)} is a long shot."
    :already_safe => "No. You’re already through."
    :out_of_reach if exam.range() is some(range) =>
      "No plan scores above {exact_text(range.bottom)}."
    :out_of_reach => "No plan reaches {exact_text(exam.cutoff)}."
    _ if doubtful == 0 => "There’s nothing to guess."
    _ if guesses == 0 => "No. Stick to your sure answers."
    _ if advice.sure_only.chance.text() == advice.recommended.chance.text() => "It hardly matters."
    _ if doubtful == 1 => "Yes. Guess your one doubtful question."
    _ if guesses == doubtful => "Yes. Guess every doubtful question."
    else => "Yes, but only {guesses} of your {doubtful} doubtful questions."
  }
}

pub fn in_brief(advice: Advice) -> Text {
  guesses = advice.recommended.plan.guesses().with_noun("guess", "guesses")
  if advice.verdict == :out_of_reach { return "The cutoff is out of reach" }
  "Best chance: {advice.recommended.chance.text()}, with {guesses}"
}

// Says what to do, and what she gains by it.
pub fn instruction(exam: Exam, advice: Advice) -> Text {
  cutoff = her_cutoff(exam)
  plan = advice.recommended.plan
  unaided = advice.sure_only.chance.text()
  match advice.verdict {
    :already_safe if exam.range() is some(range) => "Your sure answers are certain to reach {exact_text(range.top)}, the top of your range, so leave the rest blank."
    :already_safe => "Your sure answers are certain to reach {cutoff}, so leave the rest blank."
    :out_of_reach => "The cutoff may turn out lower, so play for marks. {attempts(exam, plan)}"
    _ if plan == no_guesses =>
      "Your chance of reaching {cutoff} is {unaided}, and no guess improves it."
    else => {
      rise = change(unaided, advice.recommended.chance.text())
      "{attempts(exam, plan)} That lifts your chance of reaching {cutoff} {rise}."
    }
  }
}

// Says what playing for the best average would do instead, if there's anything to compare.
pub fn trade_off(exam: Exam, advice: Advice) -> Text? {
  if advice.verdict == :out_of_reach or exam.doubtful() == 0 { return none }
  (safe, rich) = (advice.recommended, advice.best_average)
  if safe.plan == rich.plan { return "The same plan has the best average score too." }
  gain = change(score_text(exam, safe.average), score_text(exam, rich.average))
  cost = if safe.chance.compare(rich.chance) == 0 {
    "wouldn’t improve your chance"
  } else {
    "cut your chance {change(safe.chance.text(), rich.chance.text())}"
  }

  "Playing for marks would raise your average {gain}, but {cost}."
}

// Two figures can differ by less than their rounding shows.
fn change(from: Str, to: Str) -> Text {
  if from == to { "very slightly" } else { "from {from} to {to}" }
}

fn attempts(exam: Exam, plan: Plan) -> Text {
  if plan == no_guesses { return "Attempt only what you’re sure of." }
  var parts = List<Text>()
  if exam.twos.count > 0 {
    parts.push("{how_many(plan.twos, exam.twos.count)} you’ve narrowed to two options")
  }

  if exam.threes.count > 0 {
    parts.push("{how_many(plan.threes, exam.threes.count)} you’ve narrowed to three options")
  }

  "Attempt {parts.join(", and ")}."
}

// Gives words such as "3 of the 16".
fn how_many(taken: Int, count: Int) -> Text {
  match (taken, count) {
    (0, 1) => "not the one"
    (1, 1) => "the one"
    (2, 2) => "the two"
    (0, _) => "none of the {count}"
    _ if taken == count => "all {count}"
    else => "{taken} of the {count}"
  }
}

pub fn plan_name(plan: Plan) -> Text {
  if plan == no_guesses {
    "No guesses"
  } else {
    "{plan.twos} two-option + {plan.threes} three-option"
  }
}

// Gives a plan's chance at each end, as an exact cutoff.
pub fn at_each_end(scores: Spread, range: Range) -> Text {
  [range.bottom, range.top]
    .map(end => "{chance_of_reaching(scores, end).text()} at {exact_text(end)}")
    .join(", ")
}

pub fn guess_worth(marking: Marking, accuracy: Percent) -> Text {
  from_a_hundred = marking.score(accuracy, 100 - accuracy)
  if from_a_hundred.numerator == 0 { return "On average, each guess breaks even." }
  verb = if from_a_hundred.numerator > 0 { "gains" } else { "loses" }
  amount = Fraction(from_a_hundred.numerator.abs(), 100 * from_a_hundred.denominator)
  shown = if amount.compare(Fraction(1, 100)) < 0 { "under 0.01" } else { rounded_text(amount) }
  "On average, each guess {verb} {shown} marks."
}

pub fn penalty_cost(marking: Marking) -> Text {
  if marking.penalty.numerator == 0 { return "A wrong answer costs nothing." }
  cost = exact_text(marking.score(0, 1))
  "A wrong answer scores {cost}, so a guess breaks even at {exact_text(marking.break_even())}% accuracy."
}

pub fn range_hint(exam: Exam) -> Text {
  range = exam.range() else return "Not sure of the cutoff? Try a range, such as 5."
  "Any cutoff from {range_text(range)} is equally likely."
}

// Says what a plan asks of her.
pub fn target(exam: Exam, outlook: Outlook) -> Text {
  range = exam.range() else return target_at_cutoff(exam, outlook)
  target_over_range(exam, outlook, range)
}

fn target_at_cutoff(exam: Exam, outlook: Outlook) -> Text {
  attempted = exam.attempted(outlook.plan)
  needed = exam.marking.right_needed(attempted, exam.cutoff)
  if needed > attempted { return too_few(exam, outlook, exact_text(exam.cutoff)) }
  "You attempt {attempted} and need {needed} right. The chance of that {prospects(exam, outlook)}"
}

fn target_over_range(exam: Exam, outlook: Outlook, range: Range) -> Text {
  attempted = exam.attempted(outlook.plan)
  (bottom, top) = (exact_text(range.bottom), exact_text(range.top))
  for_bottom = exam.marking.right_needed(attempted, range.bottom)
  for_top = exam.marking.right_needed(attempted, range.top)
  if for_bottom > attempted { return too_few(exam, outlook, "{bottom} or {top}") }
  needs = if for_top > attempted {
    "which is too few to reach {top}, and need {for_bottom} right for {bottom}"
  } else {
    "and need {for_bottom} right for {bottom} and {for_top} for {top}"
  }

  "You attempt {attempted}, {needs}. Your chance {prospects(exam, outlook)}"
}

fn prospects(exam: Exam, outlook: Outlook) -> Text {
  "is {outlook.chance.text()}, and your average is {score_text(exam, outlook.average)}."
}

fn too_few(exam: Exam, outlook: Outlook, cutoff: Str) -> Text {
  (attempted, average) = (exam.attempted(outlook.plan), score_text(exam, outlook.average))
  "You attempt {attempted}, which is too few to reach {cutoff}. Your average is {average}."
}

pub fn outcome(exam: Exam, it: Outcome) -> Text {
  result = match it.standing {
    :clears => "clears the cutoff"
    :may_clear(part) => "may clear: it’s above {part.text()} of your range"
    :falls_short => "falls short"
  }

  "{it.right} right and {it.wrong} wrong make {score_text(exam, it.score)}, which {result}. The chance of that score is {it.chance.text()}."
}

pub fn standing(it: Standing) -> Text {
  match it {
    :clears => "Clears"
    :may_clear(part) => "May clear ({part.text()})"
    :falls_short => "Falls short"
  }
}
