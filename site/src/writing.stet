// How a number is written for her to read. A cutoff is written exactly, and a score or an average
// to two decimal places, unless that would take it across her cutoff. A chance writes itself, in
// chance.stet.
import ./exam { Exam }
import ./fraction { Fraction, is_below }
import ./range { Range }
import ./reading { stands_for }

part proofs/writing

// Writes the exact value, as in "88", "87.545", "−2/3" or "87 1/3".
pub fn exact_text(value: Fraction) -> Text {
  // A cutoff, or a score that could reach one, reads back as just its own value.
  claim if 0 <= value.numerator < 1_000_000 * value.denominator and value.denominator < 1_000_000 {
    stands_for(result, value)
  }

  Fraction { numerator, denominator } = value.lowest_terms()
  sign = if numerator < 0 { "−" } else { "" }
  (whole, rest) = (numerator.abs() / denominator, numerator.abs() % denominator)
  proof each_form_is_exact(value, whole, rest, denominator)
  if rest == 0 { return "{sign}{whole}" }
  if 10 % denominator == 0 { return "{sign}{whole}.{rest * 10 / denominator}" }
  if 100 % denominator == 0 {
    return "{sign}{whole}.{(rest * 100 / denominator).zero_pad(2)}"
  }

  if 1000 % denominator == 0 {
    return "{sign}{whole}.{(rest * 1000 / denominator).zero_pad(3)}"
  }

  if whole == 0 { "{sign}{rest}/{denominator}" } else { "{sign}{whole} {rest}/{denominator}" }
}

pub fn range_text(range: Range) -> Text { "{exact_text(range.bottom)} to {exact_text(range.top)}" }

// Rounds to two decimal places. For a score or an average, use `score_text`.
pub fn rounded_text(value: Fraction) -> Text {
  claim if 0 <= value.numerator < 999_999 * value.denominator {
    stands_for(result, value.nearest_hundredth())
  }

  hundredths = value.nearest_hundredth().numerator
  proof hundredths_are_exact(hundredths)
  sign = if hundredths < 0 { "−" } else { "" }
  "{sign}{hundredths.abs() / 100}.{(hundredths.abs() % 100).zero_pad(2)}"
}

// Whether two scores reach the same of her cutoffs, and both or neither is above her range's
// bottom.
spec fn fare_alike(exam: Exam, a: Fraction, b: Fraction) -> Bool {
  range = exam.range() else return is_below(a, exam.cutoff) == is_below(b, exam.cutoff)
  is_below(a, range.bottom) == is_below(b, range.bottom)
    and is_below(range.bottom, a) == is_below(range.bottom, b)
    and is_below(a, range.top) == is_below(b, range.top)
}

// Writes a score or an average to two decimal places, as a result sheet does, unless that would
// round it across her cutoff. Beside a cutoff of 66.67, a score of 66 2/3 has to stay "66 2/3".
pub fn score_text(exam: Exam, score: Fraction) -> Text {
  spec rounded = score.nearest_hundredth()
  claim result
    == if fare_alike(exam, rounded, score) { rounded_text(score) } else { exact_text(score) }

  // Whatever the wording, the number that she reads fares just as her score does.
  claim if 0 <= score.numerator < 999_999 * score.denominator and score.denominator < 1_000_000 {
    any read: Fraction { stands_for(result, read) and fare_alike(exam, read, score) }
  }

  if rounds_across(exam, score) { exact_text(score) } else { rounded_text(score) }
}

fn rounds_across(exam: Exam, score: Fraction) -> Bool {
  rounded = score.nearest_hundredth()
  range = exam.range()
    else return (rounded.compare(exam.cutoff) >= 0) != (score.compare(exam.cutoff) >= 0)

  // A score that equals the bottom reaches it but still falls short, so it's like neither side.
  rounded.compare(range.bottom) != score.compare(range.bottom)
    or (rounded.compare(range.top) >= 0) != (score.compare(range.top) >= 0)
}
