import ./exam { Count, no_guesses, two_guesses, upsc }
import ./marking { Marking }
import ./reading { parse }
import ./tally { Percent }

expect exact_text(Fraction(264, 3)) == "88"
expect exact_text(Fraction(262, 3)) == "87 1/3"
expect exact_text(Fraction(-2, 3)) == "−2/3"
expect exact_text(Fraction(-5, 2)) == "−2.5"
expect exact_text(Fraction(8705, 100)) == "87.05"
expect exact_text(Fraction(0, 7)) == "0"
expect exact_text(Fraction(17_509, 200)) == "87.545"
expect exact_text(Fraction(90_001, 1000)) == "90.001"
expect exact_text(Fraction(-5, 8)) == "−0.625"
expect exact_text(Fraction(1, 16)) == "1/16"

test "a value is written in decimals just when three places give it, with no zeros added" {
  for denominator in 1..=2000 {
    for numerator in [1, 3, 30, 999, 87_545] {
      written = exact_text(Fraction(numerator, denominator))
      expect written.has('/') == (1000 * numerator % denominator != 0)
      if written.cut('.').1 is some(decimals) {
        expect 1 <= decimals.size <= 3 and not decimals.ends_with("0")
      }
    }
  }
}

expect rounded_text(Fraction(200, 3)) == "66.67"
expect rounded_text(Fraction(15, 8)) == "1.88"
expect rounded_text(Fraction(-1, 8)) == "−0.13"
expect rounded_text(Fraction(-1, 1000)) == "0.00"

test "what's written reads back as the same value" (numerator: u16, denominator: u16) {
  value = Fraction(numerator, Int(denominator) + 1)
  expect parse(exact_text(value))?.compare(value) == 0
}

test "a negative score is written as the positive one is" (numerator: u16, denominator: u16) {
  (above, below) = (Int(numerator) + 1, Int(denominator) + 1)
  expect exact_text(Fraction(-above, below)) == "−{exact_text(Fraction(above, below))}"
}

// This is the largest denominator that a score can have, and the only one that can't be typed.
expect exact_text(Fraction(87_999_999, 1_000_000)) == "87 999999/1000000"

test "rounded_text gives the nearest hundredth" (numerator: i32, denominator: u16) {
  (above, below) = (Int(numerator), Int(denominator) + 1)
  digits = rounded_text(Fraction(above, below)).replace("−", "-").replace(".", "")
  hundredths = digits.to_int() else panic("those are digits")
  expect 2 * (hundredths * below - 100 * above).abs() <= below
}

fn score_beside(score: Fraction, cutoff: Str, give_or_take: Str) -> Text {
  exam = Exam {
    ..two_guesses(0),
    cutoff: parse(cutoff) else panic("it's a number"),
    give_or_take: parse(give_or_take) else panic("it's a number"),
  }

  score_text(exam, score)
}

test score_beside {
  Fraction(256, 3), "88", "0"       => "85.33"
  Fraction(272, 3), "88", "0"       => "90.67"
  Fraction(88), "88", "0"           => "88.00"
  Fraction(-5, 8), "88", "0"        => "−0.63"

  // These are near the cutoff, and rounding leaves them on their own side of it.
  Fraction(200, 3), "66 2/3", "0"   => "66.67"
  Fraction(200, 3), "66.671", "0"   => "66.67"
  Fraction(256, 3), "85.33", "0"    => "85.33"
  Fraction(88_004, 1000), "88", "0" => "88.00"

  // These would be rounded up to the cutoff, or down from it.
  Fraction(200, 3), "66.67", "0"    => "66 2/3"
  Fraction(87_995, 1000), "88", "0" => "87.995"
  Fraction(-1, 1000), "0", "0"      => "−0.001"
  Fraction(256, 3), "85 1/3", "0"   => "85 1/3"
  Fraction(256, 3), "85.331", "0"   => "85 1/3"

  // With a range, it's the ends that count.
  Fraction(200, 3), "66.67", "1"    => "66.67"
  Fraction(200, 3), "65 2/3", "1"   => "66.67"
  Fraction(200, 3), "65.67", "1"    => "66 2/3"
  Fraction(256, 3), "84 1/3", "1"   => "85 1/3"
  Fraction(200, 3), "67 2/3", "1"   => "66 2/3"
  Fraction(200, 3), "67.67", "1"    => "66 2/3"
  Fraction(256, 3), "86.33", "1"    => "85 1/3"
  Fraction(-2, 3), "1/3", "1"       => "−2/3"
  Fraction(83), "88", "5"           => "83.00"
}

// Everything here is in three-thousandths of a mark, which hold both thirds and three decimals.
fn read_back(written: Str) -> Int {
  value = parse(written.replace("−", "")) else panic("it's a number")
  (if written.starts_with("−") { -3000 } else { 3000 }) * value.numerator / value.denominator
}

test "a score reads as it's judged, and is exact only where two decimals wouldn't" {
  cutoff = each(0, 15, 1000, 1002, 2000, 2010)
  either_way = each(0, 3, 1000, 2010)
  exam = Exam {
    ..two_guesses(0),
    cutoff: Fraction(cutoff, 3000).lowest_terms(),
    give_or_take: Fraction(either_way, 3000).lowest_terms(),
  }

  (bottom, top) = (cutoff - either_way, cutoff + either_way)
  for end in [bottom, top] {
    for score in end - 40..=end + 40 {
      value = Fraction(score, 3000)
      written = score_text(exam, value)
      [judged, as_written, as_rounded] = [
        score,
        read_back(written),
        read_back(rounded_text(value)),
      ].map(it => (it >= bottom, it >= top, it > bottom and either_way > 0))
        else panic("there are three")
      expect as_written == judged
      expect written == if as_rounded == judged { rounded_text(value) } else { exact_text(value) }
    }
  }
}

// An average can have more digits than the form would read.
fn read_finely(written: Str) -> Fraction {
  parts = written.replace("−", "").replace(".", " ").replace("/", " ").split(' ').list()
  value = match parts.filter_map(it => it.to_int()) {
    [whole] => Fraction(whole)
    [whole, decimals] if written.has('.') =>
      Fraction(whole).plus(Fraction(decimals, 10.pow(parts[1].size)))
    [above, below] => Fraction(above, below)
    [whole, above, below] => Fraction(whole * below + above, below)
    else => panic("it's a number")
  }

  if written.starts_with("−") { Fraction(-value.numerator, value.denominator) } else { value }
}

type Thousandths = Int where 1 <= it <= 999

test "the finest average reads as being on its own side of each cutoff that's near it" (
  marks: Thousandths,
  penalty: Thousandths,
  sure: Count,
  accuracy: Percent,
) {
  marking = Marking { marks: Fraction(1000 + marks, 1000), penalty: Fraction(penalty, 1000) }
  paper = Exam { ..upsc((sure, accuracy), (0, 50), (0, 30), 0), marking }
  average = paper.average(no_guesses)
  near = 1000 * average.numerator / average.denominator
  for thousandths in max(near - 10, 0)..=max(near + 10, 0) {
    cutoff = Fraction(thousandths, 1000)
    shown = read_finely(score_text(Exam { ..paper, cutoff }, average))
    expect (shown.compare(cutoff) >= 0) == (average.compare(cutoff) >= 0)
    expect shown.compare(average) == 0 or shown.compare(average.nearest_hundredth()) == 0
  }
}
