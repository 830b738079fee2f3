import ./reading { parse }

expect Fraction(264, 3).text() == "88"
expect Fraction(262, 3).text() == "87 1/3"
expect Fraction(-2, 3).text() == "−2/3"
expect Fraction(-5, 2).text() == "−2.5"
expect Fraction(8705, 100).text() == "87.05"
expect Fraction(0, 7).text() == "0"
expect Fraction(17_509, 200).text() == "87.545"
expect Fraction(90_001, 1000).text() == "90.001"
expect Fraction(-5, 8).text() == "−0.625"
expect Fraction(1, 16).text() == "1/16"

test "a value is written in decimals just when three places give it, with no zeros added" {
  for denominator in 1..=2000 {
    for numerator in [1, 3, 30, 999, 87_545] {
      written = Fraction(numerator, denominator).text()
      expect written.has('/') == (1000 * numerator % denominator != 0)
      if written.cut('.').1 is some(decimals) {
        expect 1 <= decimals.size <= 3 and not decimals.ends_with("0")
      }
    }
  }
}

expect Fraction(200, 3).rounded_text() == "66.67"
expect Fraction(15, 8).rounded_text() == "1.88"
expect Fraction(-1, 8).rounded_text() == "−0.13"
expect Fraction(-1, 1000).rounded_text() == "0.00"

test "what's written reads back as the same value" (numerator: u16, denominator: u16) {
  value = Fraction(numerator, Int(denominator) + 1)
  expect parse(value.text())?.compare(value) == 0
}

test "a negative score is written as the positive one is" (numerator: u16, denominator: u16) {
  (above, below) = (Int(numerator) + 1, Int(denominator) + 1)
  expect Fraction(-above, below).text() == "−{Fraction(above, below).text()}"
}

// This is the largest denominator that a score can have, and the only one that can't be typed.
expect Fraction(87_999_999, 1_000_000).text() == "87 999999/1000000"

test "an average is written to the nearest hundredth" (numerator: i32, denominator: u16) {
  (above, below) = (Int(numerator), Int(denominator) + 1)
  digits = Fraction(above, below).rounded_text().replace("−", "-").replace(".", "")
  hundredths = digits.to_int() else panic("those are digits")
  expect 2 * (hundredths * below - 100 * above).abs() <= below
}
