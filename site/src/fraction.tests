expect parse("2") == Fraction(2)
expect parse(" 87.54 ") == Fraction(4377, 50)
expect parse(".25") == Fraction(1, 4)
expect parse("88.") == Fraction(88)
expect parse("2 / 6") == Fraction(1, 3)
expect parse("66 2/3") == Fraction(200, 3)

test "0.33 isn't taken for a third" {
  typed = parse("0.33") else panic("it's a number")
  expect typed.compare(Fraction(1, 3)) == -1
}

test "text that isn't a number is refused" {
  text = each("", ".", "/", "1/", "/3", "1/0", "-1", "1.2.3", "1.5/2", "1 2", "1,5", "1e3", "two")
  expect parse(text) is none
}

expect parse("99999999999999999999") is none
expect parse("0.00000000000000000001") is none

type Places = Int where 1 <= it <= 6

test "a decimal is its digits over a power of ten" (wholes: u16, digits: u32, places: Places) {
  scale = 10.pow(places)
  decimals = (Int(digits) % scale).zero_pad(places)
  numerator = "{wholes}{decimals}".to_int() else panic("those are digits")
  expect parse("{wholes}.{decimals}")?.compare(Fraction(numerator, scale)) == 0
}

// A marking scheme is recognized by `==`, and the limit on a denominator is for its lowest terms.
test "equal numbers are read as the same fraction" (above: u8, below: u8, factor: u8) {
  (denominator, times) = (Int(below) + 1, Int(factor) + 1)
  value = parse("{above}/{denominator}") else panic("it's a number")
  expect parse("{times * above}/{times * denominator}") == value
}

test "no text makes the reader panic" (text: Text) { _ = parse(text) }

expect Fraction(264, 3).text() == "88"
expect Fraction(262, 3).text() == "87 1/3"
expect Fraction(-2, 3).text() == "−2/3"
expect Fraction(-5, 2).text() == "−2.5"
expect Fraction(8705, 100).text() == "87.05"
expect Fraction(0, 7).text() == "0"
expect Fraction(17_509, 200).text() == "87.545"
expect Fraction(90_001, 1000).text() == "90.001"
expect Fraction(-5, 8).text() == "−0.625"
expect Fraction(1, 16).text() == "1/16"

test "a value is written in decimals just when three places give it, with no zeros added" {
  for denominator in 1..=2000 {
    for numerator in [1, 3, 30, 999, 87_545] {
      written = Fraction(numerator, denominator).text()
      expect written.has('/') == (1000 * numerator % denominator != 0)
      if written.cut('.').1 is some(decimals) {
        expect 1 <= decimals.size <= 3 and not decimals.ends_with("0")
      }
    }
  }
}

expect Fraction(200, 3).rounded_text() == "66.67"
expect Fraction(15, 8).rounded_text() == "1.88"
expect Fraction(-1, 8).rounded_text() == "−0.13"
expect Fraction(-1, 1000).rounded_text() == "0.00"

test "what's written reads back as the same value" (numerator: u16, denominator: u16) {
  value = Fraction(numerator, Int(denominator) + 1)
  expect parse(value.text())?.compare(value) == 0
}

test "a negative score is written as the positive one is" (numerator: u16, denominator: u16) {
  (above, below) = (Int(numerator) + 1, Int(denominator) + 1)
  expect Fraction(-above, below).text() == "−{Fraction(above, below).text()}"
}

// This is the largest denominator that a score can have, and the only one that can't be typed.
expect Fraction(87_999_999, 1_000_000).text() == "87 999999/1000000"

test "an average is written to the nearest hundredth" (numerator: i32, denominator: u16) {
  (above, below) = (Int(numerator), Int(denominator) + 1)
  digits = Fraction(above, below).rounded_text().replace("−", "-").replace(".", "")
  hundredths = digits.to_int() else panic("those are digits")
  expect 2 * (hundredths * below - 100 * above).abs() <= below
}
