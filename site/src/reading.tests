expect parse("2") == Fraction(2)
expect parse(" 87.54 ") == Fraction(4377, 50)
expect parse(".25") == Fraction(1, 4)
expect parse("88.") == Fraction(88)
expect parse("2 / 6") == Fraction(1, 3)
expect parse("66 2/3") == Fraction(200, 3)

test "0.33 isn't taken for a third" {
  typed = parse("0.33") else panic("it's a number")
  expect typed.compare(Fraction(1, 3)) == -1
}

test "text that isn't a number is refused" {
  text = each("", ".", "/", "1/", "/3", "1/0", "-1", "1.2.3", "1.5/2", "1 2", "1,5", "1e3", "two")
  expect parse(text) is none
}

expect parse("99999999999999999999") is none
expect parse("0.00000000000000000001") is none

type Places = Int where 1 <= it <= 6

test "a decimal is its digits over a power of ten" (wholes: u16, digits: u32, places: Places) {
  scale = 10.pow(places)
  decimals = (Int(digits) % scale).zero_pad(places)
  numerator = "{wholes}{decimals}".to_int() else panic("those are digits")
  expect parse("{wholes}.{decimals}")?.compare(Fraction(numerator, scale)) == 0
}

// A marking scheme is recognized by `==`, and the limit on a denominator is for its lowest terms.
test "equal numbers are read as the same fraction" (above: u8, below: u8, factor: u8) {
  (denominator, times) = (Int(below) + 1, Int(factor) + 1)
  value = parse("{above}/{denominator}") else panic("it's a number")
  expect parse("{times * above}/{times * denominator}") == value
}

test "no text makes the reader panic" (text: Text) { _ = parse(text) }
