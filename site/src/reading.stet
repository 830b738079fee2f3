// Reading a typed number as its exact value.
import ./fraction { Fraction }

part proofs/reading

// A typed number may have this many digits in each of its parts, so that reading can't overflow.
const max_digits = 6

// The numerator and denominator that a text stands for, or none if it isn't a number.
pub spec fn written_value(typed: [u8]) -> (Int, Int)? {
  text = typed.trim()
  if text.has('/') { mixed_value(text) } else { decimal_value(text) }
}

pub spec fn stands_for(text: [u8], value: Fraction) -> Bool {
  opaque

  written_value(text) is some((above, below)) and value.is_exactly(above, below)
}

// "66 2/3" is 66 wholes and 2 thirds, and "2/3" has no wholes.
spec fn mixed_value(text: [u8]) -> (Int, Int)? {
  (above, some(below)) = text.cut('/') else return none
  (first, second) = above.trim().cut(' ')
  wholes = if second is none { 0 } else { try digits_value(first) }
  parts = try digits_value(if second is some(rest) { rest.trim() } else { first })
  denominator = try digits_value(below.trim())
  if denominator == 0 { none } else { (wholes * denominator + parts, denominator) }
}

// "87.54" is 87 wholes and 54 hundredths. One side of the point may be empty, but not both.
spec fn decimal_value(text: [u8]) -> (Int, Int)? {
  (wholes, after) = text.cut('.')
  decimals = after else []
  if not (are_digits(wholes) and are_digits(decimals)) or wholes.size + decimals.size == 0 {
    return none
  }

  denominator = 10.power(decimals.size)
  (value_of_digits(wholes, 10) * denominator + value_of_digits(decimals, 10), denominator)
}

spec fn digits_value(text: [u8]) -> Int? {
  if text.size > 0 and are_digits(text) { value_of_digits(text, 10) } else { none }
}

spec fn are_digits(text: [u8]) -> Bool {
  text.size <= 6 and every byte in text { '0' <= byte <= '9' }
}

// These check `written_value` from the other side: whatever numbers she has in mind, the usual ways
// of writing them stand for just those numbers.
pub proof fn whole_number_is_itself(wholes: Int) {
  require 0 <= wholes < 1_000_000

  claim written_value("{wholes}") == some((wholes, 1))
}

pub proof fn fraction_is_itself(wholes: Int, above: Int, below: Int) {
  require 0 <= wholes < 1_000_000 and 0 <= above < 1_000_000 and 0 < below < 1_000_000

  claim written_value("{above}/{below}") == some((above, below))
  claim written_value("{wholes} {above}/{below}") == some((wholes * below + above, below))

  prints_as_digits(wholes)
  prints_as_digits(above)
  prints_as_digits(below)
  splits_at_the_slash("{above}", "{below}")
  splits_at_the_slash("{wholes} {above}", "{below}")
}

pub proof fn decimal_is_itself(wholes: Int, tenths: Int, hundredths: Int, thousandths: Int) {
  require 0 <= wholes < 1_000_000 and 0 <= tenths < 10 and 0 <= hundredths < 100
  require 0 <= thousandths < 1000

  claim written_value("{wholes}.{tenths}") == some((10 * wholes + tenths, 10))
  claim written_value("{wholes}.{hundredths.zero_pad(2)}") == some((100 * wholes + hundredths, 100))
  claim written_value("{wholes}.{thousandths.zero_pad(3)}")
    == some((1000 * wholes + thousandths, 1000))
}

// Nothing was read if there was no number, and otherwise its exact value was.
pub spec fn is_read_as(value: (Int, Int)?, found: Fraction?) -> Bool {
  (numerator, denominator) = value else return found is none
  found is some(fraction)
    and fraction.is_exactly(numerator, denominator)
    and fraction.denominator <= denominator
}

// Reads a number that has no sign, such as "2", "2.5", ".25", "1/3" or "66 2/3".
pub fn parse(typed: Str) -> Fraction? {
  claim is_read_as(written_value(typed), result)
  claim never panics

  text = typed.trim()
  value = try if text.has('/') { parse_mixed(text) } else { parse_decimal(text) }
  value.lowest_terms()
}

fn parse_mixed(text: Str) -> Fraction? {
  claim is_read_as(mixed_value(text), result)

  (above, some(below)) = text.cut('/') else return none
  denominator = try parse_digits(below.trim())
  if denominator <= 0 { return none }
  (first, second) = above.trim().cut(' ')
  numerator = second else return Fraction(try parse_digits(first), denominator)
  Fraction(
    (try parse_digits(first)) * denominator + try parse_digits(numerator.trim()),
    denominator,
  )
}

fn parse_decimal(text: Str) -> Fraction? {
  claim is_read_as(decimal_value(text), result)

  (before, after) = text.cut('.')
  decimals = after else ""
  if decimals.is_empty() { return Fraction(try parse_digits(before)) }
  whole = if before.is_empty() { 0 } else { try parse_digits(before) }
  part = try parse_digits(decimals)
  scale = 10.pow(decimals.size)
  Fraction(whole * scale + part, scale)
}

fn parse_digits(text: Str) -> Int? {
  claim result == digits_value(text)
  claim if result is some(value) { 0 <= value < 1_000_000 }

  if text.size > max_digits { none } else { text.parse_digits(10) }
}
