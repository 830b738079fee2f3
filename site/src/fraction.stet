// Exact fractions, which hold every mark, penalty, score and cutoff.

// A typed number may have this many digits in each of its parts, so that reading can't overflow.
const max_digits = 6

// A fraction needn't be in its lowest terms, so compare two with `compare`, and not with `==`.
pub data Fraction { numerator: Int, denominator: Int } where denominator > 0

pub fn Fraction.new(numerator: Int, denominator: Int = 1) -> Fraction {
  require denominator > 0

  Fraction { numerator, denominator }
}

pub spec fn is_below(a: Fraction, b: Fraction) -> Bool {
  opaque

  a.numerator * b.denominator < b.numerator * a.denominator
}

// Returns -1, 0 or 1, as this fraction is less than, equal to or greater than the other.
pub fn Fraction.compare(self, other: Fraction) -> Int {
  claim (result < 0) == is_below(self, other)
  claim (result > 0) == is_below(other, self)

  left = i128(@numerator) * other.denominator
  right = i128(other.numerator) * @denominator
  if left < right { -1 } else if left == right { 0 } else { 1 }
}

pub fn Fraction.plus(self, other: Fraction) -> Fraction {
  Fraction(
    @numerator * other.denominator + other.numerator * @denominator,
    @denominator * other.denominator,
  )
}

pub fn Fraction.lowest_terms(self) -> Fraction {
  var divisor = @denominator, rest = @numerator.abs()
  while rest > 0 { (divisor, rest) = (rest, divisor % rest) }

  Fraction(@numerator / divisor, @denominator / divisor)
}

pub fn Fraction.rounded_up(self) -> Int { @numerator.ceil_div(@denominator) }

pub fn Fraction.nearest_whole(self) -> Fraction {
  Fraction((2 * @numerator + @denominator).floor_div(2 * @denominator))
}

// This is for placing things on a chart. Nothing is decided by it.
pub fn Fraction.to_float(self) -> F64 { F64(@numerator) / F64(@denominator) }

// Writes the exact value, as in "88", "87.54", "−2/3" or "87 1/3".
pub fn Fraction.text(self) -> Text {
  Fraction { numerator, denominator } = @lowest_terms()
  sign = if numerator < 0 { "−" } else { "" }
  (whole, rest) = (numerator.abs() / denominator, numerator.abs() % denominator)
  if rest == 0 { return "{sign}{whole}" }
  if 10 % denominator == 0 { return "{sign}{whole}.{rest * 10 / denominator}" }
  if 100 % denominator == 0 {
    return "{sign}{whole}.{(rest * 100 / denominator).zero_pad(2)}"
  }

  if whole == 0 { "{sign}{rest}/{denominator}" } else { "{sign}{whole} {rest}/{denominator}" }
}

// Rounds to two decimal places. That suits an average, which is never compared with the cutoff.
pub fn Fraction.rounded_text(self) -> Text {
  hundredths = (200 * @numerator.abs() + @denominator) / (2 * @denominator)
  sign = if @numerator < 0 and hundredths > 0 { "−" } else { "" }
  "{sign}{hundredths / 100}.{(hundredths % 100).zero_pad(2)}"
}

// Reads a number that has no sign, such as "2", "2.5", ".25", "1/3" or "66 2/3".
pub fn parse(typed: Str) -> Fraction? {
  text = typed.trim()
  value = try if text.has('/') { parse_mixed(text) } else { parse_decimal(text) }
  value.lowest_terms()
}

fn parse_mixed(text: Str) -> Fraction? {
  (above, some(below)) = text.cut('/') else return none
  denominator = try parse_digits(below.trim())
  if denominator <= 0 { return none }
  (first, second) = above.trim().cut(' ')
  numerator = second else return Fraction(try parse_digits(first), denominator)
  Fraction(
    (try parse_digits(first)) * denominator + try parse_digits(numerator.trim()),
    denominator,
  )
}

fn parse_decimal(text: Str) -> Fraction? {
  (before, after) = text.cut('.')
  decimals = after else ""
  if decimals.is_empty() { return Fraction(try parse_digits(before)) }
  whole = if before.is_empty() { 0 } else { try parse_digits(before) }
  part = try parse_digits(decimals)
  scale = 10.pow(decimals.size)
  Fraction(whole * scale + part, scale)
}

fn parse_digits(text: Str) -> Int? {
  if text.size > max_digits { none } else { text.parse_digits(10) }
}
