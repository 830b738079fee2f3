// Exact fractions, which hold every mark, penalty, score and cutoff.
import ./reading { stands_for }

part proofs/fraction

// A fraction needn't be in its lowest terms, so compare two with `compare`, and not with `==`.
pub data Fraction { numerator: Int, denominator: Int } where denominator > 0

pub fn Fraction.new(numerator: Int, denominator: Int = 1) -> Fraction {
  require denominator > 0

  Fraction { numerator, denominator }
}

pub spec fn Fraction.is_exactly(self, numerator: Int, denominator: Int) -> Bool {
  denominator > 0 and @numerator * denominator == numerator * @denominator
}

pub spec fn is_below(a: Fraction, b: Fraction) -> Bool {
  opaque

  a.numerator * b.denominator < b.numerator * a.denominator
}

// Returns -1, 0 or 1, as this fraction is less than, equal to or greater than the other.
pub fn Fraction.compare(self, other: Fraction) -> Int {
  claim (result < 0) == is_below(self, other)
  claim (result > 0) == is_below(other, self)

  left = i128(@numerator) * other.denominator
  right = i128(other.numerator) * @denominator
  if left < right { -1 } else if left == right { 0 } else { 1 }
}

pub fn Fraction.plus(self, other: Fraction) -> Fraction {
  Fraction(
    @numerator * other.denominator + other.numerator * @denominator,
    @denominator * other.denominator,
  )
}

pub fn Fraction.lowest_terms(self) -> Fraction {
  claim result.is_exactly(@numerator, @denominator) and result.denominator <= @denominator

  divisor = @numerator.gcd(@denominator)
  Fraction(@numerator / divisor, @denominator / divisor)
}

pub fn Fraction.rounded_up(self) -> Int { @numerator.ceil_div(@denominator) }

pub fn Fraction.nearest_whole(self) -> Fraction {
  claim result.denominator == 1
  claim -@denominator < 2 * (result.numerator * @denominator - @numerator) <= @denominator

  Fraction((2 * @numerator + @denominator).floor_div(2 * @denominator))
}

// A half goes away from zero.
pub fn Fraction.nearest_hundredth(self) -> Fraction {
  spec twice_the_rise = 2 * (result.numerator * @denominator - 100 * @numerator)
  claim result.denominator == 100
  claim if @numerator >= 0 { -@denominator < twice_the_rise <= @denominator }
  claim if @numerator < 0 { -@denominator <= twice_the_rise < @denominator }

  hundredths = (200 * @numerator.abs() + @denominator) / (2 * @denominator)
  Fraction(if @numerator < 0 { -hundredths } else { hundredths }, 100)
}

// This is for placing things on a chart. Nothing is decided by it.
pub fn Fraction.to_float(self) -> F64 { F64(@numerator) / F64(@denominator) }

// Writes the exact value, as in "88", "87.545", "−2/3" or "87 1/3".
pub fn Fraction.text(self) -> Text {
  // A cutoff, or a score that could reach one, reads back as just its own value.
  claim if 0 <= @numerator < 1_000_000 * @denominator and @denominator < 1_000_000 {
    stands_for(result, self)
  }

  Fraction { numerator, denominator } = @lowest_terms()
  sign = if numerator < 0 { "−" } else { "" }
  (whole, rest) = (numerator.abs() / denominator, numerator.abs() % denominator)
  proof each_form_is_exact(self, whole, rest, denominator)
  if rest == 0 { return "{sign}{whole}" }
  if 10 % denominator == 0 { return "{sign}{whole}.{rest * 10 / denominator}" }
  if 100 % denominator == 0 {
    return "{sign}{whole}.{(rest * 100 / denominator).zero_pad(2)}"
  }

  if 1000 % denominator == 0 {
    return "{sign}{whole}.{(rest * 1000 / denominator).zero_pad(3)}"
  }

  if whole == 0 { "{sign}{rest}/{denominator}" } else { "{sign}{whole} {rest}/{denominator}" }
}

// Rounds to two decimal places. For a score or an average, use `wording.score_text`.
pub fn Fraction.rounded_text(self) -> Text {
  claim if 0 <= @numerator < 999_999 * @denominator { stands_for(result, @nearest_hundredth()) }

  hundredths = @nearest_hundredth().numerator
  proof hundredths_are_exact(hundredths)
  sign = if hundredths < 0 { "−" } else { "" }
  "{sign}{hundredths.abs() / 100}.{(hundredths.abs() % 100).zero_pad(2)}"
}
