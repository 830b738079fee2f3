// Exact fractions, which hold every mark, penalty, score and cutoff. reading.stet reads one from
// text, and writing.stet writes one.

// A fraction needn't be in its lowest terms, so compare two with `compare`, and not with `==`.
pub data Fraction { numerator: Int, denominator: Int } where denominator > 0

pub fn Fraction.new(numerator: Int, denominator: Int = 1) -> Fraction {
  require denominator > 0

  Fraction { numerator, denominator }
}

pub spec fn Fraction.is_exactly(self, numerator: Int, denominator: Int) -> Bool {
  denominator > 0 and @numerator * denominator == numerator * @denominator
}

pub spec fn is_below(a: Fraction, b: Fraction) -> Bool {
  opaque

  a.numerator * b.denominator < b.numerator * a.denominator
}

// Returns -1, 0 or 1, as this fraction is less than, equal to or greater than the other.
pub fn Fraction.compare(self, other: Fraction) -> Int {
  claim (result < 0) == is_below(self, other)
  claim (result > 0) == is_below(other, self)

  left = i128(@numerator) * other.denominator
  right = i128(other.numerator) * @denominator
  if left < right { -1 } else if left == right { 0 } else { 1 }
}

pub fn Fraction.plus(self, other: Fraction) -> Fraction {
  Fraction(
    @numerator * other.denominator + other.numerator * @denominator,
    @denominator * other.denominator,
  )
}

pub fn Fraction.lowest_terms(self) -> Fraction {
  claim result.is_exactly(@numerator, @denominator) and result.denominator <= @denominator

  divisor = @numerator.gcd(@denominator)
  Fraction(@numerator / divisor, @denominator / divisor)
}

pub fn Fraction.rounded_up(self) -> Int { @numerator.ceil_div(@denominator) }

pub fn Fraction.nearest_whole(self) -> Fraction {
  claim result.denominator == 1
  claim -@denominator < 2 * (result.numerator * @denominator - @numerator) <= @denominator

  Fraction((2 * @numerator + @denominator).floor_div(2 * @denominator))
}

// A half goes away from zero.
pub fn Fraction.nearest_hundredth(self) -> Fraction {
  spec twice_the_rise = 2 * (result.numerator * @denominator - 100 * @numerator)
  claim result.denominator == 100
  claim if @numerator >= 0 { -@denominator < twice_the_rise <= @denominator }
  claim if @numerator < 0 { -@denominator <= twice_the_rise < @denominator }

  hundredths = (200 * @numerator.abs() + @denominator) / (2 * @denominator)
  Fraction(if @numerator < 0 { -hundredths } else { hundredths }, 100)
}

// This is for placing things on a chart. Nothing is decided by it.
pub fn Fraction.to_float(self) -> F64 { F64(@numerator) / F64(@denominator) }
