// Exact probabilities. Their denominators run to hundreds of digits, so they're big integers.
import big { Integer }

// Something happens in `ways` of `out_of` equally likely cases.
pub type Chance { pub readonly ways: Integer, pub readonly out_of: Integer, nearest_float: F64 }
  claim 0 <= @ways.value() <= @out_of.value() and @out_of.value() > 0

pub fn Chance.new(take ways: Integer, take out_of: Integer) -> Chance {
  proved require 0 <= ways.value() <= out_of.value() and out_of.value() > 0

  nearest_float = ways.divide_to_float(out_of) else panic("a chance is from 0 to 1")
  Chance { ways, out_of, nearest_float }
}

pub fn Chance.impossible() -> Chance { Chance(Integer.from_int(0), Integer.from_int(1)) }

pub spec fn is_less(a: Chance, b: Chance) -> Bool {
  opaque

  a.ways.value() * b.out_of.value() < b.ways.value() * a.out_of.value()
}

// Returns -1, 0 or 1, as this chance is less than, equal to or greater than the other.
pub fn Chance.compare(self, other: Chance) -> Int {
  claim (result < 0) == is_less(self, other)
  claim (result > 0) == is_less(other, self)

  if @out_of.compare(other.out_of) == 0 { return @ways.compare(other.ways) }
  @ways.mul(other.out_of).compare(other.ways.mul(@out_of))
}

pub fn Chance.is_impossible(self) -> Bool {
  claim result == (@ways.value() == 0)

  @ways.is_zero()
}

pub fn Chance.is_certain(self) -> Bool {
  claim result == (@ways.value() == @out_of.value())

  @ways.compare(@out_of) == 0
}

// It can happen, but less than one time in a hundred.
pub fn Chance.is_long_shot(self) -> Bool {
  not @is_impossible() and @ways.mul_int(100).compare(@out_of) < 0
}

// Returns the numerator and the denominator.
pub fn Chance.lowest_terms(self) -> (Integer, Integer) {
  divisor = @ways.magnitude.gcd(@out_of.magnitude).to_integer()
  (some(above), some(below)) = (@ways.div_rem_floor(divisor), @out_of.div_rem_floor(divisor))
    else panic("out_of is above zero, so the divisor is too")
  (above.quotient, below.quotient)
}

// This is for drawing. No plan is chosen by it.
pub fn Chance.to_float(self) -> F64 { @nearest_float }

// No whole number of parts in `whole` is nearer to the chance. A half is rounded up.
pub spec fn Chance.rounds_to(self, parts: Int, whole: Int) -> Bool {
  (ways, out_of) = (@ways.value(), @out_of.value())
  (2 * parts - 1) * out_of <= 2 * whole * ways < (2 * parts + 1) * out_of
}

fn Chance.parts_in(self, whole: Size) -> Int {
  claim @rounds_to(result, whole) and 0 <= result <= whole

  parts = @ways.mul_int(whole).div_rounded(@out_of, :half_up)?.to_int()
  parts else panic("a chance is from 0 to 1")
}

// Writes a percentage such as "80.8%". Only a certainty is "100%", and only an impossibility "0%".
pub fn Chance.text(self) -> Text {
  claim (result == "100%") == @is_certain()
  claim (result == "0%") == @is_impossible()
  claim if @rounds_to(0, 1000) and not @is_impossible() { result == "<0.1%" }
  claim if @rounds_to(1000, 1000) and not @is_certain() { result == ">99.9%" }
  claim every tenths in 1..1000 {
    if @rounds_to(tenths, 1000) { result == "{tenths / 10}.{tenths % 10}%" }
  }

  if @is_certain() { return "100%" }
  if @is_impossible() { return "0%" }
  match @parts_in(1000) {
    0 => "<0.1%"
    1000 => ">99.9%"
    tenths => "{tenths / 10}.{tenths % 10}%"
  }
}

// Writes a whole percentage with no sign, such as "81", to fit a square of the grid.
pub fn Chance.short_text(self) -> Text {
  claim (result == "100") == @is_certain()
  claim (result == "0") == @is_impossible()
  claim if @rounds_to(0, 100) and not @is_impossible() { result == "<1" }
  claim if @rounds_to(100, 100) and not @is_certain() { result == ">99" }
  claim every percent in 1..100 {
    if @rounds_to(percent, 100) { result == "{percent}" }
  }

  match @parts_in(100) {
    0 if not @is_impossible() => "<1"
    100 if not @is_certain() => ">99"
    percent => "{percent}"
  }
}
