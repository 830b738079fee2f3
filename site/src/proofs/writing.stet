part of writing

import ../reading { decimal_is_itself, fraction_is_itself, whole_number_is_itself }

proof fn rescales(value: Fraction, whole: Int, rest: Int, below: Int, scale: Int) {
  require 0 <= rest < below and scale > 0 and value.is_exactly(whole * below + rest, below)

  spec parts = rest * scale / below
  claim 0 <= parts < scale
  claim if scale % below == 0 { value.is_exactly(scale * whole + parts, scale) }

  if scale % below == 0 { prove parts == rest * (scale / below) }
}

proof fn each_form_is_exact(value: Fraction, whole: Int, rest: Int, below: Int) {
  require 0 <= rest < below

  spec fits =
    0 <= whole < 1_000_000 and below < 1_000_000 and value.is_exactly(whole * below + rest, below)
  claim if fits and rest == 0 { stands_for("{whole}", value) }
  claim if fits and 10 % below == 0 { stands_for("{whole}.{rest * 10 / below}", value) }
  claim if fits and 100 % below == 0 {
    stands_for("{whole}.{(rest * 100 / below).zero_pad(2)}", value)
  }

  claim if fits and 1000 % below == 0 {
    stands_for("{whole}.{(rest * 1000 / below).zero_pad(3)}", value)
  }

  claim if fits and whole == 0 { stands_for("{rest}/{below}", value) }
  claim if fits { stands_for("{whole} {rest}/{below}", value) }

  if fits {
    rescales(value, whole, rest, below, 10)
    rescales(value, whole, rest, below, 100)
    rescales(value, whole, rest, below, 1000)
    whole_number_is_itself(whole)
    decimal_is_itself(whole, rest * 10 / below, rest * 100 / below, rest * 1000 / below)
    fraction_is_itself(whole, rest, below)
  }
}

proof fn hundredths_are_exact(count: Int) {
  spec fits = 0 <= count < 100_000_000
  claim if fits {
    stands_for("{count / 100}.{(count % 100).zero_pad(2)}", Fraction(count, 100))
  }

  if fits { decimal_is_itself(count / 100, 0, count % 100, 0) }
}
