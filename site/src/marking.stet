// How a paper is marked, and how many right answers it takes to clear a cutoff.
import ./fraction { Fraction }

// Three decimal places are more than any commission prints. The limit keeps a score inside an Int.
const finest_denominator = 1000

pub type Marks = Fraction
  where it.denominator <= finest_denominator and 0 < it.numerator <= 100 * it.denominator

// The share of a question's marks that a wrong answer loses.
pub type Penalty = Fraction
  where it.denominator <= finest_denominator and 0 <= it.numerator <= it.denominator

pub const max_cutoff = 10_000

pub type Cutoff = Fraction
  where it.denominator <= finest_denominator and 0 <= it.numerator <= max_cutoff * it.denominator

pub const max_give_or_take = 100

// How many marks the real cutoff may be from the expected one, either way.
pub type GiveOrTake = Cutoff where it.numerator <= max_give_or_take * it.denominator

pub data Marking { marks: Marks, penalty: Penalty }

// Claims count a score in parts of a mark, which are small enough for every score to be whole.
pub spec fn Marking.parts_in_a_mark(self) -> Int { @marks.denominator * @penalty.denominator }

pub spec fn Marking.parts_scored(self, right: Int, wrong: Int) -> Int {
  won = right * @marks.numerator * @penalty.denominator
  lost = wrong * @marks.numerator * @penalty.numerator
  won - lost
}

pub spec fn Marking.gives(self, score: Fraction, right: Int, wrong: Int) -> Bool {
  score.numerator == @parts_scored(right, wrong) and score.denominator == @parts_in_a_mark()
}

// The score is marks × (right − penalty × wrong).
pub fn Marking.score(self, right: Int, wrong: Int) -> Fraction {
  claim @gives(result, right, wrong)

  Fraction(
    @marks.numerator * (right * @penalty.denominator - wrong * @penalty.numerator),
    @marks.denominator * @penalty.denominator,
  )
}

// The rule for passing, with the denominators multiplied out. A score that equals the cutoff
// passes.
pub spec fn is_pass(marking: Marking, right: Int, wrong: Int, cutoff: Fraction) -> Bool {
  marking.parts_scored(right, wrong) * cutoff.denominator
    >= cutoff.numerator * marking.parts_in_a_mark()
}

pub fn Marking.clears(self, right: Int, wrong: Int, cutoff: Fraction) -> Bool {
  claim result == is_pass(self, right, wrong, cutoff)

  @score(right, wrong).compare(cutoff) >= 0
}

pub spec fn Marking.needs(self, needed: Int, attempted: Int, cutoff: Fraction) -> Bool {
  0 <= needed <= attempted + 1 and every right in 0..=attempted {
    (right >= needed) == is_pass(self, right, attempted - right, cutoff)
  }
}

// Returns the fewest right answers that clear the cutoff when the rest of those attempted are
// wrong. If no number does, that's one more than were attempted.
pub fn Marking.right_needed(self, attempted: Size, cutoff: Fraction) -> Int {
  claim @needs(result, attempted, cutoff)

  var low = 0, high = attempted + 1
  while low < high {
    // Fewer than `low` right answers fail, and `high` or more pass.
    invariant every right in 0..low { not is_pass(self, right, attempted - right, cutoff) }
    invariant every right in high..=attempted { is_pass(self, right, attempted - right, cutoff) }

    middle = (low + high) / 2
    if @clears(middle, attempted - middle, cutoff) { high = middle } else { low = middle + 1 }
  }

  low
}

// The accuracy, as a percentage, at which guessing neither gains nor loses marks on average.
pub fn Marking.break_even(self) -> Fraction {
  Fraction(100 * @penalty.numerator, @penalty.numerator + @penalty.denominator)
}
