// The chance of each number of right answers, found by counting.
//
// A question with an accuracy of 60% has 100 equally likely cases, and is right in 60 of them. So
// n independent questions have 100^n cases, and every chance is a whole number of those.
import big { Integer, power }
import ./chance { Chance }

part proofs/tally

pub type Percent = Int where 0 <= it <= 100

// In how many cases exactly `right` of the questions are right. The last is either right or wrong.
pub spec fn ways_exactly(accuracies: [Percent], right: Int) -> Int {
  claim 0 <= result <= power(100, accuracies.size)
  claim if right < 0 or right > accuracies.size { result == 0 }

  last = accuracies.last() else return if right == 0 { 1 } else { 0 }
  others = accuracies[..accuracies.size - 1]
  last * ways_exactly(others, right - 1) + (100 - last) * ways_exactly(others, right)
}

// For some questions, the number of cases in which none is right, one is right, and so on.
pub type Tally { pub readonly accuracies: List<Percent>, ways: List<Integer>, cases: Integer }
  claim @ways.size == @accuracies.size + 1
  claim every right, ways in @ways { ways.value() == ways_exactly(@accuracies, right) }
  claim @cases.value() == power(100, @accuracies.size)

pub fn Tally.new() -> Tally {
  claim result.accuracies.is_empty()

  Tally { accuracies: [], ways: [Integer.from_int(1)], cases: Integer.from_int(1) }
}

pub fn Tally.add_question(edit self, accuracy: Percent) {
  claim @accuracies == old @accuracies + [accuracy]

  var ways = List<Integer>()
  for right in 0..@ways.size + 1 {
    if_right = @ways_to_get(right - 1).mul_int(accuracy)
    if_wrong = @ways_to_get(right).mul_int(100 - accuracy)
    ways.push(if_right.add(if_wrong))
  }

  @accuracies.push(accuracy)
  @ways = ways
  @cases = @cases.mul_int(100)
}

// The accuracies of `count` questions of one kind.
pub spec fn repeated(accuracy: Percent, count: Int) -> [Percent] {
  claim result.size == max(count, 0)

  if count <= 0 { [] } else { repeated(accuracy, count - 1) + [accuracy] }
}

pub fn Tally.add_questions(edit self, accuracy: Percent, count: Size) {
  claim @accuracies == old @accuracies + repeated(accuracy, count)

  for _ in 0..count { @add_question(accuracy) }
}

fn Tally.ways_to_get(self, right: Int) -> Integer {
  claim result.value() == ways_exactly(@accuracies, right)

  @ways.get(right) else Integer.from_int(0)
}

pub fn Tally.chance_of(self, right: Int) -> Chance {
  claim result.ways.value() == ways_exactly(@accuracies, right)
  claim result.out_of.value() == power(100, @accuracies.size)

  Chance(@ways_to_get(right), @cases)
}

// The sum of `ways_exactly` for each number of right answers below `limit`.
pub spec fn ways_below(accuracies: [Percent], limit: Int) -> Int {
  claim result >= 0

  if limit <= 0 {
    0
  } else {
    ways_below(accuracies, limit - 1) + ways_exactly(accuracies, limit - 1)
  }
}

// Every case is counted once, so the chances total one.
pub proof fn counts_every_case(accuracies: [Percent]) {
  claim ways_below(accuracies, accuracies.size + 1) == power(100, accuracies.size)

  if accuracies.size > 0 {
    counts_every_case(accuracies[..accuracies.size - 1])
    split_ways_below(accuracies, accuracies.size + 1)
  }
}

// How many answers are right, in all the cases that `ways_below` counts.
pub spec fn right_answers_below(accuracies: [Percent], limit: Int) -> Int {
  if limit <= 0 { return 0 }
  right = limit - 1
  right_answers_below(accuracies, right) + right * ways_exactly(accuracies, right)
}

// The mean number of right answers is the sum of the accuracies.
pub proof fn counts_right_answers(accuracies: [Percent]) {
  claim 100 * right_answers_below(accuracies, accuracies.size + 1)
    == accuracies.sum() * power(100, accuracies.size)

  if accuracies.size > 0 {
    others = accuracies[..accuracies.size - 1]
    counts_right_answers(others)
    counts_every_case(others)
    split_right_answers(accuracies, accuracies.size + 1)
  }
}

// Questions with an accuracy of 100% are never short of being all right.
pub proof fn never_misses(count: Size, limit: Int) {
  claim if limit <= count { ways_below(repeated(100, count), limit) == 0 }

  if count > 0 {
    split_ways_below(repeated(100, count), limit)
    never_misses(count - 1, limit - 1)
  }
}

// A tally's running totals. With them, the chance of a target takes one product for each question
// that's added, where a new tally would take one for each pair of questions.
pub type Totals { pub readonly accuracies: List<Percent>, below: List<Integer>, cases: Integer }
  claim @below.size == @accuracies.size + 2
  claim every limit, ways in @below { ways.value() == ways_below(@accuracies, limit) }
  claim @cases.value() == power(100, @accuracies.size)

pub fn Tally.totals(self) -> Totals {
  claim result.accuracies == @accuracies

  var below: List<Integer> = [Integer.from_int(0)]
  for right, ways in @ways { below.push(below[right].add(ways)) }

  Totals { accuracies: @accuracies, below, cases: @cases }
}

// Returns the chance of at least `needed` right answers, among these questions and the others.
pub fn Totals.chance_of_at_least(self, needed: Int, others: Tally) -> Chance {
  spec all = @accuracies + others.accuracies
  claim result.out_of.value() == power(100, all.size)
  claim result.ways.value() == power(100, all.size) - ways_below(all, needed)

  var short = Integer.from_int(0)
  for right, ways in others.ways {
    invariant short.value() == ways_short(@accuracies, others.accuracies, needed, right)

    proof stops_at_every_case(@accuracies, needed - right)
    proof counts_every_case(@accuracies)

    // No case is below a negative limit, and every case is below a limit past the last.
    limit = (needed - right).clamp(0, @below.size - 1)
    short = short.add(ways.mul(@below[limit]))
  }

  proof joins(@accuracies, others.accuracies, needed)
  proof stops_at_every_case(all, needed)
  proof big.exponents_add(100, @accuracies.size, others.accuracies.size)
  cases = @cases.mul(others.cases)
  Chance(cases.sub(short), cases)
}

// How many more right answers it would take to have `needed`, added up over every case.
pub spec fn answers_short(accuracies: [Percent], needed: Int) -> Int {
  if needed <= 0 { return 0 }
  answers_short(accuracies, needed - 1) + ways_below(accuracies, needed)
}

// `answers_short` for a run of targets, from `first` up, each divided by `scale`. Adding a question
// takes only small products, and costs the run its first target.
pub type Shortfalls {
  pub readonly accuracies: List<Percent>,
  first: Int,
  short: List<Integer>,
  scale: Integer,
}
  claim every at, short in @short {
    short.value() * @scale.value() == answers_short(@accuracies, @first + at)
  }

pub fn Totals.shortfalls(self, first: Int, last: Int) -> Shortfalls {
  claim result.accuracies == @accuracies

  var short = List<Integer>(), total = Integer.from_int(0)
  for needed in min(first, 0)..last + 1 {
    invariant total.value() == answers_short(@accuracies, needed - 1)
    invariant short.size == max(needed - first, 0)
    invariant every at, done in short { done.value() == answers_short(@accuracies, first + at) }

    proof stops_at_every_case(@accuracies, needed)
    proof counts_every_case(@accuracies)
    total = total.add(@below[needed.clamp(0, @below.size - 1)])
    if needed >= first { short.push(total) }
  }

  Shortfalls { accuracies: @accuracies, first, short, scale: Integer.from_int(1) }
}

pub fn Shortfalls.add_question(edit self, accuracy: Percent) {
  claim @accuracies == old @accuracies + [accuracy]

  spec (before, after) = (@accuracies, @accuracies + [accuracy])
  prove every needed in @first..@first + @short.size + 1 {
    answers_short(after, needed)
      == accuracy * answers_short(before, needed - 1)
        + (100 - accuracy) * answers_short(before, needed)
  } by {
    split_answers_short(before, accuracy, needed)
  }

  // If the answer is certain either way, each count is just 100 times an old one. An exact cutoff
  // is very quick for such questions, and a range has to keep up with it.
  if accuracy is 0 | 100 {
    @scale = @scale.mul_int(100)
  } else {
    var short = List<Integer>()
    for at in 1..@short.size {
      short.push(@short[at - 1].mul_int(accuracy).add(@short[at].mul_int(100 - accuracy)))
    }

    @short = short
  }

  if accuracy > 0 { @first += 1 }
  @accuracies.push(accuracy)
}

// The target has to be in the run.
pub fn Shortfalls.of(self, needed: Int) -> Integer {
  claim result.value() == answers_short(@accuracies, needed)

  @short[needed - @first].mul(@scale)
}
