// The grid as it's drawn, with a figure and a shade for each plan.
import ./chance { is_less }
import ./exam { Count, Exam, Plan }
import ./fraction { is_below }
import ./grid { Grid, Outlook }
import ./writing { exact_text, score_text }

part proofs/heatmap

pub table Measure | label: Str {
  chance          | "Chance to pass"
  average         | "Average score"
}

// The shade runs from 0 for the worst plan to 1 for the best. A square has a step on an edge if it
// needs one more right answer than the square across that edge, which has one guess fewer.
pub data Square { plan: Plan, figure: Text, shade: F64, has_left_step: Bool, has_bottom_step: Bool }

// Among the chances, only a certain pass says "100", and only an impossible one says "0".
spec fn Square.shows(self, outlook: Outlook, measure: Measure) -> Bool {
  @plan == outlook.plan
    and if measure == :chance {
      @figure == outlook.chance.short_text()
        and (@figure == "100") == outlook.chance.is_certain()
        and (@figure == "0") == outlook.chance.is_impossible()
    }
}

spec fn Measure.is_worse(self, a: Outlook, b: Outlook) -> Bool {
  opaque

  if self == :chance { is_less(a.chance, b.chance) } else { is_below(a.average, b.average) }
}

spec fn Measure.is_lowest(self, outlook: Outlook, grid: Grid) -> Bool {
  grid.has(outlook) and every row in grid.rows {
    every other in row { not @is_worse(other, outlook) }
  }
}

spec fn Measure.is_highest(self, outlook: Outlook, grid: Grid) -> Bool {
  grid.has(outlook) and every row in grid.rows {
    every other in row { not @is_worse(outlook, other) }
  }
}

pub data Heatmap { rows: List<List<Square>>, lowest: Text, highest: Text }

pub fn Heatmap.new(grid: Grid, measure: Measure) -> Heatmap {
  // Each plan has a square, in its own place and with its own figure.
  claim result.rows.size == grid.rows.size
  claim every twos, row in result.rows {
    row.size == grid.rows[twos].size
      and every threes, square in row { square.shows(grid.rows[twos][threes], measure) }
  }

  // The legend runs from the worst plan's figure to the best's, however close the others are.
  claim any worst: Outlook {
    measure.is_lowest(worst, grid) and result.lowest == measure.text(grid.exam, worst)
  }

  claim any best: Outlook {
    measure.is_highest(best, grid) and result.highest == measure.text(grid.exam, best)
  }

  (lowest, highest) = extremes(grid, measure)
  (low, high) = (measure.amount(lowest), measure.amount(highest))
  rows = grid.rows.map(row => row.map(outlook => {
    Plan { twos, threes } = outlook.plan
    Square {
      plan: outlook.plan,
      figure: measure.short_text(outlook),
      shade: shade_of(measure.amount(outlook), low, high),
      has_left_step: threes > 0 and is_step(row[threes - 1], outlook),
      has_bottom_step: twos > 0 and is_step(grid.rows[twos - 1][threes], outlook),
    }
  }))

  Heatmap {
    rows,
    lowest: measure.text(grid.exam, lowest),
    highest: measure.text(grid.exam, highest),
  }
}

fn extremes(grid: Grid, measure: Measure) -> (Outlook, Outlook) {
  claim measure.is_lowest(result.0, grid) and measure.is_highest(result.1, grid)

  var lowest = grid.rows[0][0], highest = grid.rows[0][0]
  for row in grid.rows {
    for outlook in row {
      if measure.compare(outlook, lowest) < 0 { lowest = outlook }
      if measure.compare(outlook, highest) > 0 { highest = outlook }
    }
  }

  (lowest, highest)
}

fn Measure.compare(self, a: Outlook, b: Outlook) -> Int {
  claim (result < 0) == @is_worse(a, b) and (result > 0) == @is_worse(b, a)

  if self == :chance { a.chance.compare(b.chance) } else { a.average.compare(b.average) }
}

// Squaring spends most of the colour on the good plans, which are the ones that she'll compare.
fn shade_of(amount: F64, low: F64, high: F64) -> F64 {
  if high <= low { return 0.0 }
  height = (amount - low) / (high - low)
  height * height
}

// Where a plan has too few questions to pass at all, what it needs means nothing.
fn is_step(from: Outlook, to: Outlook) -> Bool {
  (some(before), some(after)) = (from.needed, to.needed) else return false
  after > before and not from.chance.is_impossible()
}

// This is only for shading, since a float can't tell a certainty from a near one.
fn Measure.amount(self, outlook: Outlook) -> F64 {
  if self == :chance { outlook.chance.to_float() } else { outlook.average.to_float() }
}

fn Measure.text(self, exam: Exam, outlook: Outlook) -> Text {
  if self == :chance { outlook.chance.text() } else { score_text(exam, outlook.average) }
}

fn Measure.short_text(self, outlook: Outlook) -> Text {
  if self == :chance {
    outlook.chance.short_text()
  } else {
    exact_text(outlook.average.nearest_whole())
  }
}

// Returns the plan that a key moves to, which is the same one at the grid's edge. Other keys give
// none.
pub fn after_key(exam: Exam, plan: Plan, key: Str) -> Plan? {
  var twos: Int = plan.twos, threes: Int = plan.threes
  match key {
    "ArrowUp" => twos += 1
    "ArrowDown" => twos -= 1
    "ArrowLeft" => threes -= 1
    "ArrowRight" => threes += 1
    "Home" => threes = 0
    "End" => threes = exam.threes.count
    else => return none
  }

  Plan { twos: twos.clamp(0, exam.twos.count), threes: threes.clamp(0, exam.threes.count) }
}
