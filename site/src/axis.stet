// The scale of scores along the bottom of a chart. A position is a percentage of the chart's width.

const most_ticks = 8.0

pub data Axis { low: F64, high: F64 }

// Returns the shortest axis that has all the scores, with a margin at each end.
pub fn around(scores: [F64], margin: F64) -> Axis {
  Axis { low: (scores.min() else 0.0) - margin, high: (scores.max() else 0.0) + margin }
}

pub fn Axis.position(self, score: F64) -> F64 { 100.0 * (score - @low) / (@high - @low) }
pub fn Axis.score_at(self, position: F64) -> F64 { @low + position / 100.0 * (@high - @low) }
pub fn Axis.has(self, score: F64) -> Bool { @low <= score <= @high }

// Returns the round scores to label.
pub fn Axis.ticks(self) -> List<Int> {
  step = round_step((@high - @low) / most_ticks)
  var tick = step * ((@low / F64(step)).ceil().to_int() else panic("a score fits an Int"))
  var ticks = List<Int>()
  while F64(tick) <= @high {
    ticks.push(tick)
    tick += step
  }

  ticks
}

// Returns the first of 1, 2, 5, 10, 20, 50 and so on that's at least `least`.
pub fn round_step(least: F64) -> Int {
  var scale = 1
  loop {
    for digit in [1, 2, 5] {
      if F64(digit * scale) >= least { return digit * scale }
    }

    scale *= 10
  }
}

expect around([90.0, 82.0], 1.0).position(83.5) == 25.0
expect around([90.0, 82.0], 1.0).score_at(25.0) == 83.5
expect around([90.0, 82.0], 1.0).ticks() == [82, 84, 86, 88, 90]
expect around([-40.0, 120.0], 2.0).ticks() == [0, 50, 100]
