// Where the bars of a spread go. Each measure is a percentage of the chart's width or height.
import ./axis { Axis }
import ./exam { Exam }
import ./spread { Outcome, Standing }

// A score with less chance than this would be drawn under a pixel high.
const least_visible_chance = 0.0005

// This leaves room above the tallest bar for the cutoff's label.
const headroom = 1.15

pub data Bar { key right: Int, middle: F64, height: F64, standing: Standing }

// `top` is the chance, from 0 to about 1, at the top of the chart.
pub data Scale { axis: Axis, top: F64, bar_width: F64 }

// Fits the scores that are likely enough to see, and the cutoff if any plan could reach it. A range
// is fitted whole if any plan could reach its bottom.
pub fn close_up(exam: Exam, outcomes: [Outcome]) -> Scale {
  likely = outcomes.filter(it => it.chance.to_float() >= least_visible_chance)
  var scores = likely.map(it => it.score.to_float())
  (lowest, highest) = if exam.range() is some(range) {
    (range.bottom, range.top)
  } else {
    (exam.cutoff, exam.cutoff)
  }

  if lowest.compare(exam.top_score()) <= 0 {
    scores.extend([lowest.to_float(), highest.to_float()])
  }

  fit(exam, scores, outcomes)
}

// Fits every score, however unlikely, for the strip under the close-up.
pub fn all_scores(exam: Exam, outcomes: [Outcome]) -> Scale {
  fit(exam, outcomes.map(it => it.score.to_float()), outcomes)
}

fn fit(exam: Exam, scores: [F64], outcomes: [Outcome]) -> Scale {
  // Neighbouring scores differ by one more right answer, and one fewer wrong.
  spacing = exam.marking.score(1, -1).to_float()
  fitted = axis.around(scores, spacing)
  tallest = outcomes.map(it => it.chance.to_float()).max() else 1.0
  Scale {
    axis: fitted,
    top: headroom * tallest,
    bar_width: 82.0 * spacing / (fitted.high - fitted.low),
  }
}

pub fn Scale.height(self, chance: F64) -> F64 { 100.0 * chance / @top }

pub fn Scale.bars(self, outcomes: [Outcome]) -> List<Bar> {
  outcomes.filter(it => @axis.has(it.score.to_float())).map(it => Bar {
    right: it.right,
    middle: @axis.position(it.score.to_float()),
    height: @height(it.chance.to_float()),
    standing: it.standing,
  })
}

pub fn nearest(outcomes: [Outcome], score: F64) -> Outcome? {
  outcomes.min_by(it => (it.score.to_float() - score).abs())
}
