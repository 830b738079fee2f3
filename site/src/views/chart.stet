// The frame of a chart that has scores along the bottom, chances up the side, and the cutoff's
// line, or her range's band.
import ../axis { Axis, round_step }
import ../fraction { Fraction }
import ../landmark { Landmark }
import ../range { Range }
import ../state/numbers
import ../state/selection
import ../writing { exact_text }

// `top` is the chance at the top edge. `on.point` gets the score under the pointer, or none once
// that leaves. A finger leaves as soon as it's lifted, so its last score is kept until the plan or
// the numbers change.
pub view Chart(label: Str, scores: Axis, top: F64, on.point: F64?, children: view()) {
  live step = round_step(20.0 * top)

  task forget_point {
    restart on numbers.exam, selection.outlook.plan

    on.point(none)
  }

  fn point(event: PointerEvent) {
    on.point(scores.score_at((100.0 * event.x / event.width).clamp(0.0, 100.0)))
  }

  <div
    class="chart"
    role="img"
    aria-label={label}
    on.pointerdown={point(event)}
    on.pointermove={point(event)}
    on.pointerleave={if not event.touch { on.point(none) }}
  >
    for percent in 0..=100 if percent % @step == 0 and F64(percent) <= 100.0 * top {
      <div class="level" style.bottom="{F64(percent) / top}%"><span>"{percent}%"</span></div>
    }
    for tick in scores.ticks() {
      <span class="tick" style.left="{scores.position(F64(tick))}%">
        {exact_text(Fraction(tick))}
      </span>
    }
    if numbers.range is some(range) { <Band range={range} scores={scores}/> }
    children()
    if numbers.range is none {
      <CutoffLine position={scores.position(numbers.exam.cutoff.to_float())}/>
    }
  </div>
}

// A plan's line over a chart, in its landmark's colour. Each point is a percentage across and down.
pub view Overlay(shown: Landmark, points: [Text], children: view() = view() {}) {
  <div class="overlay" data-landmark={shown.name}>
    <svg viewBox="0 0 100 100" preserveAspectRatio="none" aria-hidden="true">
      <polyline points={points.join(" ")}/>
    </svg>
    children()
  </div>
}

view CutoffLine(position: F64) {
  <div
    class="cutoff"
    class.late={position > 60.0}
    class.beyond={position > 100.0}
    style.left="{min(position, 100.0)}%"
  >
    <span>
      "Cutoff {exact_text(numbers.exam.cutoff)}"
      if position > 100.0 { " →" }
    </span>
  </div>
}

// The labels stand at the band's ends. If it's too narrow for them, they spill over on either side
// in proportion to the room that's there, so they neither meet nor leave the chart.
view Band(range: Range, scores: Axis) {
  live from = min(scores.position(range.bottom.to_float()), 100.0)
  live to = min(scores.position(range.top.to_float()), 100.0)
  live runs_off = not scores.has(range.top.to_float())

  if @from < 100.0 {
    <div
      class="band"
      class.beyond={@runs_off}
      style.left="{@from}%"
      style.width="{@to - @from}%"
    ></div>
  }
  <div class="band-labels">
    <i style.flex-grow={@from}></i>
    <p style.min-width="{@to - @from}%">
      <span>"Cutoff {exact_text(range.bottom)}"</span>
      " "
      <span>
        "to {exact_text(range.top)}"
        if @runs_off { " →" }
      </span>
    </p>
    <i style.flex-grow={100.0 - @to}></i>
  </div>
}
