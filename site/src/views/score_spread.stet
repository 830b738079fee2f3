// The spread of scores for the selected plan, close up and from the worst to the best.
import ../histogram { Scale }
import ../landmark { Landmark }
import ../spread { Outcome }
import ../state/numbers
import ../state/results
import ../state/selection
import ../wording
import ../writing { score_text }
import ./chart { Chart, Overlay }

// The selected plan is drawn against the best average, or against the best chance if it is that.
live rival: Landmark? = [Landmark.best_average, :best_chance].first_where(
  it => it.outlook(results.advice).plan != selection.outlook.plan
)

live rival_scores: List<Outcome> = if @rival is some(rival) { results.scores_of(rival) } else { [] }
live scale = histogram.close_up(numbers.exam, selection.scores + @rival_scores)

pub view ScoreSpread() {
  var pointed_score: F64? = none
  live pointed: Outcome? = histogram.nearest(selection.scores, try @pointed_score)
  live summary = wording.target(numbers.exam, selection.outlook)

  <section class="panel" id="spread" class.ranged={numbers.range is not none}>
    <header>
      <h2>"Your possible scores"</h2>
      <span class="badge">{wording.plan_name(selection.outlook.plan)}</span>
    </header>
    <p class="readout" aria-live="polite">
      if @pointed is some(outcome) { {wording.outcome(numbers.exam, outcome)} } else { {@summary} }
    </p>
    <Chart
      label="The chance of each score"
      scores={@scale.axis}
      top={@scale.top}
      on.point={@pointed_score = value}
    >
      <Bars scale={@scale} pointed={@pointed?.right}/>
      if @rival is some(rival) { <RivalLine rival={rival}/> }
    </Chart>
    <ul class="legend">
      <li><i class="swatch clears"></i>"Clears"</li>
      if numbers.range is not none { <li><i class="swatch may-clear"></i>"May clear"</li> }
      <li><i class="swatch"></i>"Falls short"</li>
      if @rival is some(rival) {
        <li data-landmark={rival.name}><i class="stroke"></i>"{rival.label}, to compare"</li>
      }
    </ul>
    if selection.scores.size > 1 { <AllScores/> }
  </section>
}

view Bars(scale: Scale, pointed: Int? = none) {
  for bar in scale.bars(selection.scores) {
    <div
      class="bar"
      class.clears={bar.standing is :clears}
      class.may-clear={bar.standing is :may_clear(_)}
      class.pointed={pointed == bar.right}
      style.left="{bar.middle}%"
      style.width="{scale.bar_width}%"
      style.height="{bar.height.round_to(2)}%"
    ></div>
  }
}

view RivalLine(rival: Landmark) {
  live tops = @scale.bars(@rival_scores)

  <Overlay shown={rival} points={@tops.map(bar => "{bar.middle},{100.0 - bar.height}")}>
    for bar in @tops {
      <i class="dot" style.left="{bar.middle}%" style.bottom="{bar.height.round_to(2)}%"></i>
    }
  </Overlay>
}

view AllScores() {
  live whole = histogram.all_scores(numbers.exam, selection.scores)
  live from = max(@whole.axis.position(@scale.axis.low), 0.0)
  live to = min(@whole.axis.position(@scale.axis.high), 100.0)

  <div class="all-scores">
    <div class="strip" aria-hidden="true">
      <div class="window" style.left="{@from}%" style.right="{100.0 - @to}%"></div>
      <Bars scale={@whole}/>
    </div>
    if selection.scores.first() is some(worst) and selection.scores.last() is some(best) {
      <p class="note ends">
        <span>"At worst {score_text(numbers.exam, worst.score)}"</span>
        <span>"All scores"</span>
        <span>"At best {score_text(numbers.exam, best.score)}"</span>
      </p>
    }
  </div>
}
