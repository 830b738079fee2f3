// The answer to the page's question, and the three plans that it weighed.
import ../landmark { Landmark }
import ../state
import ../wording

pub view Verdict() {
  <section class="verdict" id="verdict" aria-label="Advice">
    <div class="words" aria-live="polite">
      <h2>{wording.headline(state.exam, state.advice)}</h2>
      <p>{wording.instruction(state.exam, state.advice)}</p>
      if wording.trade_off(state.exam, state.advice) is some(trade_off) {
        <p class="muted">{trade_off}</p>
      }
    </div>
    <div class="plans">
      for shown in landmark.shown(state.advice) { <PlanCard shown={shown}/> }
    </div>
  </section>
}

// On a phone the form fills the screen, so this keeps the answer in sight while she edits it.
pub view VerdictLink() {
  <button
    class="primary verdict-link"
    disabled={state.is_stale}
    on.click={Window.scroll_to("verdict")}
  >
    if state.is_stale { "Correct the marked field." } else { "{wording.in_brief(state.advice)} ↓" }
  </button>
}

view PlanCard(shown: Landmark) {
  live outlook = shown.outlook(state.advice)

  <button
    class="plain plan"
    data-landmark={shown.name}
    aria-pressed={@outlook.plan == state.selected.plan}
    on.click={state.select(:landmark(shown))}
  >
    <span class="name"><span aria-hidden="true">"{shown.symbol} "</span>{shown.label}</span>
    <span class="chance"><b>{@outlook.chance.text()}</b>" to pass"</span>
    <span class="meter"><span style.width="{100.0 * @outlook.chance.to_float()}%"></span></span>
    if state.range is some(range) {
      <span class="at-ends">{wording.at_each_end(state.spread_of(shown), range)}</span>
    }
    <span class="attempts">{wording.plan_name(@outlook.plan)}</span>
    <span class="average">"Average {wording.score_text(state.exam, @outlook.average)}"</span>
  </button>
}
