// The answer to the page's question, and the three plans that it weighed.
import ../landmark { Landmark }
import ../state/numbers
import ../state/results
import ../state/selection
import ../wording
import ../writing { score_text }

pub view Verdict() {
  <section class="verdict" id="verdict" aria-label="Advice">
    <div class="words" aria-live="polite">
      <h2>{wording.headline(numbers.exam, results.advice)}</h2>
      <p>{wording.instruction(numbers.exam, results.advice)}</p>
      if wording.trade_off(numbers.exam, results.advice) is some(trade_off) {
        <p class="muted">{trade_off}</p>
      }
    </div>
    <div class="plans">
      for shown in landmark.shown(results.advice) { <PlanCard shown={shown}/> }
    </div>
  </section>
}

// On a phone the form fills the screen, so this keeps the answer in sight while she edits it.
pub view VerdictLink() {
  <button
    class="primary verdict-link"
    disabled={numbers.is_stale}
    on.click={Window.scroll_to("verdict")}
  >
    if numbers.is_stale {
      "Correct the marked field."
    } else {
      "{wording.in_brief(results.advice)} ↓"
    }
  </button>
}

view PlanCard(shown: Landmark) {
  live outlook = shown.outlook(results.advice)

  <button
    class="plain plan"
    data-landmark={shown.name}
    aria-pressed={@outlook.plan == selection.outlook.plan}
    on.click={selection.select(:landmark(shown))}
  >
    <span class="name"><span aria-hidden="true">"{shown.symbol} "</span>{shown.label}</span>
    <span class="chance"><b>{@outlook.chance.text()}</b>" to pass"</span>
    <span class="meter"><span style.width="{100.0 * @outlook.chance.to_float()}%"></span></span>
    if numbers.range is some(range) {
      <span class="at-ends">{wording.at_each_end(results.spread_of(shown), range)}</span>
    }
    <span class="attempts">{wording.plan_name(@outlook.plan)}</span>
    <span class="average">"Average {score_text(numbers.exam, @outlook.average)}"</span>
  </button>
}
