// What the page assumes, and the exact figures behind the selected plan's chart.
import fields
import extra/data_table
import ../state/numbers
import ../state/selection
import ../wording
import ../writing { exact_text, range_text, score_text }

data Row {
  right: Int,
  wrong: Int,
  score: Text,
  exactly: Text,
  chance: Text,
  or_better: Text,
  result: Text,
}

Row is fields.Fields

// This many pixels fit "May clear (>99.9%)".
const share_width = 180

// A count of answers needs little room, which leaves a desktop enough for all seven columns.
const count_width = 72

// The table's usual column cuts off a score with more characters than this.
const most_score_characters = 10

// This many pixels fit "−29999 999999/1000000".
const long_score_width = 190

pub view Workings() {
  var shows_figures = false

  <section class="panel" id="workings">
    <header>
      <h2>"How it’s worked out"</h2>
      <button
        class="small"
        aria-expanded={@shows_figures}
        on.click={@shows_figures = not @shows_figures}
      >
        if @shows_figures { "Hide the exact figures" } else { "Show the exact figures" }
      </button>
    </header>
    <div class="points">
      <p class="note">
        <strong>"Scores are exact. "</strong>
        "A third stays a third, so 66 2/3 doesn’t clear a cutoff of 66.67. A score that equals the cutoff does."
      </p>
      <p class="note">
        <strong>"Nothing is simulated. "</strong>
        "Every way that your answers could fall is counted, so the chances total exactly one."
      </p>
      if numbers.range is some(range) {
        <p class="note">
          <strong>"The cutoff could be anywhere in your range. "</strong>
          "A score inside {range_text(range)} clears the share of it that lies below, so each chance is an average over the whole range."
        </p>
      }
      <p class="note">
        <strong>"Your accuracy is taken on trust. "</strong>
        "Each answer is treated as independent of the others. A hard paper can drag them all down together, so try a lower accuracy too."
      </p>
    </div>
    if @shows_figures {
      <ExactChance/>
      <ScoreTable/>
    }
  </section>
}

view ExactChance() {
  // Over a range, the denominator isn't a number of cases, so there's no reason to keep it.
  live chance = selection.outlook.chance
  live terms = if numbers.range is none {
    (@chance.ways, @chance.out_of)
  } else {
    @chance.lowest_terms()
  }

  <p>
    "{wording.plan_name(selection.outlook.plan)}: the chance of reaching {wording.her_cutoff(numbers.exam)} is exactly"
  </p>
  <p class="exact">
    <code>"{@terms.0}"</code>
    <span class="sr-only">" out of "</span>
    <code>"{@terms.1}"</code>
  </p>
}

fn width_for(scores: [Text]) -> data_table.Width? {
  if scores.any(it => it.char_count() > most_score_characters) { long_score_width } else { none }
}

view ScoreTable() {
  live rows = selection.scores.reversed().map(it => Row {
    right: it.right,
    wrong: it.wrong,
    score: score_text(numbers.exam, it.score),
    exactly: exact_text(it.score),
    chance: it.chance.text(),
    or_better: it.or_better.text(),
    result: wording.standing(it.standing),
  })

  live columns = [
    data_table.column("right", "Right", sortable: false, width: count_width),
    data_table.column("wrong", "Wrong", sortable: false, width: count_width),
    data_table.column(
      "score",
      "Score",
      sortable: false,
      width: width_for(@rows.map(it => it.score)),
      numeric: true,
    ),
    data_table.column(
      "exactly",
      "Exactly",
      sortable: false,
      width: width_for(@rows.map(it => it.exactly)),
      numeric: true,
    ),
    data_table.column("chance", "Chance", sortable: false, numeric: true),
    data_table.column("or_better", "This or better", sortable: false, numeric: true),
    data_table.column(
      "result",
      "Result",
      sortable: false,
      width: if numbers.range is none { none } else { share_width },
    ),
  ]

  live table = data_table.table(@rows, row => "{row.right}", @columns, is_paged: false)

  <data_table.Table
    table={@table}
    label="Every possible score"
    cards={false}
    class="figures"
    style.max-height="24rem"
  />
}
