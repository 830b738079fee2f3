// A calculator of how many doubtful questions to attempt, in an exam with negative marking.
import site
import ./fraction { Fraction }
import ./heatmap
import ./state/link
import ./state/numbers
import ./views/cutoff_moves { CutoffMoves }
import ./views/form { ExamForm }
import ./views/plan_grid { PlanGrid }
import ./views/score_spread { ScoreSpread }
import ./views/toolbar { Toolbar }
import ./views/verdict { Verdict, VerdictLink }
import ./views/workings { Workings }
import ./wording
import ./writing

// Scores and averages are rounded only by `score_text`, which is proved to mind her cutoff. What a
// guess is worth is neither, and the grid's squares have room only for whole numbers.
claim never uses writing.rounded_text except [writing.score_text, wording.guess_worth]
claim never uses Fraction.nearest_hundredth except [writing.score_text, wording.guess_worth]
claim never uses Fraction.nearest_whole except [heatmap.Measure.short_text]

// The built page works from any folder of any host.
const config = site.Config { base: "./" }

view Page() {
  <div class="page">
    <header class="masthead">
      <div class="options" aria-hidden="true">
        <span>"a"</span><span class="filled">"?"</span><span>"c"</span><span>"d"</span>
      </div>
      <hgroup>
        <h1>"Is guessing worth it?"</h1>
        <p>
          "How many doubtful questions to attempt under negative marking, for your best chance of clearing the cutoff."
        </p>
      </hgroup>
      <Toolbar/>
    </header>
    if link.stand_in is some(stand_in) {
      <p class="alert warning link-notice" role="alert">
        match stand_in {
          :own_numbers => "That link couldn’t be read, so these are your own numbers."
          :example => "That link couldn’t be read, so this is an example."
        }
      </p>
    }
    <main>
      <div class="inputs"><ExamForm/><VerdictLink/></div>
      <div class="results">
        if numbers.is_stale {
          <div class="stale-notice" role="status">
            <p class="alert warning">
              "Where a field is marked, these results use your earlier numbers. Correct it to update them."
            </p>
          </div>
        }
        <Verdict/>
        <div class="pair"><PlanGrid/><ScoreSpread/></div>
        <CutoffMoves/>
        <Workings/>
      </div>
    </main>
  </div>
}
