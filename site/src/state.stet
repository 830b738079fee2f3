// What the page knows. Everything that it shows is worked out from the exam.
import ./advice { advise }
import ./entries { Entries, Field }
import ./exam { Plan }
import ./grid { Grid, Outlook }
import ./landmark { Landmark }
import ./presets { Example }
import ./spread { Outcome }

// A landmark's plan moves as the numbers change, and a square's stays where it is.
pub type Choice = landmark(Landmark) | square(Plan)

pub var typed = Example.borderline.entries()

// While a field can't be read, this stays at the last exam that could.
pub var exam = @typed.exam() else panic("the first entries are complete")

var choice = Choice.landmark(:best_chance)

pub live is_stale = @typed.exam() is none
pub live grid = Grid(@exam)
pub live advice = advise(@grid)

pub live selected: Outlook = match @choice {
  :landmark(chosen) => chosen.outlook(@advice)
  :square(plan) => @grid.get(plan) else @advice.recommended
}

live landmark_scores = Landmark.all.map(it => spread.possible(@exam, it.outlook(@advice).plan))
pub live selected_scores = spread.possible(@exam, @selected.plan)

pub fn scores_of(shown: Landmark) -> List<Outcome> { @landmark_scores[Int(shown)] }

pub fn select(chosen: Choice) { @choice = chosen }

pub fn enter(changes: [(Field, Text)]) {
  for (field, text) in changes { @typed.texts[field] = text }

  @exam = @typed.exam() else return
}

// Replaces the whole form.
pub fn show(entries: Entries) {
  @exam = entries.exam() else return
  @typed = entries
  @choice = :landmark(:best_chance)
}
