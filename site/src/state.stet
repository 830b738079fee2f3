// What the page knows. Everything that it shows is worked out from the exam.
import ./advice { advise }
import ./entries { Entries, Field }
import ./exam { Plan }
import ./grid { Grid, Outlook }
import ./keeping
import ./landmark { Landmark }
import ./spread { Outcome, Spread }
import ./state/link
import ./state/saved
import ./worksheet { Worksheet }

// A landmark's plan moves as the numbers change, and a square's stays where it is.
pub type Choice = landmark(Landmark) | square(Plan)

var sheet = Worksheet.of(link.first_entries) else panic("the first entries are complete")

// A number that a finger is still sliding. It's shown, but stays out of her sheet and isn't saved.
var previewed: (Field, Text)? = none
live sheet_shown = with_preview(@sheet, @previewed)

pub live typed = @sheet_shown.typed
pub live exam = @sheet_shown.exam
pub live range = @exam.range()
pub live is_stale = @sheet_shown.is_stale

var choice = Choice.landmark(:best_chance)

// Her saved numbers, while the form is showing others.
pub live set_aside: Entries? = if saved.latest == @sheet.used { none } else { saved.latest }

pub live has_earlier = saved.earlier_sets.any(it => it != saved.latest)
pub live older = keeping.next_older(saved.latest, saved.earlier_sets, @sheet.used)

pub live grid = Grid(@exam)
pub live advice = advise(@grid)

pub live selected: Outlook = match @choice {
  :landmark(chosen) => chosen.outlook(@advice)
  :square(plan) => @grid.get(plan) else @advice.recommended
}

live landmark_spreads = Landmark.all.map(it => spread.possible(@grid, it.outlook(@advice).plan))
pub live selected_scores = spread.possible(@grid, @selected.plan).outcomes

// No proof follows a live value, so the page's tests check these after every event.
tested claim @is_stale or @typed.exam() == @grid.exam
tested claim @sheet_shown.used.exam() == @grid.exam

tested claim every shown in Landmark.all {
  spread_of(shown).exam == @grid.exam and spread_of(shown).plan == shown.outlook(@advice).plan
}

pub fn spread_of(shown: Landmark) -> Spread { @landmark_spreads[Int(shown)] }
pub fn scores_of(shown: Landmark) -> List<Outcome> { spread_of(shown).outcomes }

pub fn select(chosen: Choice) { @choice = chosen }

// A slider or a button gives finished numbers, which a later mistake falls back on.
pub fn enter(changes: [(Field, Text)]) {
  apply(changes)
  settle()
}

// What she's typing may be on the way to a mistake, so it isn't finished until `settle`.
pub fn type_in(field: Field, text: Text) { apply([(field, text)]) }

fn apply(changes: [(Field, Text)]) {
  before_edit = @sheet.used
  for (field, text) in changes { @sheet.enter(field, text) }

  if @sheet.used == before_edit { return }

  // A damaged link's notice goes even if the save fails.
  if link.stand_in is not none { link.forget() }
  if saved.save_edit(before_edit, @sheet.used) { link.forget() }
}

// Call this when she has finished with a field, so that a later mistake there falls back on it.
pub fn settle() { @sheet.settle() }

pub fn preview(field: Field, text: Text) { @previewed = (field, text) }

pub fn drop_preview() { @previewed = none }

pub fn keep_preview() {
  if @previewed.take() is some(change) { enter([change]) }
}

fn with_preview(take hers: Worksheet, change: (Field, Text)?) -> Worksheet {
  if change is some((field, text)) { hers.enter(field, text) }
  hers
}

// Replaces the whole form.
pub fn show(entries: Entries) {
  @sheet = Worksheet.of(entries) else return
  @choice = :landmark(:best_chance)
  link.forget()
}
