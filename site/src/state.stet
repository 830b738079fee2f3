// What the page knows. Everything that it shows is worked out from the exam.
import router
import storage
import ./advice { advise }
import ./entries { Entries, Field }
import ./exam { Plan }
import ./grid { Grid, Outlook }
import ./keeping
import ./landmark { Landmark }
import ./opening { Opening }
import ./spread { Outcome, Spread }
import ./worksheet { Worksheet }

// A landmark's plan moves as the numbers change, and a square's stays where it is.
pub type Choice = landmark(Landmark) | square(Plan)

// Only her own edits are saved, so looking at an example or a friend's link loses nothing.
live store = storage.slot("entries", Entries([]))
live saved: Entries? = if_complete(@store.value)

// The numbers that were saved before she edited an example, a link or another tab's form.
live earlier = storage.slot("earlier", List<Entries>())

var opened = Opening(linked_entries(), @saved)
var sheet = Worksheet.of(@opened.entries) else panic("the first entries are complete")

// What the form has in place of a damaged link's numbers, until she changes or replaces them.
pub live stand_in = @opened.stand_in

// A number that a finger is still sliding. It's shown, but stays out of her sheet and isn't saved.
var previewed: (Field, Text)? = none
live sheet_shown = with_preview(@sheet, @previewed)

pub live typed = @sheet_shown.typed
pub live exam = @sheet_shown.exam
pub live range = @exam.range()
pub live is_stale = @sheet_shown.is_stale

var choice = Choice.landmark(:best_chance)

// Her saved numbers, while the form is showing others.
pub live set_aside: Entries? = if @saved == @sheet.used { none } else { @saved }

live earlier_sets = @earlier.value.filter_map(if_complete)
pub live has_earlier = @earlier_sets.any(it => it != @saved)
pub live older = keeping.next_older(@saved, @earlier_sets, @sheet.used)

pub live grid = Grid(@exam)
pub live advice = advise(@grid)

pub live selected: Outlook = match @choice {
  :landmark(chosen) => chosen.outlook(@advice)
  :square(plan) => @grid.get(plan) else @advice.recommended
}

live landmark_spreads = Landmark.all.map(it => spread.possible(@grid, it.outlook(@advice).plan))
pub live selected_scores = spread.possible(@grid, @selected.plan).outcomes

// No proof follows a live value, so the page's tests check these after every event.
tested claim @is_stale or @typed.exam() == @grid.exam
tested claim @sheet_shown.used.exam() == @grid.exam

tested claim every shown in Landmark.all {
  spread_of(shown).exam == @grid.exam and spread_of(shown).plan == shown.outlook(@advice).plan
}

pub fn spread_of(shown: Landmark) -> Spread { @landmark_spreads[Int(shown)] }
pub fn scores_of(shown: Landmark) -> List<Outcome> { spread_of(shown).outcomes }

pub fn select(chosen: Choice) { @choice = chosen }

// A slider or a button gives finished numbers, which a later mistake falls back on.
pub fn enter(changes: [(Field, Text)]) {
  apply(changes)
  settle()
}

// What she's typing may be on the way to a mistake, so it isn't finished until `settle`.
pub fn type_in(field: Field, text: Text) { apply([(field, text)]) }

fn apply(changes: [(Field, Text)]) {
  edited = @sheet.used
  for (field, text) in changes { @sheet.enter(field, text) }

  if @sheet.used == edited { return }

  // A damaged link's notice goes even if the save fails.
  if @stand_in is not none { forget_link() }
  save_in_place_of(edited)
}

fn save_in_place_of(edited: Entries) {
  // A tab that was in the background may not have heard of another's save.
  @store.read_again()
  if @saved is some(latest) and latest != edited {
    @earlier.change(it => it = keeping.make_room(latest, it, edited))

    // She's told that the save failed, and keeps what she had.
    if @earlier.has_failed { return }
  }

  @store.set(@sheet.used)
  forget_link()
}

// Call this when she has finished with a field, so that a later mistake there falls back on it.
pub fn settle() { @sheet.settle() }

pub fn preview(field: Field, text: Text) { @previewed = (field, text) }

pub fn drop_preview() { @previewed = none }

pub fn keep_preview() {
  if @previewed.take() is some(change) { enter([change]) }
}

fn with_preview(take hers: Worksheet, change: (Field, Text)?) -> Worksheet {
  if change is some((field, text)) { hers.enter(field, text) }
  hers
}

// Replaces the whole form.
pub fn show(entries: Entries) {
  @sheet = Worksheet.of(entries) else return
  @choice = :landmark(:best_chance)
  forget_link()
}

fn if_complete(entries: Entries) -> Entries? {
  if entries.exam() is none { none } else { entries }
}

fn linked_entries() -> Entries? {
  named = Field.all.filter_map(field => (field, try router.query(field.name)))
  if named.is_empty() { none } else { Entries(named) }
}

// If the link stayed in the address, a reload would bring back its numbers or its notice.
fn forget_link() {
  @opened.stand_in = none
  if linked_entries() is not none { router.replace("?") }
}
