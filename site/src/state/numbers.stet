// The numbers in the form, and each way that she changes them. `enter` and `settle` mean what they
// do for a Worksheet.
import ../entries { Entries, Field }
import ../worksheet { Worksheet }
import ./link
import ./preview
import ./saved

var sheet = Worksheet.of(link.first_entries) else panic("the first entries are complete")

// This has a good number for each field. Unlike what's shown, it leaves out a finger's preview.
pub live used = @sheet.used

pub live sheet_shown = preview.applied_to(@sheet)
pub live typed = @sheet_shown.typed
pub live exam = @sheet_shown.exam
pub live range = @exam.range()
pub live is_stale = @sheet_shown.is_stale

// What she's typing may be on the way to a mistake, so it's saved, but isn't finished until
// `settle`.
pub fn enter(changes: [(Field, Text)]) {
  before_edit = @sheet.used
  for (field, text) in changes { @sheet.enter(field, text) }

  if @sheet.used == before_edit { return }

  // A damaged link's notice goes even if the save fails.
  if link.stand_in is not none { link.forget() }
  if saved.save_edit(before_edit, @sheet.used) { link.forget() }
}

// Call this when she has finished with a field, so that a later mistake there falls back on it.
pub fn settle() { @sheet.settle() }

// A slider or a button gives numbers that are already finished.
pub fn enter_and_settle(changes: [(Field, Text)]) {
  enter(changes)
  settle()
}

pub fn keep_preview() {
  change = copy preview.change else return
  preview.drop()
  enter_and_settle([change])
}

// Replaces the whole form, and saves nothing. Returns false if the entries aren't complete.
pub fn replace(entries: Entries) -> Bool {
  @sheet = Worksheet.of(entries) else return false
  link.forget()
  true
}
