// What the page knows. Everything that it shows is worked out from the exam.
import ./advice { advise }
import ./entries { Entries, Field, first_visit }
import ./grid { Grid }

pub var typed = first_visit()

// While a field can't be read, this stays at the last exam that could.
pub var exam = @typed.exam() else panic("the first entries are complete")

pub live is_stale = @typed.exam() is none
pub live grid = Grid(@exam)
pub live advice = advise(@grid)

pub fn enter(changes: [(Field, Text)]) {
  for (field, text) in changes { @typed.texts[field] = text }

  @exam = @typed.exam() else return
}
