// What's in the form, together with the exam that the results are for.
import ./entries { Entries, Field }
import ./exam { Exam }

// While a field can't be read, the worksheet is stale, and keeps the last exam that could.
pub type Worksheet {
  pub readonly typed: Entries,
  pub readonly exam: Exam,
  pub readonly is_stale: Bool,
}
  // Unless she's warned, the results are for the numbers in the form.
  claim @is_stale or @typed.spell(@exam)
  // She's warned just when a field is marked for her to correct.
  claim @is_stale == any field in Field.all { @typed.problem(field) is not none }

// Returns none if any field has a problem, since there's no earlier exam to keep.
pub fn Worksheet.of(typed: Entries) -> Worksheet? {
  claim (result is none) == (typed.exam() is none)
  claim if result is some(sheet) { identical(sheet.typed, typed) and not sheet.is_stale }

  Worksheet { typed, exam: try typed.exam(), is_stale: false }
}

pub fn Worksheet.enter(edit self, field: Field, text: Text) {
  claim @typed.text(field) == text
  claim every other: Field {
    other == field or @typed.text(other) == (old @typed).text(other)
  }

  claim if @is_stale { @exam == old @exam }

  @typed.texts[field] = text
  found = @typed.exam()
  @is_stale = found is none
  if found is some(exam) { @exam = exam }
}
