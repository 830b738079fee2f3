// What's in the form, together with the exam that the results are for.
import ./entries { Entries, Field, same_texts_spell_alike }
import ./exam { Exam }

// `used` is what the results are for. While a field can't be read, the worksheet is stale, and that
// field's number comes from `settled`, which is what was used when she last finished with a field.
// So the "1" on the way to "1/" never stands in for it.
pub type Worksheet {
  pub readonly typed: Entries,
  pub readonly used: Entries,
  pub readonly exam: Exam,
  pub readonly is_stale: Bool,
  settled: Entries,
}
  // Unless she's warned, the results are for the numbers in the form.
  claim @is_stale or @typed.spell(@exam)
  // She's warned just when a field is marked for her to correct.
  claim @is_stale == any field in Field.all { @typed.problem(field) is not none }
  // Even then, they're for each field that can be read, and for her earlier number in the others.
  claim @used.spell(@exam)
  claim every field: Field {
    @used.text(field)
      == if @typed.problem(field) is none { @typed.text(field) } else { @settled.text(field) }
  }
  // There's always a number to use, and one to fall back on.
  claim every field: Field {
    @used.problem(field) is none and @settled.problem(field) is none
  }

// Returns none if any field has a problem, since there's no earlier number to use.
pub fn Worksheet.of(typed: Entries) -> Worksheet? {
  claim (result is none) == (typed.exam() is none)
  claim if result is some(sheet) { identical(sheet.typed, typed) and not sheet.is_stale }
  claim if result is some(sheet) { identical(sheet.settled, typed) }

  Worksheet { typed, used: typed, exam: try typed.exam(), is_stale: false, settled: typed }
}

pub fn Worksheet.enter(edit self, field: Field, text: Text) {
  claim @typed.text(field) == text
  claim every other: Field {
    other == field or @typed.text(other) == (old @typed).text(other)
  }

  claim identical(@settled, old @settled)
  claim never panics

  @typed.set(field, text)
  @used.set(field, if @typed.problem(field) is none { text } else { @settled.text(field) })
  @is_stale = @typed.exam() is none

  // A field's problem depends on its own text alone, and each text that's used had none.
  prove @used.problem(field) is none
  prove every other: Field { other == field or @used.problem(other) is none }
  @exam = @used.exam() else panic("each field that's used can be read")

  // No other field has gained or lost a problem. So if none has one, what's used is what's typed.
  prove every other: Field {
    other == field or (@typed.problem(other) is none) == ((old @typed).problem(other) is none)
  }

  prove every other: Field {
    @typed.problem(other) is not none or @used.text(other) == @typed.text(other)
  }

  proof same_texts_spell_alike(@used, @typed, @exam)
}

// She has finished with a field.
pub fn Worksheet.settle(edit self) {
  claim identical(self, Worksheet { ..old self, settled: old @used })

  @settled = @used
}
