import ./exam { upsc }
import ./presets { Example }

fn with_text(field: Field, text: Str) -> Entries {
  var entries = Example.borderline.entries()
  entries.set(field, text)
  entries
}

expect Example.borderline.entries().exam() == upsc((45, 95), (12, 50), (16, 27), 88)
expect with_text(:twos_accuracy, " 60 % ").exam()?.twos.accuracy == 60

test "each field takes its limits, and nothing beyond them" {
  (field, allowed, refused) = each(
    (Field.marks, "0.001", "0"),
    (Field.marks, "100", "100.5"),
    (Field.penalty, "0", "-1/3"),
    (Field.penalty, "1", "4/3"),
    (Field.penalty, "0.333", "0.3333"),
    (Field.cutoff, "0", ""),
    (Field.cutoff, "10000", "10001"),
    (Field.give_or_take, "0", ""),
    (Field.give_or_take, "100", "100.001"),
    (Field.give_or_take, "2 1/3", "-1"),
    (Field.give_or_take, "0.001", "0.0001"),
    (Field.sure, "200", "201"),
    (Field.sure, "0", "-1"),
    (Field.twos, "50", "51"),
    (Field.threes, "50", "2.5"),
    (Field.sure_accuracy, "100", "101"),
    (Field.threes_accuracy, "0", "33.3"),
  )

  expect with_text(field, allowed).exam() is not none
  expect with_text(field, refused).exam() is none
  expect Field.all.filter(it => with_text(field, refused).problem(it) is not none) == [field]
}

test "an exam is refused just when a field says why" (field: Field, number: u8, text: Text) {
  entries = with_text(field, each("{number}", "1/{number}", text))
  expect (entries.exam() is none) == (entries.problem(field) is not none)
}
