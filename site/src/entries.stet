// What's typed in the form, and how it's read as an exam.
import json { Json }
import ./exam { Count, Exam, Pile, max_doubtful, max_sure }
import ./fraction { Fraction }
import ./marking { Cutoff, GiveOrTake, Marking, Marks, Penalty }
import ./reading { stands_for, written_value }
import ./tally { Percent }

// A link has the fields in this order. It may leave out give_or_take, so that mustn't come last, or
// a link that was cut short could lose its range and still look whole.
pub table Field   | label: Str {
  marks           | "Marks per question"
  penalty         | "Penalty"
  cutoff          | "Expected cutoff"
  give_or_take    | "Give or take"
  sure            | "Sure questions"
  sure_accuracy   | "Sure accuracy"
  twos            | "Two-option questions"
  twos_accuracy   | "Two-option accuracy"
  threes          | "Three-option questions"
  threes_accuracy | "Three-option accuracy"
}

// The text is kept as it was typed, so that a number that's half written stays in its field.
//
// Older links and saved numbers have no give or take. It's kept apart from the other texts so that
// they get its default, and so that a tab with the older page can still read what this one saves.
pub data Entries { texts: Map<Field, Text>, give_or_take: Text = "0" }
pub Entries is Json

pub fn Entries.new(pairs: [(Field, Text)]) -> Entries {
  var entries = Entries { texts: Map() }
  for (field, text) in pairs { entries.set(field, text) }

  entries
}

pub fn Entries.text(self, field: Field) -> Text {
  if field == :give_or_take { @give_or_take } else { @texts.get(field) else "" }
}

pub fn Entries.set(edit self, field: Field, text: Text) {
  if field == :give_or_take { @give_or_take = text } else { @texts[field] = text }
}

// Writes the entries as the query of a link.
pub fn Entries.query(self) -> Text {
  Field.all.map(field => "{field.name}={@text(field).trim().percent_encode()}").join("&")
}

// Each of the exam's numbers is exactly what's written in its own field.
pub spec fn Entries.spell(self, exam: Exam) -> Bool {
  @has_value(:marks, exam.marking.marks)
    and @has_value(:penalty, exam.marking.penalty)
    and @has_value(:cutoff, exam.cutoff)
    and @has_value(:give_or_take, exam.give_or_take)
    and @has_pile(:sure, :sure_accuracy, exam.sure)
    and @has_pile(:twos, :twos_accuracy, exam.twos)
    and @has_pile(:threes, :threes_accuracy, exam.threes)
}

pub proof fn same_texts_spell_alike(a: Entries, b: Entries, exam: Exam) {
  spec are_same = every field in Field.all { a.text(field) == b.text(field) }
  claim if are_same and a.spell(exam) { b.spell(exam) }

  prove every field in Field.all {
    if a.text(field) == b.text(field) { a.written(field) == b.written(field) }
  }
}

spec fn Entries.written(self, field: Field) -> [u8] {
  if field == :give_or_take { return @give_or_take.bytes }
  if @texts.get(field) is some(text) { text.bytes } else { [] }
}

spec fn Entries.has_value(self, field: Field, value: Fraction) -> Bool {
  stands_for(@written(field), value)
}

spec fn Entries.has_pile(self, count: Field, accuracy: Field, pile: Pile) -> Bool {
  written_count(@written(count)) == some(Int(pile.count))
    and written_percent(@written(accuracy)) == some(Int(pile.accuracy))
}

spec fn written_count(text: [u8]) -> Int? { parsed_int(text.trim()) }

spec fn written_percent(text: [u8]) -> Int? {
  trimmed = text.trim()
  written_count(if trimmed.ends_with("%") { trimmed[..trimmed.size - 1] } else { text })
}

// These are the limits that README.md gives.
spec fn is_within_limits(field: Field, text: [u8]) -> Bool {
  match field {
    :marks => is_fraction_up_to(text, 100) and written_value(text) is not some((0, _))
    :penalty => is_fraction_up_to(text, 1)
    :cutoff => is_fraction_up_to(text, 10_000)
    :give_or_take => is_fraction_up_to(text, 100)
    :sure => written_count(text) is some(0..=200)
    :twos | :threes => written_count(text) is some(0..=50)
    :sure_accuracy | :twos_accuracy | :threes_accuracy => written_percent(text) is some(0..=100)
  }
}

spec fn is_fraction_up_to(text: [u8], most: Int) -> Bool {
  written_value(text) is some((above, below)) and below <= 1000 and above <= most * below
}

pub fn Entries.exam(self) -> Exam? {
  claim if result is some(exam) {
    @spell(exam) and exam.twos.count <= 50 and exam.threes.count <= 50
  }

  // It's refused just when some field says what's wrong.
  claim (result is none) == any field in Field.all { @problem(field) is not none }
  claim never panics

  Exam {
    marking: try @marking(),
    cutoff: try @cutoff(),
    give_or_take: try @read_give_or_take(),
    sure: Pile { count: try @count(:sure), accuracy: try @accuracy(:sure_accuracy) },
    twos: Pile { count: try @count(:twos), accuracy: try @accuracy(:twos_accuracy) },
    threes: Pile { count: try @count(:threes), accuracy: try @accuracy(:threes_accuracy) },
  }
}

// Says what a field should hold, if it doesn't.
pub fn Entries.problem(self, field: Field) -> Text? {
  claim if is_within_limits(field, @written(field)) { result is none }

  match field {
    :marks if @marks() is none =>
      "Enter marks above 0 and up to 100, such as 2, 2.5 or 4/3, with at most 3 decimals."
    :penalty if @penalty() is none =>
      "Enter a penalty from 0 to 1, such as 1/3 or 0.25, with at most 3 decimals."
    :cutoff if @cutoff() is none =>
      "Enter a score from 0 to 10000, such as 87.54 or 66 2/3, with at most 3 decimals."
    :give_or_take if @read_give_or_take() is none =>
      "Enter marks from 0 to 100, such as 5, 2.5 or 1 1/3, with at most 3 decimals."
    :sure | :twos | :threes if @count(field) is none =>
      "Enter a number of questions from 0 to {most_questions(field)}."
    :sure_accuracy | :twos_accuracy | :threes_accuracy if @accuracy(field) is none =>
      "Enter a whole percentage from 0 to 100."
    else => none
  }
}

pub fn Entries.marking(self) -> Marking? {
  Marking { marks: try @marks(), penalty: try @penalty() }
}

fn Entries.marks(self) -> Marks? { Marks.of(try reading.parse(@text(:marks))) }
fn Entries.penalty(self) -> Penalty? { Penalty.of(try reading.parse(@text(:penalty))) }
pub fn Entries.cutoff(self) -> Cutoff? { Cutoff.of(try reading.parse(@text(:cutoff))) }

// It can't be named as the others are, since the saved text has the name `give_or_take`.
pub fn Entries.read_give_or_take(self) -> GiveOrTake? {
  GiveOrTake.of(try reading.parse(@text(:give_or_take)))
}

fn Entries.count(self, field: Field) -> Count? {
  count = try @text(field).trim().to_int()
  if count <= most_questions(field) { Count.of(count) } else { none }
}

pub fn Entries.accuracy(self, field: Field) -> Percent? {
  text = @text(field)
  digits = text.trim().strip_suffix("%") else text
  Percent.of(try digits.trim().to_int())
}

fn most_questions(field: Field) -> Int {
  if field == :sure { max_sure } else { max_doubtful }
}
