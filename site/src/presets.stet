// Entries that can be filled in with one press.
import ./entries { Entries, Field }
import ./marking { Marking }

pub table Paper | label: Str | marks: Str | penalty: Str | questions: Int {
  upsc          | "UPSC GS"  | "2"        | "1/3"        | 100
  csat          | "CSAT"     | "2.5"      | "1/3"        | 80
  uppsc         | "UPPSC"    | "4/3"      | "1/3"        | 150
  mpsc          | "MPSC"     | "2"        | "1/4"        | 100
}

pub fn Paper.texts(self) -> List<(Field, Text)> { [(:marks, @marks), (:penalty, @penalty)] }

pub fn paper_marked(marking: Marking?) -> Paper? {
  Paper.all.first_where(paper => Entries(paper.texts()).marking() == marking)
}

// Each kind of question has a count and an accuracy.
pub table Example | label: Str        | sure: (Int, Int) | twos: (Int, Int) | threes: (Int, Int) {
  borderline      | "Borderline"      | (45, 95)         | (12, 50)         | (16, 27)
  behind          | "Far behind"      | (38, 95)         | (10, 50)         | (20, 23)
  through         | "Already through" | (45, 100)        | (12, 50)         | (16, 30)
}

pub fn Example.entries(self) -> Entries {
  var texts = Paper.upsc.texts()
  texts.extend([
    (:cutoff, "88"),
    (:sure, "{@sure.0}"),
    (:sure_accuracy, "{@sure.1}"),
    (:twos, "{@twos.0}"),
    (:twos_accuracy, "{@twos.1}"),
    (:threes, "{@threes.0}"),
    (:threes_accuracy, "{@threes.1}"),
  ])

  Entries(texts)
}
