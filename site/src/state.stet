// What the page knows. Everything that it shows is worked out from the exam.
import ./advice { advise }
import ./exam { Exam, Pile }
import ./fraction { Fraction }
import ./grid { Grid }
import ./marking { Marking }

pub var exam = Exam {
  marking: Marking { marks: Fraction(2), penalty: Fraction(1, 3) },
  cutoff: Fraction(88),
  sure: Pile { count: 45, accuracy: 95 },
  twos: Pile { count: 12, accuracy: 50 },
  threes: Pile { count: 16, accuracy: 27 },
}

pub live grid = Grid(@exam)
pub live advice = advise(@grid)
