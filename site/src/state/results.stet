// What's worked out from the exam in the form.
import ../advice { advise }
import ../grid { Grid }
import ../landmark { Landmark }
import ../spread { Outcome, Spread }
import ./numbers

pub live grid = Grid(numbers.exam)
pub live advice = advise(@grid)

live landmark_spreads = Landmark.all.map(it => spread.possible(@grid, it.outlook(@advice).plan))

pub fn spread_of(shown: Landmark) -> Spread { @landmark_spreads[Int(shown)] }
pub fn scores_of(shown: Landmark) -> List<Outcome> { spread_of(shown).outcomes }

// No proof follows a live value, so the page's tests check these after every event.
tested claim numbers.is_stale or numbers.typed.exam() == @grid.exam
tested claim numbers.sheet_shown.used.exam() == @grid.exam

tested claim every shown in Landmark.all {
  spread_of(shown).exam == @grid.exam and spread_of(shown).plan == shown.outlook(@advice).plan
}
