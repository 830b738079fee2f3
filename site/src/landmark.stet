// The three plans that the page compares. Each keeps its symbol and its colour wherever it's drawn.
import ./advice { Advice }
import ./grid { Outlook }

pub table Landmark | label: Str          | symbol: Str {
  sure_only        | "Sure answers only" | "●"
  best_chance      | "Best chance"       | "★"
  best_average     | "Best average"      | "◆"
}

pub fn Landmark.outlook(self, advice: Advice) -> read Outlook {
  match self {
    :sure_only => advice.sure_only
    :best_chance => advice.recommended
    :best_average => advice.best_average
  }
}

// No plan has the best chance when none can pass.
pub fn shown(advice: Advice) -> List<Landmark> {
  Landmark.all.filter(it => it != :best_chance or advice.verdict != :out_of_reach)
}
