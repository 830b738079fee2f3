// The plan that she has picked to look at, from a card or from the grid.
import ../exam { Plan }
import ../grid { Outlook }
import ../landmark { Landmark }
import ../spread
import ./results

// A landmark's plan moves as the numbers change, and a square's stays where it is.
pub type Choice = landmark(Landmark) | square(Plan)

const first_choice = Choice.landmark(:best_chance)

var choice = first_choice

pub live outlook: Outlook = match @choice {
  :landmark(chosen) => chosen.outlook(results.advice)
  :square(plan) => results.grid.get(plan) else results.advice.recommended
}

pub live scores = spread.possible(results.grid, @outlook.plan).outcomes

pub fn select(chosen: Choice) { @choice = chosen }

pub fn reset() { @choice = first_choice }
