// The grid of attempt counts, where she can pick any plan to look at.
import ../exam { Plan }
import ../heatmap { Heatmap, Measure, Square }
import ../landmark { Landmark }
import ../state/numbers
import ../state/results
import ../state/selection

// Past this many columns, the grid takes the whole width, and only every fifth is numbered.
const most_roomy_columns = 21

var measure = Measure.chance

live map = Heatmap(results.grid, @measure)
live columns = numbers.exam.threes.count + 1
live is_crowded = @columns > most_roomy_columns
live landmarks = landmark.shown(results.advice).map(it => (it, it.outlook(results.advice).plan))

pub view PlanGrid() {
  <section class="panel" class.crowded={@is_crowded} data-measure={@measure.name}>
    <header>
      <h2>"Every plan"</h2>
      <div class="segmented" role="group" aria-label="What the grid shows">
        for choice in Measure.all {
          <button class="small" aria-pressed={choice == @measure} on.click={@measure = choice}>
            {choice.label}
          </button>
        }
      </div>
    </header>
    <div class="axes">
      <span class="across">"Three-option guesses →"</span>
      <span class="up">"Two-option guesses →"</span>
      <div class="squares"><Squares/></div>
    </div>
    <ul class="legend">
      <li class="shades">
        <span>{@map.lowest}</span><i class="ramp"></i><span>{@map.highest}</span>
      </li>
      for (shown, _) in @landmarks key shown {
        <li data-landmark={shown.name}><b aria-hidden="true">{shown.symbol}</b>{shown.label}</li>
      }
    </ul>
    <p class="note">
      "Pick a square to see its scores."
      if numbers.range is none {
        " Each staircase that you cross means one more answer has to be right, which is why the chance dips there."
      }
    </p>
  </section>
}

view Squares() {
  live plan = selection.outlook.plan

  <table
    role="grid"
    tabindex="0"
    aria-label="{@measure.label}, by two-option guesses in rows and three-option guesses in columns"
    aria-activedescendant={square_id(@plan)}
    style.--columns={@columns}
    style.--rows={@map.rows.size}
    on.keydown={move_selection(event)}
  >
    <thead>
      <tr>
        <th class="corner"></th>
        for threes in 0..@columns {
          <th scope="col" class.current={threes == @plan.threes}>
            <span class.sr-only={@is_crowded and threes % 5 != 0}>"{threes}"</span>
          </th>
        }
      </tr>
    </thead>
    <tbody>
      for twos, row in reverse @map.rows key twos {
        <tr>
          <th scope="row" class.current={twos == @plan.twos}><span>"{twos}"</span></th>
          for square in row key square.plan.threes {
            <PlanSquare square={square} is_selected={square.plan == @plan}/>
          }
        </tr>
      }
    </tbody>
  </table>
}

fn move_selection(event: KeyEvent) {
  if event.alt or event.ctrl or event.meta { return }
  plan = heatmap.after_key(numbers.exam, selection.outlook.plan, event.key) else return
  event.prevent_default()
  selection.select(:square(plan))
  Window.scroll_into_view(square_id(plan))
}

fn square_id(plan: Plan) -> HtmlName { "plan-{plan.twos}-{plan.threes}" }

view PlanSquare(square: Square, is_selected: Bool) {
  live pins = @landmarks.filter(it => it.1 == square.plan).map(it => it.0)

  <td
    id={square_id(square.plan)}
    aria-selected={is_selected}
    role="gridcell"
    data-landmark={@pins.first()?.name}
    class.left-step={square.has_left_step}
    class.bottom-step={square.has_bottom_step}
    style.--shade="{100.0 * square.shade}%"
    on.click={selection.select(:square(square.plan))}
  >
    <span class="figure">{square.figure}</span>
    for shown in @pins {
      <b class="pin" role="img" aria-label={shown.label} data-landmark={shown.name}>
        {shown.symbol}
      </b>
    }
  </td>
}
