// How the three plans fare at other cutoffs, as a graph and as a table.
import fields
import extra/data_table
import ../fraction { Fraction }
import ../histogram
import ../landmark { Landmark }
import ../state/numbers
import ../state/results
import ../what_if { chance_of_reaching }
import ../writing { exact_text, range_text }
import ./chart { Chart, Overlay }

// The graph goes a little above 100%, to leave room for the cutoff's label.
const top_chance = 1.1

data Cell { chance: Text, leads: Bool }

// A row has a cell for each landmark.
data Row { cutoff: Text, is_expected: Bool, cells: List<Cell> }
Row is fields.Fields

live landmarks = landmark.shown(results.advice)

live cutoffs =
  histogram.close_up(numbers.exam, @landmarks.flat_map(it => results.scores_of(it))).axis

pub view CutoffMoves() {
  <section class="panel" id="cutoff-moves">
    <header><h2>"If the cutoff moves"</h2></header>
    <p class="note">
      if numbers.range is some(range) {
        "The advice is for a cutoff of {range_text(range)}, and each chance here is for one exact cutoff. "
      } else {
        "The advice is for exactly {exact_text(numbers.exam.cutoff)}, and nobody knows the cutoff in advance. "
      }
      "Even one mark can change which plan leads, so see how each holds up."
    </p>
    <div class="pair"><Graph/><Table/></div>
  </section>
}

view Graph() {
  var pointed_score: Int? = none
  live cutoff: Fraction = if @pointed_score is some(score) and @cutoffs.has(F64(score)) {
    Fraction(score)
  } else {
    numbers.exam.cutoff
  }

  <div class="graph">
    <Chart
      label="The chance of passing at each cutoff"
      scores={@cutoffs}
      top={top_chance}
      on.point={@pointed_score = value?.round().to_int()}
    >
      for shown in @landmarks { <Staircase shown={shown}/> }
      // A band has no line at the expected cutoff, so the pointer marks it.
      if @cutoff != numbers.exam.cutoff
          or (numbers.range is not none and @cutoffs.has(@cutoff.to_float())) {
        <div class="pointer" style.left="{@cutoffs.position(@cutoff.to_float())}%"></div>
      }
    </Chart>
    <ul class="legend">
      <li><strong>"At {exact_text(@cutoff)}:"</strong></li>
      for shown in @landmarks {
        <li data-landmark={shown.name}>
          <i class="stroke"></i>
          <b role="img" aria-label={shown.label}>{shown.symbol}</b>
          {chance_of_reaching(results.spread_of(shown), @cutoff).text()}
        </li>
      }
    </ul>
  </div>
}

view Staircase(shown: Landmark) {
  live corners = what_if.staircase(results.spread_of(shown), @cutoffs)
  live points = @corners.map(
    ((
      cutoff,
      chance,
    )) => "{@cutoffs.position(cutoff).round_to(1)},{(100.0 - 100.0 * chance / top_chance).round_to(1)}"
  )

  <Overlay shown={shown} points={@points}/>
}

fn row_at(cutoff: Fraction) -> Row {
  chances = Landmark.all.map(it => chance_of_reaching(results.spread_of(it), cutoff))
  cells = chances.map(own => Cell {
    chance: own.text(),
    leads: not own.is_impossible() and chances.all(other => own.compare(other) >= 0),
  })

  Row { cutoff: exact_text(cutoff), is_expected: cutoff.compare(numbers.exam.cutoff) == 0, cells }
}

view Table() {
  live columns = [data_table.column("cutoff", "Cutoff", sortable: false)] + @landmarks.map(
    it => data_table.column(
      it.name,
      "{it.symbol} {it.label}",
      sortable: false,
      numeric: true,
      has_data: false,
    )
  )
  live rows = what_if.nearby_cutoffs(numbers.exam).map(cutoff => row_at(cutoff))
  live table = data_table.table(@rows, row => row.cutoff, @columns)

  <data_table.Table
    table={@table}
    label="The chance of passing at nearby cutoffs"
    cards={false}
    class="figures"
  >
    view cell(row, field) {
      if Landmark.from_name(field) is some(shown) {
        Cell { chance, leads } = row.cells[Int(shown)]
        <span data-landmark={shown.name} class.leader={leads}>{chance}</span>
      } else if row.is_expected {
        <strong class="expected">{row.cutoff}</strong>
      } else {
        {row.cutoff}
      }
    }
  </data_table.Table>
}
