// The form. Each key that's typed updates the results, so there's nothing to submit.
import ../entries { Field }
import ../marking { max_cutoff, max_give_or_take }
import ../presets { Paper, paper_marked }
import ../state/numbers
import ../wording
import ./slider { Slider }

live paper = paper_marked(numbers.typed.marking())

pub view ExamForm() {
  <aside aria-label="Your exam">
    <section>
      <h2>"Your questions"</h2>
      <PileFields title="Sure of" options_left={1} count={:sure} accuracy={:sure_accuracy}>
        "Use your record in mock tests. Only 100% can guarantee marks."
      </PileFields>
      <PileFields title="Down to two" options_left={2} count={:twos} accuracy={:twos_accuracy}>
        <GuessWorth accuracy={:twos_accuracy}/>
      </PileFields>
      <PileFields
        title="Down to three"
        options_left={3}
        count={:threes}
        accuracy={:threes_accuracy}
      >
        <GuessWorth accuracy={:threes_accuracy}/>
      </PileFields>
      <TooManyQuestions/>
    </section>
    <section>
      <h2>"The paper"</h2>
      <CutoffFields/>
      <MarkingFields/>
    </section>
  </aside>
}

view PileFields(title: Str, options_left: Int, count: Field, accuracy: Field, children: view()) {
  <div class="group" role="group" aria-label={title}>
    <label class="line">
      <span class="title">
        <span class="bubbles" aria-hidden="true">
          for option in 0..4 { <i class.ruled-out={option >= options_left}></i> }
        </span>
        {title}
      </span>
      <span class="entry"><Entry field={count} keyboard="numeric"/>"Qs"</span>
    </label>
    <Problem field={count}/>
    <div class="line">
      <label for="field-{accuracy.name}">"Accuracy"</label>
      <Slider field={accuracy} position={numbers.typed.accuracy(accuracy) else 0} most={100}/>
      <span class="entry"><Entry field={accuracy} keyboard="numeric"/>"%"</span>
    </div>
    <Problem field={accuracy}/>
    <small class="hint">children()</small>
  </div>
}

view GuessWorth(accuracy: Field) {
  if numbers.typed.marking() is some(marking)
      and numbers.typed.accuracy(accuracy) is some(percent) {
    {wording.guess_worth(marking, percent)}
  }
}

// This is only a warning, since her exam may be a longer one that's marked the same way.
view TooManyQuestions() {
  live total = numbers.exam.sure.count + numbers.exam.doubtful()

  if @paper is some(paper) and @total > paper.questions {
    <small class="group warning">
      "That’s {@total} questions, and {paper.label} has only {paper.questions}."
    </small>
  }
}

view CutoffFields() {
  live position = numbers.typed.cutoff()?.rounded_up() else 0
  live most = min(numbers.exam.top_score().rounded_up(), max_cutoff)

  <div class="group">
    <label class="line">
      <span class="title">{Field.cutoff.label}</span>
      <Entry field={:cutoff} keyboard="text"/>
    </label>
    <Problem field={:cutoff}/>
    <Slider field={:cutoff} position={@position} most={@most}/>
    <label class="line">
      {Field.give_or_take.label}<Entry field={:give_or_take} keyboard="text"/>
    </label>
    <Problem field={:give_or_take}/>
    <Slider
      field={:give_or_take}
      position={numbers.typed.read_give_or_take()?.rounded_up() else 0}
      most={max_give_or_take}
    />
    <small class="hint">{wording.range_hint(numbers.exam)}</small>
  </div>
}

view MarkingFields() {
  <div class="group">
    <div class="segmented" role="group" aria-label="Usual marking schemes">
      for usual in Paper.all {
        <button
          class="small"
          aria-pressed={@paper == usual}
          on.click={numbers.enter_and_settle(usual.texts())}
        >
          {usual.label}
        </button>
      }
    </div>
    <label class="line">{Field.marks.label}<Entry field={:marks} keyboard="text"/></label>
    <Problem field={:marks}/>
    <label class="line">
      "Penalty, as a share of that"<Entry field={:penalty} keyboard="text"/>
    </label>
    <Problem field={:penalty}/>
    if numbers.typed.marking() is some(marking) {
      <small class="hint">{wording.penalty_cost(marking)}</small>
    }
  </div>
}

// A phone's number pad has no slash, so a field that takes a fraction asks for the "text" keyboard.
// The browser sends no change if she finishes with the text that the field had when she came to it.
view Entry(field: Field, keyboard: Literal) {
  live has_problem = numbers.typed.problem(field) is not none

  <input
    id="field-{field.name}"
    class="text"
    inputmode={keyboard}
    autocomplete="off"
    aria-label={field.label}
    aria-invalid={@has_problem}
    aria-describedby={if @has_problem { "problem-{field.name}" }}
    value={numbers.typed.text(field)}
    on.input={numbers.enter([(field, value)])}
    on.change={numbers.settle()}
    on.blur={numbers.settle()}
    on.keydown.enter={numbers.settle()}
  />
}

view Problem(field: Field) {
  if numbers.typed.problem(field) is some(problem) {
    <small class="problem danger" id="problem-{field.name}">{problem}</small>
  }
}
