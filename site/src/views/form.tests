import test_tabs { BrowserTab, css, open_tab }
import ../entries { Entries }
import ./helpers { all_saved, best_plan, link_with, numbers_shown, open_phone }

with test_tabs

test "each field reaches the advice" {
  tab = open_tab("/")
  tab.type("Sure questions", "2")
  tab.type("Sure accuracy", "90")
  tab.type("Two-option questions", "1")
  tab.type("Two-option accuracy", "60")
  tab.type("Three-option questions", "1")
  tab.type("Three-option accuracy", "30")
  tab.type("Marks per question", "4/3")
  tab.type("Penalty", "1/4")
  tab.type("Expected cutoff", "3 2/3")

  // She needs 3 of the 4 right, and the chance of that is 0.81 × 0.72 + 0.18 × 0.18.
  expect tab.texts(css(".plan b")) == ["0%", "61.6%", "61.6%"]
  expect tab.texts(css(".plan .average")) == ["Average 2.33", "Average 3.17", "Average 3.17"]
}

test "a slider and its field follow each other" {
  tab = open_tab("/")
  tab.type("Sure accuracy slider", "100")
  expect tab.value("Sure accuracy") == "100" and tab.is_visible("No. You’re already through.")
  tab.type("Expected cutoff slider", "146")
  expect tab.value("Expected cutoff") == "146"
  expect tab.texts(css(".plan b")) == ["0%", "<0.1%", "<0.1%"]
  tab.type("Two-option accuracy", "61")
  expect tab.value("Two-option accuracy slider") == "61"
}

test "the hints say what a guess is worth" {
  tab = open_tab("/")
  tab.type("Three-option accuracy", "20")
  expect tab.texts(css(".hint"))[1..] == [
    "On average, each guess gains 0.67 marks.",
    "On average, each guess loses 0.13 marks.",
    "Not sure of the cutoff? Try a range, such as 5.",
    "A wrong answer scores −2/3, so a guess breaks even at 25% accuracy.",
  ]

  tab.type("Penalty", "0.25")
  expect tab.texts(css(".hint"))[2] == "On average, each guess breaks even."
}

test "a half-filled form says so, and keeps what was typed" {
  tab = open_tab("/")
  tab.type("Penalty", "1/")
  tab.type("Sure accuracy", "100")
  expect tab.value("Penalty") == "1/" and tab.attribute("Penalty", "aria-invalid") == "true"
  expect tab.count(css(".problem")) == 1
  expect tab.has_text(css(".stale-notice"), "earlier numbers")

  tab.type("Penalty", "1/3")
  expect tab.count(css(".problem, .stale-notice")) == 0
  expect tab.is_visible("No. You’re already through.")
}

test "a mistake gives the results for her earlier number, and not for its own first key" {
  tab = open_tab("/")
  earlier = tab.texts(css(".plan b"))
  tab.type("Penalty", "1/")
  expect tab.has_text(css(".stale-notice"), "earlier numbers")
  expect tab.texts(css(".plan b")) == earlier
}

test "no plan is called the best chance when none can pass" {
  tab = open_tab("/")
  tab.type("Expected cutoff", "146.01")
  expect tab.texts(css(".plan .name")) == ["● Sure answers only", "◆ Best average"]
}

test "a paper's button sets the marking, and is pressed while the marking matches" {
  tab = open_tab("/")
  tab.click("UPPSC")
  expect (tab.value("Marks per question"), tab.value("Penalty")) == ("4/3", "1/3")
  expect tab.texts(css(".plan .average"))[0] == "Average 56.00"
  tab.type("Penalty", "0.25")
  expect tab.count(css("aside [aria-pressed=true]")) == 0
  tab.type("Marks per question", "2")
  expect tab.texts(css("aside [aria-pressed=true]")) == ["MPSC"]
}

test "she's warned if she enters more questions than the paper has" {
  tab = open_tab("/")
  tab.type("Sure questions", "73")
  expect tab.texts(css("aside .warning")) == ["That’s 101 questions, and UPSC GS has only 100."]
  tab.type("Sure questions", "72")
  expect tab.count(css("aside .warning")) == 0
}

test "the cutoff's slider returns to the cutoff after its range has shrunk and grown" {
  tab = open_tab("/")
  tab.type("Sure questions", "4")
  expect tab.value("Expected cutoff slider") == "64"
  tab.type("Sure questions", "46")
  expect tab.value("Expected cutoff slider") == "88"
}

test "the cutoff's slider stops at the highest cutoff that's accepted" {
  tab = open_tab("/")
  tab.type("Marks per question", "100")
  tab.type("Sure questions", "80")
  tab.press_in("Expected cutoff slider", "end")
  expect tab.value("Expected cutoff") == "10000"
}

test "both ends of every slider are accepted, in the lowest and highest scoring exams" {
  set_time_limit(2m)
  (marks, sure) = each(("0.001", 0), ("100", 200))
  tab = open_tab(
    link_with(
      marks: marks,
      penalty: "1",
      cutoff: "1",
      sure: (sure, 50),
      twos: (1, 50),
      threes: (1, 50),
    )
  )
  sliders = Field.all.map(it => "{it.label} slider").filter(it => tab.is_visible(it))
  expect sliders.size == tab.count(css("[type=range]"))
  for slider in sliders {
    for key in ["home", "end"] {
      tab.press_in(slider, key)
      expect tab.texts(css(".problem")) == []
    }
  }
}

// Each field has two numbers and a mistake to pick from. A mistake is typed a key at a time, and
// passes through another number on the way.
table choices(field: Field) -> [Str; 3] {
  :marks                    => ["2", "4/3", "101"]
  :penalty                  => ["1/3", ".25", "1/"]
  :cutoff                   => ["3", "4 2/3", "4 2"]
  :give_or_take             => ["0", "1 1/2", "101"]
  :sure or :twos or :threes => ["1", " 3", "2.5"]
  else                      => ["100", "35%", "33.3"]
}

const first = 0
const second = 1
const mistake = 2

fn link_to(picks: [Int]) -> Text {
  entries = Entries(Field.all.map(field => (field, Text(choices(field)[picks[Int(field)]]))))
  "/?{entries.query()}"
}

fn results(tab: BrowserTab) -> List<Text> {
  tab.texts(css(".words > *, .plan, .figure, .readout, .ends span, #cutoff-moves tbody tr"))
}

test "after each edit, what's shown and what's saved are for each field's last good number" {
  set_time_limit(2m)
  at = each(0..Field.all.size)
  (one, other) = (Field.all[at], Field.all[(at + 1) % Field.all.size])
  var picks = Field.all.map(_ => first)
  var last_good = copy picks
  tab = open_tab(link_to(picks))

  // She edits a field, makes a mistake in it, carries on with another, and then corrects them both.
  for (field, pick) in [
    (one, second),
    (one, mistake),
    (other, mistake),
    (other, second),
    (one, first),
  ] {
    tab.type(field.label, choices(field)[pick])
    picks[Int(field)] = pick
    if pick != mistake { last_good[Int(field)] = pick }

    mistakes = picks.count(it => it == mistake)
    expect tab.count(css(".problem")) == mistakes
    expect tab.count(css(".stale-notice")) == min(mistakes, 1)
    fresh = open_tab(link_to(last_good), browser: "other")
    expect results(tab) == results(fresh)

    // She could close the page now, without leaving the field, and come back to the same.
    reopened = open_tab("/")
    expect results(reopened) == results(fresh)
    reopened.close()

    tab.press("tab")
    expect results(tab) == results(fresh)
    fresh.close()
  }
}

test "the cutoff asks for the penalty's keyboard, and means exactly what's typed" {
  set_time_limit(2m)
  tab = open_tab("/")
  expect tab.attribute("Expected cutoff", "inputmode") == tab.attribute("Penalty", "inputmode")
  tab.type("Expected cutoff", "86 2/3")
  expect best_plan(tab) == ["86.3%", "12 two-option + 1 three-option"]
  tab.type("Expected cutoff", "86.67")
  expect best_plan(tab) == ["84.1%", "12 two-option + 0 three-option"]
}

test "just the fields that take a fraction ask for the whole keyboard" {
  tab = open_tab(link_to(Field.all.map(_ => first)))
  for field in Field.all {
    takes_fraction = Entries([(field, "2/3")]).problem(field) is none
    expect (field, tab.attribute(field.label, "inputmode"))
      == (field, if takes_fraction { "text" } else { "numeric" })
  }
}

test "a mistake after sliding the cutoff falls back on where she slid it" {
  tab = open_tab("/")
  tab.type("Expected cutoff slider", "92")
  tab.type("Expected cutoff", "x")
  expect tab.has_text(css(".stale-notice"), "earlier numbers")
  expect best_plan(tab)[0] == "61.0%"
}

test "a mistake after choosing a marking scheme falls back on that scheme" {
  tab = open_tab("/")
  tab.click("MPSC")
  tab.type("Penalty", "1/")
  expect tab.has_text(css(".stale-notice"), "earlier numbers")
  expect best_plan(tab)[0] == "89.9%"
}

test "a mistake falls back on the number that she finished, whichever slider or button set it" {
  tab = open_tab(link_to(Field.all.map(_ => second)))
  unedited = results(tab)
  (field, button) = each(
    (Field.cutoff, ""),
    (Field.give_or_take, ""),
    (Field.sure_accuracy, ""),
    (Field.twos_accuracy, ""),
    (Field.threes_accuracy, ""),
    (Field.marks, "CSAT"),
    (Field.penalty, "CSAT"),
  )

  if button.is_empty() { tab.type("{field.label} slider", "7") } else { tab.click(button) }
  finished = results(tab)
  tab.type(field.label, "x")
  expect tab.count(css(".stale-notice")) == 1
  expect results(tab) == finished and finished != unedited
}

test "the line under give or take spells out the range, and its slider follows the field" {
  tab = open_tab("/")
  expect tab.value("Give or take") == "0"
  tab.type("Give or take slider", "5")
  expect tab.value("Give or take") == "5"
  expect tab.is_visible("Any cutoff from 83 to 93 is equally likely.")
  tab.type("Give or take", "2 2/3")
  expect tab.value("Give or take slider") == "3"
  expect tab.is_visible("Any cutoff from 85 1/3 to 90 2/3 is equally likely.")
  tab.click("Far behind")
  expect tab.value("Give or take") == "0"
}

test "a mistake in give or take falls back on her range, and 0 brings back the exact cutoff" {
  set_time_limit(2m)
  tab = open_tab("/")
  exact = results(tab)
  tab.type("Give or take", "1/2")
  expect best_plan(tab) == ["78.1%", "12 two-option + 2 three-option"]
  expect tab.count(css(".left-step, .bottom-step")) == 0

  tab.type("Give or take", "5")
  tab.press("tab")
  for slip in ["101", "x"] {
    tab.type("Give or take", slip)
    expect tab.attribute("Give or take", "aria-invalid") == "true"
    expect tab.count(css(".stale-notice")) == 1
    expect best_plan(tab) == ["73.0%", "12 two-option + 0 three-option"]
  }

  tab.type("Give or take", "0")
  expect best_plan(tab) == ["80.8%", "12 two-option + 3 three-option"] and results(tab) == exact
  expect tab.count(css(".left-step")) > 0 and tab.count(css(".bottom-step")) > 0
}

test "the form stays beside the results only in a window that's tall enough for all of it" {
  tab = open_tab("/")
  tab.type("Give or take", "2.001")
  for height in [740, 800, 840, 900] {
    tab.resize(1280, height)
    tab.scroll_by(css("html"), 0.0, 300.0)
    form = tab.bounding_box(css(".inputs"))
    expect (form.y >= 0.0) == (height >= 840) and form.y + form.height <= F64(height)
    tab.scroll_by(css("html"), 0.0, -300.0)
  }
}

const slid_fields: List<Field> = [
  :sure_accuracy,
  :twos_accuracy,
  :threes_accuracy,
  :cutoff,
  :give_or_take,
]

fn slider_of(field: Field) -> Text { "{field.label} slider" }

// Returns how many pixels along a slider the middle of its knob is, when it's at this number.
fn place_of(tab: BrowserTab, slider: Str, number: Str) -> F64 {
  knob_width = 16.0
  most = tab.attribute(slider, "max")?.to_float() else panic("a slider has an end")
  share = (number.to_float() else panic("it's a number")) / most
  knob_width / 2.0 + share * (tab.bounding_box(slider).width - knob_width)
}

fn knob_of(tab: BrowserTab, slider: Str) -> F64 { place_of(tab, slider, tab.value(slider)) }
fn track_of(tab: BrowserTab, slider: Str) -> F64 { 0.42 * tab.bounding_box(slider).width }

// Puts a finger down `x` pixels along a target, and moves it by each step without lifting it.
// Returns whether the page scrolled.
fn stroke(tab: BrowserTab, target: Str, x: F64, steps: [(F64, F64)]) -> Bool {
  var at = (x, tab.bounding_box(target).height / 2.0)
  tab.finger_down(target, at.0, at.1)
  top = tab.bounding_box(css("h1")).y
  for (right, down) in steps {
    at = (at.0 + right, at.1 + down)
    tab.finger_move(target, at.0, at.1 + top - tab.bounding_box(css("h1")).y)
  }

  tab.bounding_box(css("h1")).y != top
}

fn swipe_up(tab: BrowserTab, slider: Str, x: F64) {
  expect stroke(tab, slider, x, [(0.0, -60.0)])
  tab.finger_up()
  tab.scroll_by(css("html"), 0.0, -500.0)
}

test "a swipe up from any slider's track or knob scrolls, and leaves her numbers as she wrote them" {
  set_time_limit(3m)
  tab = open_phone("/")
  tab.type("Expected cutoff", "87.54")
  hers: List<Text> = ["2", "1/3", "87.54", "0", "45", "95", "12", "50", "16", "27"]
  for slider in slid_fields.map(slider_of) {
    for x in [track_of(tab, slider), knob_of(tab, slider)] {
      swipe_up(tab, slider, x)
      expect numbers_shown(tab) == hers
    }
  }

  expect best_plan(tab) == ["80.8%", "12 two-option + 3 three-option"]
  tab.reload()
  expect numbers_shown(tab) == hers and not tab.is_visible("Earlier numbers")
}

test "a swipe doesn't make a friend's link her numbers, and a sideways drag still sets the cutoff" {
  set_time_limit(3m)
  tab = open_phone("/")
  tab.type("Expected cutoff", "87.54")
  tab.visit(link_to(Field.all.map(_ => first)))
  linked = numbers_shown(tab)
  swipe_up(tab, "Give or take slider", tab.bounding_box("Give or take slider").width / 2.0)
  expect numbers_shown(tab) == linked
  tab.tap("My numbers")
  expect tab.value("Expected cutoff") == "87.54"

  slider = slider_of(:cutoff)
  knob = knob_of(tab, slider)
  expect not stroke(tab, slider, knob, [(place_of(tab, slider, "100") - knob, 0.0)])
  expect tab.value("Expected cutoff") == "100" and tab.has_text(css(".words"), "reaching 100 ")
  tab.finger_up()
  tab.reload()
  expect tab.value("Expected cutoff") == "100"
}

// She has her own numbers saved, and is looking at a link whose numbers are between the sliders'
// steps. So any edit, however small, shows in the form, the address and what's saved.
fn open_link_on_phone() -> BrowserTab {
  tab = open_phone(link_to(Field.all.map(_ => first)))
  tab.type("Sure questions", "2")
  tab.visit(link_to(Field.all.map(_ => second)))
  tab
}

// All that she can see, and all that would outlast the page.
fn everything(tab: BrowserTab) -> (Text, List<(Text, Text?)>) { (tab.screen(), all_saved(tab)) }

// The browser scrolls for each of these. At 45 degrees, its slider follows the finger too.
const swipes: List<List<(F64, F64)>> = [
  [(0.0, -60.0)],
  [(25.0, -60.0)],
  [(48.0, -48.0)],
  [(9.0, 0.0), (0.0, -60.0)],
  [(0.0, -40.0), (70.0, 0.0)],
]

test "a swipe that scrolls changes nothing and saves nothing, whatever its slider, start or path" {
  set_time_limit(5m)
  slider = slider_of(slid_fields[each(0..slid_fields.size)])
  tab = open_link_on_phone()
  before = everything(tab)
  for x in [track_of(tab, slider), knob_of(tab, slider)] {
    across = if x < 100.0 { 1.0 } else { -1.0 }  // This keeps her finger on the screen.
    for swipe in swipes {
      // She swipes up, and then back down.
      for upward in [1.0, -1.0] {
        expect stroke(tab, slider, x, swipe.map(step => (across * step.0, upward * step.1)))
        expect everything(tab) == before
        tab.finger_up()
        expect everything(tab) == before
      }
    }
  }
}

test "a swipe changes nothing and saves nothing, whichever field or button it starts on" {
  set_time_limit(5m)
  tab = open_link_on_phone()
  before = everything(tab)
  buttons: List<Text> = ["My numbers", "Far behind", "CSAT"]
  for control in buttons + Field.all.map(it => Text(it.label)) {
    swipe_up(tab, control, 20.0)
    expect everything(tab) == before
  }
}

test "a tap or an interrupted drag leaves a slider alone, and the keys and the mouse still move it" {
  set_time_limit(3m)
  tab = open_link_on_phone()
  before = everything(tab)
  slider = slider_of(:sure_accuracy)
  tab.tap(slider)
  expect everything(tab) == before

  expect not stroke(tab, slider, knob_of(tab, slider), [(50.0, 0.0)])
  expect tab.value("Sure accuracy") != "35%"
  tab.cancel_touch()
  expect everything(tab) == before

  tab.press_in(slider, "right")
  expect tab.value("Sure accuracy") == "36"
  swipe_up(tab, slider, knob_of(tab, slider))
  tab.click(slider)
  tab.reload()
  expect tab.value("Sure accuracy") == "50"
}

// Drags a slider's knob to each number in turn, and then lets go.
fn drag_through(tab: BrowserTab, slider: Str, stops: [Text]) {
  middle = tab.bounding_box(slider).height / 2.0
  tab.point_at(slider, knob_of(tab, slider), middle)
  tab.pointer_down()
  for stop in stops { tab.point_at(slider, place_of(tab, slider, stop), middle) }
  tab.pointer_up()
}

test "a slip falls back on where she let go of a slider, even if its knob began there" {
  set_time_limit(2m)
  (field, typed, slid, advised) = each(
    (Field.cutoff, "87.54", "88", "your chance of reaching 88 from"),
    (Field.give_or_take, "4.5", "5", "a cutoff of 83 to 93 from"),
  )

  tab = open_tab("/")
  tab.type(field.label, typed)
  tab.press("tab")
  drag_through(tab, slider_of(field), ["95", slid])
  tab.type(field.label, "x")
  expect tab.count(css(".stale-notice")) == 1 and tab.has_text(css(".words"), advised)
  tab.reload()
  expect tab.value(field.label) == slid
}

type Finish = by_tab | by_enter | by_mouse | by_finger | by_arrows

// The field's knob is at 5, and she makes its number 5 too.
fn finish_at_five(tab: BrowserTab, field: Field, finish: Finish) {
  slider = slider_of(field)
  match finish {
    :by_tab | :by_enter => {
      tab.type(field.label, "5")
      tab.press(if finish == :by_tab { "tab" } else { "enter" })
    }
    :by_mouse => drag_through(tab, slider, ["15", "5"])
    :by_finger => {
      expect not stroke(tab, slider, knob_of(tab, slider), [(40.0, 0.0), (-40.0, 0.0)])
      tab.finger_up()
    }
    :by_arrows => for key in ["right", "left"] { tab.press_in(slider, key) }
  }
}

test "a slip falls back on the last number that she finished, though its control ended as it began" {
  set_time_limit(5m)
  at = each(0..slid_fields.size)
  (field, other) = (slid_fields[at], slid_fields[(at + 1) % slid_fields.size])
  for finish in Finish.all {
    for stays_in_field in [false, true] {
      tab = open_phone(
        link_with(cutoff: "5", give_or_take: "5", sure: (10, 5), twos: (0, 5), threes: (0, 5))
      )

      // This leaves the knob at 5. A finger on another slider doesn't take the focus from the
      // field.
      tab.type(field.label, if field is :cutoff | :give_or_take { "4.5" } else { "5%" })
      if stays_in_field { finish_at_five(tab, other, :by_finger) } else { tab.press("tab") }

      finish_at_five(tab, field, finish)
      tab.type(field.label, "x")
      tab.reload()
      expect (finish, stays_in_field, tab.value(field.label)) == (finish, stays_in_field, "5")
      tab.close()
    }
  }
}
