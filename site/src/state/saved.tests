// Saving her numbers, and getting back each set that she made.
import test_tabs { BrowserTab, css, open_tab, role }
import ../presets { Example }
import ../views/helpers { numbers_shown, open_oddly_typed, small_link }

with test_tabs

test "her numbers outlast a reload, but a half-typed one doesn't" {
  tab = open_tab("/")
  tab.type("Expected cutoff", "87.54")
  tab.type("Penalty", "1/")
  expect tab.is_disabled("Copy link")
  tab.reload()
  expect (tab.value("Expected cutoff"), tab.value("Penalty")) == ("87.54", "1/3")
}

test "a paper's marking is saved as soon as it's chosen" {
  tab = open_tab("/")
  tab.click("CSAT")
  tab.reload()
  expect tab.value("Marks per question") == "2.5"
}

test "leaving a field with a mistake in it doesn't lose her saved numbers" {
  tab = open_tab("/")
  tab.type("Expected cutoff", "87.54")
  tab.type("Penalty", "1/")
  tab.press("tab")
  tab.reload()
  expect (tab.value("Expected cutoff"), tab.value("Penalty")) == ("87.54", "1/3")
}

test "the number that she typed last is kept, though she never left its field" {
  tab = open_tab("/")
  tab.type("Expected cutoff", "97")
  tab.reload()
  expect tab.value("Expected cutoff") == "97"
}

test "a mistake in one field doesn't stop the others from being kept" {
  tab = open_tab("/")
  tab.type("Three-option accuracy", "33.3")
  tab.type("Sure questions", "51")
  tab.click("Far behind")
  tab.reload()
  expect (tab.value("Sure questions"), tab.value("Three-option accuracy")) == ("51", "27")
}

test "two tabs keep their own forms, and the latest edit is the one that's saved" {
  (first, second) = (open_tab("/"), open_tab("/"))
  first.type("Sure questions", "40")
  first.press("enter")
  second.type("Expected cutoff", "70")
  second.press("enter")
  expect (first.value("Expected cutoff"), second.value("Sure questions")) == ("88", "45")
  first.reload()
  expect (first.value("Expected cutoff"), first.value("Sure questions")) == ("70", "45")
}

test "she can go back to her numbers after looking at the examples" {
  tab = open_tab("/")
  tab.type("Sure questions", "51")
  expect not tab.is_visible("My numbers")
  tab.click("Far behind")
  tab.click("Already through")
  tab.click("My numbers")
  expect (tab.value("Sure questions"), tab.value("Sure accuracy")) == ("51", "95")
}

test "a press or a slip that changes no number leaves her own numbers on offer" {
  tab = open_tab("/")
  tab.type("Sure questions", "51")
  tab.click("Far behind")
  if each(true, false) { tab.click("UPSC GS") } else { tab.type("Penalty", "x") }
  tab.click("My numbers")
  expect tab.value("Sure questions") == "51"
}

test "trying another cutoff on a friend's link doesn't destroy her own numbers" {
  tab = open_tab("/")
  tab.type("Sure questions", "51")
  tab.visit("/?{Example.behind.entries().query()}")
  tab.type("Expected cutoff slider", "75")
  tab.reload()
  tab.click("Earlier numbers")
  expect (tab.value("Sure questions"), tab.value("Expected cutoff")) == ("51", "88")
}

test "an edit in a tab that was left open doesn't destroy what she entered in another" {
  (forgotten, other) = (open_tab("/"), open_tab("/", browser: "other"))
  other.type("Sure questions", "51")

  // A phone freezes a tab that's in the background, which then doesn't hear of the save.
  forgotten.store(:local, "entries", other.stored(:local, "entries"), is_heard: each(true, false))
  forgotten.type("Expected cutoff", "70")
  forgotten.click("Earlier numbers")
  expect (forgotten.value("Sure questions"), forgotten.value("Expected cutoff")) == ("51", "88")
}

type Step = stay | open_example(Example) | open_link | reload | my_numbers | earlier_numbers

// Each step is taken in one of two tabs, and may be followed by an edit there.
data Visit { is_in_second_tab: Bool, step: Step, then_edits: Bool }
type Visits = List<Visit> where it.size <= 6

// Returns each set of numbers that a new tab can get to, apart from the examples.
fn numbers_on_offer() -> List<Text> {
  tab = open_tab("/")
  var found: List<List<Text>> = [numbers_shown(tab)]
  while tab.is_visible("Earlier numbers") {
    tab.click("Earlier numbers")
    expect not found.has(numbers_shown(tab))
    found.push(numbers_shown(tab))
  }

  found.map(it => it.join(" "))
}

test "each set of numbers that she made stays on offer, until she edits that set" (visits: Visits) {
  set_time_limit(2m)
  tabs = [open_tab(small_link), open_tab(small_link)]
  tabs[0].type("Sure questions", "2")
  var hers: List<List<Text>> = [numbers_shown(tabs[0])]
  for at, visit in visits {
    tab = tabs[if visit.is_in_second_tab { 1 } else { 0 }]
    match visit.step {
      :stay => {}
      :open_example(example) => tab.click(example.label)
      :open_link => tab.visit(small_link)
      :reload => tab.reload()
      :my_numbers => if tab.is_visible("My numbers") { tab.click("My numbers") }
      :earlier_numbers => if tab.is_visible("Earlier numbers") { tab.click("Earlier numbers") }
    }

    if not visit.then_edits { continue }
    edited = numbers_shown(tab)
    tab.type("Expected cutoff", "{10 + at}")
    hers = [numbers_shown(tab)] + hers.filter(it => it != edited)
  }

  expect numbers_on_offer() == hers.map(it => it.join(" "))
}

test "if there's no room to keep her numbers, an edited example doesn't replace them" {
  tab = open_tab("/")
  tab.type("Sure questions", "51")
  tab.set_storage_full(true)
  tab.click("Far behind")
  tab.type("Expected cutoff", "70")
  expect tab.has_text(role(:alert), "couldn't be saved")
  tab.click("My numbers")
  expect tab.value("Sure questions") == "51"
}

test "her numbers are saved just as she typed them, and that text alone brings them back" {
  text = `{"texts":[["marks","2"],["penalty","1/3"],["cutoff","87 1/2"],["sure","45"],["sure_accuracy","95"],["twos","12"],["twos_accuracy","55%"],["threes","16"],["threes_accuracy","27"]],"give_or_take":"2.50"}`
  expect open_oddly_typed().stored(:local, "entries") == text

  tab = open_tab(small_link, browser: "other")
  tab.store(:local, "entries", text)
  tab.visit("/")
  expect numbers_shown(tab) == ["2", "1/3", "87 1/2", "2.50", "45", "95", "12", "55%", "16", "27"]
  expect tab.texts(css(".plan b")) == ["20.9%", "84.3%", "81.8%"]
}

// This is how the page saved a set of numbers before it had a range.
fn saved_before_ranges(sure: Int) -> Text {
  `{"texts":[["marks","2"],["penalty","1/3"],["cutoff","3"],["sure","N"],["sure_accuracy","90"],["twos","1"],["twos_accuracy","50"],["threes","0"],["threes_accuracy","30"]]}`.replace(
    "N",
    "{sure}",
  )
}

fn open_with_older_numbers() -> BrowserTab {
  tab = open_tab(small_link)
  tab.store(:local, "entries", saved_before_ranges(3))
  tab.store(:local, "earlier", "[{saved_before_ranges(2)},{saved_before_ranges(1)}]")
  tab.visit("/")
  tab
}

test "numbers that were saved before there was a range open with 0, and none is lost" {
  tab = open_with_older_numbers()
  earlier: List<Text> = ["2 1/3 3 0 2 90 1 50 0 30", "2 1/3 3 0 1 90 1 50 0 30"]
  expect numbers_on_offer() == ["2 1/3 3 0 3 90 1 50 0 30"] + earlier
  expect tab.count(css(".link-notice")) == 0 and not tab.is_visible("My numbers")

  tab.type("Give or take", "4")
  tab.reload()
  expect tab.value("Give or take") == "4"
  expect numbers_on_offer() == ["2 1/3 3 4 3 90 1 50 0 30"] + earlier
}

test "an earlier set from before there was a range is edited like any other" {
  tab = open_with_older_numbers()
  tab.click("Earlier numbers")
  tab.type("Give or take", "4")
  expect numbers_on_offer()
    == ["2 1/3 3 4 2 90 1 50 0 30", "2 1/3 3 0 3 90 1 50 0 30", "2 1/3 3 0 1 90 1 50 0 30"]
}
