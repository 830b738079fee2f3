import test_tabs { css, open_tab }
import ../entries { Entries }
import ./helpers { best_plan, link_with_every }

with test_tabs

test "each field reaches the advice" {
  tab = open_tab("/")
  tab.type("Sure questions", "2")
  tab.type("Sure accuracy", "90")
  tab.type("Two-option questions", "1")
  tab.type("Two-option accuracy", "60")
  tab.type("Three-option questions", "1")
  tab.type("Three-option accuracy", "30")
  tab.type("Marks per question", "4/3")
  tab.type("Penalty", "1/4")
  tab.type("Expected cutoff", "3 2/3")

  // She needs 3 of the 4 right, and the chance of that is 0.81 × 0.72 + 0.18 × 0.18.
  expect tab.texts(css(".plan b")) == ["0%", "61.6%", "61.6%"]
  expect tab.texts(css(".plan .average")) == ["Average 2.33", "Average 3.17", "Average 3.17"]
}

test "the hints say what a guess is worth" {
  tab = open_tab("/")
  tab.type("Three-option accuracy", "20")
  expect tab.texts(css(".hint"))[1..] == [
    "On average, each guess gains 0.67 marks.",
    "On average, each guess loses 0.13 marks.",
    "Not sure of the cutoff? Try a range, such as 5.",
    "A wrong answer scores −2/3, so a guess breaks even at 25% accuracy.",
  ]

  tab.type("Penalty", "0.25")
  expect tab.texts(css(".hint"))[2] == "On average, each guess breaks even."
}

test "a half-filled form says so, and keeps what was typed" {
  tab = open_tab("/")
  tab.type("Penalty", "1/")
  tab.type("Sure accuracy", "100")
  expect tab.value("Penalty") == "1/" and tab.attribute("Penalty", "aria-invalid") == "true"
  expect tab.count(css(".problem")) == 1
  expect tab.has_text(css(".stale-notice"), "earlier numbers")

  tab.type("Penalty", "1/3")
  expect tab.count(css(".problem, .stale-notice")) == 0
  expect tab.is_visible("No. You’re already through.")
}

test "on a phone, each marked field says what it takes, and the last button asks her to correct it" {
  tab = open_tab("/")
  tab.resize(390, 800)
  tab.type("Sure accuracy", "95.5")
  tab.type("Two-option questions", "51")
  tab.type("Give or take", "101")
  expect tab.texts(css("#problem-sure_accuracy, #problem-twos, #problem-give_or_take")) == [
    "Enter a whole percentage from 0 to 100.",
    "Enter a number of questions from 0 to 50.",
    "Enter marks from 0 to 100, such as 5, 2.5 or 1 1/3, with at most 3 decimals.",
  ]

  expect tab.is_visible("Correct the marked field.")
    and tab.is_disabled("Correct the marked field.")
  expect tab.texts(css(".plan b")) == ["9.9%", "80.8%", "70.9%"]
}

test "a paper's button sets the marking, and is pressed while the marking matches" {
  tab = open_tab("/")
  tab.click("UPPSC")
  expect (tab.value("Marks per question"), tab.value("Penalty")) == ("4/3", "1/3")
  expect tab.texts(css(".plan .average"))[0] == "Average 56.00"
  tab.type("Penalty", "0.25")
  expect tab.count(css("aside [aria-pressed=true]")) == 0
  tab.type("Marks per question", "2")
  expect tab.texts(css("aside [aria-pressed=true]")) == ["MPSC"]
}

test "she's warned if she enters more questions than the paper has" {
  tab = open_tab("/")
  tab.type("Sure questions", "73")
  expect tab.texts(css("aside .warning")) == ["That’s 101 questions, and UPSC GS has only 100."]
  tab.type("Sure questions", "72")
  expect tab.count(css("aside .warning")) == 0
}

test "the cutoff asks for the penalty's keyboard, and means exactly what's typed" {
  set_time_limit(2m)
  tab = open_tab("/")
  expect tab.attribute("Expected cutoff", "inputmode") == tab.attribute("Penalty", "inputmode")
  tab.type("Expected cutoff", "86 2/3")
  expect best_plan(tab) == ["86.3%", "12 two-option + 1 three-option"]
  tab.type("Expected cutoff", "86.67")
  expect best_plan(tab) == ["84.1%", "12 two-option + 0 three-option"]
}

test "just the fields that take a fraction ask for the whole keyboard" {
  tab = open_tab(link_with_every(:first))
  for field in Field.all {
    takes_fraction = Entries([(field, "2/3")]).problem(field) is none
    expect (field, tab.attribute(field.label, "inputmode"))
      == (field, if takes_fraction { "text" } else { "numeric" })
  }
}

test "the line under give or take spells out the range, and its slider follows the field" {
  tab = open_tab("/")
  expect tab.value("Give or take") == "0"
  tab.type("Give or take slider", "5")
  expect tab.value("Give or take") == "5"
  expect tab.is_visible("Any cutoff from 83 to 93 is equally likely.")
  tab.type("Give or take", "2 2/3")
  expect tab.value("Give or take slider") == "3"
  expect tab.is_visible("Any cutoff from 85 1/3 to 90 2/3 is equally likely.")
  tab.click("Far behind")
  expect tab.value("Give or take") == "0"
}

test "the form stays beside the results only in a window that's tall enough for all of it" {
  tab = open_tab("/")
  tab.type("Give or take", "2.001")
  for height in [740, 800, 840, 900] {
    tab.resize(1280, height)
    tab.scroll_by(css("html"), 0.0, 300.0)
    form = tab.bounding_box(css(".inputs"))
    expect (form.y >= 0.0) == (height >= 840) and form.y + form.height <= F64(height)
    tab.scroll_by(css("html"), 0.0, -300.0)
  }
}
