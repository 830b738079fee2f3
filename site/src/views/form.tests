import test_tabs { css, open_tab }

with test_tabs

test "each field reaches the advice" {
  tab = open_tab("/")
  tab.type("Sure questions", "2")
  tab.type("Sure accuracy", "90")
  tab.type("Two-option questions", "1")
  tab.type("Two-option accuracy", "60")
  tab.type("Three-option questions", "1")
  tab.type("Three-option accuracy", "30")
  tab.type("Marks per question", "4/3")
  tab.type("Penalty", "1/4")
  tab.type("Expected cutoff", "3 2/3")

  // She needs 3 of the 4 right, and the chance of that is 0.81 × 0.72 + 0.18 × 0.18.
  expect tab.texts(css(".plan b")) == ["0%", "61.6%", "61.6%"]
  expect tab.texts(css(".plan .average")) == ["Average 2.33", "Average 3.17", "Average 3.17"]
}

test "a slider and its field follow each other" {
  tab = open_tab("/")
  tab.type("Sure accuracy slider", "100")
  expect tab.value("Sure accuracy") == "100" and tab.is_visible("No. You’re already through.")
  tab.type("Expected cutoff slider", "146")
  expect tab.value("Expected cutoff") == "146"
  expect tab.texts(css(".plan b")) == ["0%", "<0.1%", "<0.1%"]
  tab.type("Two-option accuracy", "61")
  expect tab.value("Two-option accuracy slider") == "61"
}

test "the hints say what a guess is worth" {
  tab = open_tab("/")
  tab.type("Three-option accuracy", "20")
  expect tab.texts(css(".hint"))[1..] == [
    "On average, each guess gains 0.67 marks.",
    "On average, each guess loses 0.13 marks.",
    "A wrong answer scores −2/3, so a guess breaks even at 25% accuracy.",
  ]

  tab.type("Penalty", "0.25")
  expect tab.texts(css(".hint"))[2] == "On average, each guess breaks even."
}

test "a half-filled form says so, and keeps what was typed" {
  tab = open_tab("/")
  tab.type("Penalty", "1/")
  tab.type("Sure accuracy", "100")
  expect tab.value("Penalty") == "1/" and tab.attribute("Penalty", "aria-invalid") == "true"
  expect tab.count(css(".problem")) == 1
  expect tab.has_text(css(".stale-notice"), "earlier numbers")

  tab.type("Penalty", "1/3")
  expect tab.count(css(".problem, .stale-notice")) == 0
  expect tab.is_visible("No. You’re already through.")
}

test "no plan is called the best chance when none can pass" {
  tab = open_tab("/")
  tab.type("Expected cutoff", "146.01")
  expect tab.texts(css(".plan .name")) == ["● Sure answers only", "◆ Best average"]
}

test "a paper's button sets the marking, and is pressed while the marking matches" {
  tab = open_tab("/")
  tab.click("UPPSC")
  expect (tab.value("Marks per question"), tab.value("Penalty")) == ("4/3", "1/3")
  expect tab.texts(css(".plan .average"))[0] == "Average 56.00"
  tab.type("Penalty", "0.25")
  expect tab.count(css("aside [aria-pressed=true]")) == 0
  tab.type("Marks per question", "2")
  expect tab.texts(css("aside [aria-pressed=true]")) == ["MPSC"]
}

test "she's warned if she enters more questions than the paper has" {
  tab = open_tab("/")
  tab.type("Sure questions", "73")
  expect tab.texts(css("aside .warning")) == ["That’s 101 questions, and UPSC GS has only 100."]
  tab.type("Sure questions", "72")
  expect tab.count(css("aside .warning")) == 0
}

test "the cutoff's slider returns to the cutoff after its range has shrunk and grown" {
  tab = open_tab("/")
  tab.type("Sure questions", "4")
  expect tab.value("Expected cutoff slider") == "64"
  tab.type("Sure questions", "46")
  expect tab.value("Expected cutoff slider") == "88"
}
