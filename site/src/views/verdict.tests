import test_tabs { becomes_true, css, open_tab }
import ./helpers { best_plan, link_with, open_two_guesses }

with test_tabs

test "the page calls a chance of under 1% a long shot, and still gives the best plan" {
  tab = open_tab(link_with(sure: (20, 90), twos: (20, 55), threes: (15, 35)))
  expect tab.texts(css(".words h2")) == ["Reaching 88 is a long shot."]
  expect best_plan(tab) == ["<0.1%", "20 two-option + 15 three-option"]
}

test "no plan is called the best chance when none can pass" {
  tab = open_tab("/")
  tab.type("Expected cutoff", "146.01")
  expect tab.texts(css(".plan .name")) == ["● Sure answers only", "◆ Best average"]
}

test "when no plan can pass and every guess loses marks, she's told to make none" {
  tab = open_tab(link_with(sure: (10, 100), twos: (2, 20), threes: (3, 20)))
  expect tab.texts(css(".words > *")) == [
    "No plan reaches 88.",
    "The cutoff may turn out lower, so play for marks. Attempt only what you’re sure of.",
  ]

  expect tab.texts(css(".plan b")) == ["0%", "0%"]
  expect tab.texts(css(".plan .attempts")) == ["No guesses", "No guesses"]
  expect tab.texts(css(".plan .average")) == ["Average 20.00", "Average 20.00"]
}

test "a plan that only touches the bottom of the range has no chance, but has one at that end" {
  tab = open_two_guesses("5", "1")
  expect tab.texts(css(".words h2")) == ["No plan scores above 4."]
  expect tab.texts(css(".plan[aria-pressed=true] :is(.name, b, .at-ends, .attempts)"))
    == ["◆ Best average", "0%", "15.0% at 4, 0% at 6", "1 two-option + 1 three-option"]
}

test "each card's meter is filled as far as its chance" {
  tab = open_tab("/")
  whole = tab.bounding_boxes(css(".meter"))[0].width
  filled = tab.bounding_boxes(css(".meter span")).map(box => (100.0 * box.width / whole).round())
  expect filled == [10.0, 81.0, 71.0]
}

test "the page fits a phone, and the form's last button leads to the advice" {
  tab = open_tab("/")
  tab.resize(360, 700)
  expect not tab.overflows_horizontally(css("html"))
  tab.click("Best chance: 80.8%, with 15 guesses ↓")
  expect becomes_true(2s, () => 0.0 <= tab.bounding_box(css("#verdict")).y < 100.0)
}
