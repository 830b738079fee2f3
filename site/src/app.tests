import test_tabs { css, open_tab }

with test_tabs

// These figures were worked out apart from this program, with Python's exact fractions.
test "the first screen answers the question for an example" {
  tab = open_tab("/")
  expect tab.texts(css(".words > *")) == [
    "Yes, but only 15 of your 28 doubtful questions.",
    "Attempt all 12 you’ve narrowed to two options, and 3 of the 16 you’ve narrowed to three options. That lifts your chance of reaching 88 from 9.9% to 80.8%.",
    "Playing for marks would raise your average from 92.16 to 92.85, but cut your chance from 80.8% to 70.9%.",
  ]
  expect tab.texts(css(".plan b")) == ["9.9%", "80.8%", "70.9%"]
  expect tab.texts(css(".plan .average")) == ["Average 84.00", "Average 92.16", "Average 92.85"]
  expect tab.texts(css(".plan .attempts"))
    == ["No guesses", "12 two-option + 3 three-option", "12 two-option + 16 three-option"]
}
