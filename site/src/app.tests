// The page as a whole. Each view, and each part of the state, has its own tests beside it.
import test_tabs { BrowserTab, css, open_tab }
import ./views/helpers { cutoff_rows, link_with }

with test_tabs

// These figures were worked out apart from this program, with Python's exact fractions.
test "the first screen answers the question for an example" {
  tab = open_tab("/")
  expect tab.texts(css(".words > *")) == [
    "Yes, but only 15 of your 28 doubtful questions.",
    "Attempt all 12 you’ve narrowed to two options, and 3 of the 16 you’ve narrowed to three options. That lifts your chance of reaching 88 from 9.9% to 80.8%.",
    "Playing for marks would raise your average from 92.16 to 92.85, but cut your chance from 80.8% to 70.9%.",
  ]
  expect tab.texts(css(".plan b")) == ["9.9%", "80.8%", "70.9%"]
  expect tab.texts(css(".plan .average")) == ["Average 84.00", "Average 92.16", "Average 92.85"]
  expect tab.texts(css(".plan .attempts"))
    == ["No guesses", "12 two-option + 3 three-option", "12 two-option + 16 three-option"]
}

test "a range changes the advice, and each figure is for the range or for one of its ends" {
  tab = open_tab("/")
  expect tab.has_text(css("[data-measure] .note"), "staircase") and tab.count(css(".at-ends")) == 0
  tab.type("Give or take", "5")
  expect tab.texts(css(".words > *")) == [
    "Yes, but only 12 of your 28 doubtful questions.",
    "Attempt all 12 you’ve narrowed to two options, and none of the 16 you’ve narrowed to three options. That lifts your chance of reaching a cutoff of 83 to 93 from 21.7% to 73.0%.",
    "Playing for marks would raise your average from 92.00 to 92.85, but cut your chance from 73.0% to 72.5%.",
  ]

  expect tab.texts(css(".plan :is(b, .at-ends, .attempts)")).chunks(3).map(it => it.join(" | "))
    == [
      "21.7% | 60.8% at 83, 0% at 93 | No guesses",
      "73.0% | 92.2% at 83, 37.9% at 93 | 12 two-option + 0 three-option",
      "72.5% | 89.3% at 83, 44.2% at 93 | 12 two-option + 16 three-option",
    ]

  expect tab.texts(css("#plan-12-0 :is(.figure, .pin)")) == ["73", "★"]
  expect tab.texts(css("[data-measure] .note")) == ["Pick a square to see its scores."]
  expect tab.texts(css("#spread .readout")) == [
    "You attempt 57, and need 46 right for 83 and 50 for 93. Your chance is 73.0%, and your average is 92.00.",
  ]

  rows = cutoff_rows(tab)
  expect rows.map(it => it.first_bytes(2)).join(" ") == "83 84 86 87 88 89 90 92 93"
  expect [rows[0], rows[4], rows[8]]
    == ["83 60.8% 92.2% 89.3%", "88 9.9% 71.7% 70.9%", "93 0% 37.9% 44.2%"]
  expect tab.has_text(css("#cutoff-moves .note"), "The advice is for a cutoff of 83 to 93,")

  tab.click(css("#plan-12-3"))
  expect tab.has_text(css("#spread .readout"), "Your chance is 72.7%")
  tab.resize(360, 700)
  expect tab.is_visible("Best chance: 73.0%, with 12 guesses ↓")
}

test "with no penalty, every guess is worth making and no score is below zero" {
  tab = open_tab("/")
  tab.type("Penalty", "0")
  expect tab.texts(css(".hint")).last() == "A wrong answer costs nothing."
  expect tab.texts(css(".words h2")) == ["Yes. Guess every doubtful question."]
  expect tab.texts(css(".plan b")) == ["33.5%", ">99.9%", ">99.9%"]
  expect tab.texts(css(".plan .average")) == ["Average 85.50", "Average 106.14", "Average 106.14"]
  expect tab.texts(css(".ends span")) == ["At worst 0.00", "All scores", "At best 146.00"]
}

test "a blank paper draws every part of the page" {
  tab = open_tab(link_with(sure: (0, 0), twos: (0, 0), threes: (0, 0)))
  expect tab.is_visible("No plan reaches 88.")
  expect tab.texts(css(".figure")) == ["0"]
  expect tab.texts(css(".cutoff")) == ["Cutoff 88 →", "Cutoff 88 →"]
  expect tab.count(css("#spread .chart .bar")) == 1
}

fn open_largest_exam(give_or_take: Str? = none) -> BrowserTab {
  open_tab(
    link_with(
      marks: "99.999",
      penalty: "0.997",
      cutoff: "9999.999",
      give_or_take: give_or_take,
      sure: (200, 77),
      twos: (50, 53),
      threes: (50, 49),
    )
  )
}

test "the largest exam, with the most awkward fractions, overflows nothing" {
  set_time_limit(5m)
  tab = open_largest_exam()
  expect tab.count(css(".figure")) == 51 * 51
  expect tab.texts(css(".plan b")) == ["77.7%", "80.8%", "80.8%"]
  expect tab.count(css("#cutoff-moves tbody tr")) == 7
}

test "the largest exam overflows nothing over the widest range, with the most awkward ends" {
  set_time_limit(5m)
  tab = open_largest_exam(give_or_take: "99 998/999")
  expect tab.is_visible("Any cutoff from 9900 1/999000 to 10099 997001/999000 is equally likely.")
  expect tab.texts(css(".plan b")) == ["75.5%", "79.2%", "79.2%"]
  expect tab.texts(css("#plan-50-0 .pin")) == ["★", "◆"]
  expect tab.texts(css("#plan-50-50 .figure, #plan-25-25 .figure")) == ["75", "75"]
  expect tab.count(css("#cutoff-moves tbody tr")) == 9

  // The best chance attempts 250 questions.
  expect tab.texts(css(".ends span")) == ["At worst −24924.75", "All scores", "At best 24999.75"]
  tab.click("Show the exact figures")
  expect tab.texts(css("#workings tbody :is(th, td)"))[7..11]
    == ["249", "1", "24800.05", "24800 51997/1000000"]
}

test "random clicks and typing never break the page" {
  set_time_limit(2m)
  open_tab("/").run_random_steps(60)
}
