// Each place on the page writes its cutoffs, scores and averages by the rules for them.
import test_tabs { BrowserTab, css, open_tab }
import ./helpers { bar_readouts, best_plan, copied_link, link_with, open_two_guesses, score_rows }

with test_tabs

test "a cutoff is written in decimals if three places give it, and kept as she typed it" {
  set_time_limit(2m)
  tab = open_tab("/")
  tab.type("Expected cutoff", "87.545")
  expect tab.has_text(css(".words"), "chance of reaching 87.545 from 9.9% to 80.8%.")
  expect tab.texts(css("#cutoff-moves tbody tr > :first-child"))
    == ["83.545", "85.545", "86.545", "87.545", "88.545", "89.545", "91.545"]
  expect tab.texts(css(".cutoff")) == ["Cutoff 87.545", "Cutoff 87.545"]

  tab.type("Expected cutoff", "87 1/8")
  expect tab.has_text(css(".words"), "chance of reaching 87.125 from")
  tab.reload()
  expect tab.value("Expected cutoff") == "87 1/8"
  expect open_tab(copied_link(tab), browser: "friend").value("Expected cutoff") == "87 1/8"
}

test "a range's ends are written as a cutoff is" {
  tab = open_tab("/")
  tab.type("Give or take", "2.001")
  expect tab.is_visible("Any cutoff from 85.999 to 90.001 is equally likely.")
  expect tab.value("Give or take") == "2.001"
  expect best_plan(tab) == ["75.8%", "12 two-option + 0 three-option"]

  tab.type("Give or take", "1/3")
  expect tab.is_visible("Any cutoff from 87 2/3 to 88 1/3 is equally likely.")
  expect tab.value("Give or take") == "1/3"
  expect best_plan(tab) == ["78.1%", "12 two-option + 2 three-option"]
}

test "a bar's score has two decimals, with or without a range" {
  set_time_limit(2m)
  tab = open_tab("/")
  expect tab.texts(css(".ends span")) == ["At worst −40.00", "All scores", "At best 120.00"]
  said = bar_readouts(tab)
  expect said.has(
    "47 right and 13 wrong make 85.33, which falls short. The chance of that score is 9.1%."
  )
  expect said.has(
    "49 right and 11 wrong make 90.67, which clears the cutoff. The chance of that score is 16.0%."
  )

  tab.type("Give or take", "5")
  expect bar_readouts(tab).any(
    it => it.starts_with("46 right and 11 wrong make 84.67, which may clear: it’s above 16.7% of")
  )
}

test "neither a bar's score nor the worst or best is rounded across the cutoff" {
  tab = open_two_guesses("1 1/3", "0")
  tab.click(css("#plan-1-1"))
  expect bar_readouts(tab)[1]
    .starts_with("1 right and 1 wrong make 1 1/3, which clears the cutoff.")

  tab.click("UPPSC")
  tab.type("Expected cutoff", "2.67")
  expect tab.is_visible("No plan reaches 2.67.")
  expect tab.is_visible("At worst −0.89") and tab.is_visible("At best 2 2/3")

  // This range starts at −0.89.
  tab.type("Expected cutoff", "0")
  tab.type("Give or take", "0.89")
  expect tab.is_visible("At worst −8/9") and tab.is_visible("At best 2.67")
}

test "a score has two decimals beside its exact value, unless they cross the cutoff" {
  tab = open_two_guesses("2", "0")
  tab.click("UPPSC")
  tab.click("Show the exact figures")
  expect best_plan(tab) == ["15.0%", "1 two-option + 1 three-option"]
  expect tab.has_text(css("aside"), "A wrong answer scores −4/9,")
  expect score_rows(tab) == [
    "2 | 0 | 2.67 | 2 2/3 | 15.0% | 15.0% | Clears",
    "1 | 1 | 0.89 | 8/9 | 50.0% | 65.0% | Falls short",
    "0 | 2 | −0.89 | −8/9 | 35.0% | 100% | Falls short",
  ]

  tab.type("Expected cutoff", "0.89")
  tab.click(css("#plan-1-1"))
  expect score_rows(tab) == [
    "2 | 0 | 2.67 | 2 2/3 | 15.0% | 15.0% | Clears",
    "1 | 1 | 8/9 | 8/9 | 50.0% | 65.0% | Falls short",
    "0 | 2 | −0.89 | −8/9 | 35.0% | 100% | Falls short",
  ]
}

test "a half is rounded away from zero, and eighths are exact in decimals" {
  tab = open_two_guesses("3", "0")
  tab.type("Marks per question", "2.5")
  tab.type("Penalty", "1/4")
  tab.click("Show the exact figures")
  expect tab.has_text(css("aside"), "A wrong answer scores −0.625,")
  expect score_rows(tab) == [
    "2 | 0 | 5.00 | 5 | 15.0% | 15.0% | Clears",
    "1 | 1 | 1.88 | 1.875 | 50.0% | 65.0% | Falls short",
    "0 | 2 | −1.25 | −1.25 | 35.0% | 100% | Falls short",
  ]

  tab.click(css("#plan-1-0"))
  expect score_rows(tab) == [
    "1 | 0 | 2.50 | 2.5 | 50.0% | 50.0% | Falls short",
    "0 | 1 | −0.63 | −0.625 | 50.0% | 100% | Falls short",
  ]
}

// UPPSC gives 4/3 a question, so 50 that are certain score 66 2/3.
fn open_uppsc(
  cutoff: Str,
  give_or_take: Str = "0",
  sure: Int = 50,
  doubtful: Int = 0,
) -> BrowserTab {
  open_tab(
    link_with(
      marks: "4/3",
      cutoff: cutoff,
      give_or_take: give_or_take,
      sure: (sure, 100),
      twos: (doubtful, 50),
      threes: (doubtful, 27),
    )
  )
}

test "a card's average is exact where two decimals would be across her cutoff or her range's end" {
  (cutoff, give_or_take, sure, chance, average) = each(
    ("66.67", "0", 50, "0%", "Average 66 2/3"),
    ("65.67", "1", 50, "99.8%", "Average 66 2/3"),
    ("60", "0", 50, "100%", "Average 66.67"),
    ("65 1/3", "0", 49, "100%", "Average 65 1/3"),
  )

  tab = open_uppsc(cutoff, give_or_take: give_or_take, sure: sure)
  cards = if chance == "0%" { 2 } else { 3 }  // With no chance, there's no card for the best.
  expect tab.texts(css(".plan b")) == List.filled(cards, Text(chance))
  expect tab.texts(css(".plan .average")) == List.filled(cards, Text(average))
}

test "a sentence doesn't give her the average that it says is out of reach" {
  expect open_uppsc("66.67").texts(css("#spread .readout"))
    == ["You attempt 50, which is too few to reach 66.67. Your average is 66 2/3."]
}

test "the grid's legend isn't rounded across her cutoff, and its squares keep whole numbers" {
  tab = open_uppsc("66.67", doubtful: 1)
  tab.click("Average score")
  expect tab.texts(css(".shades span")) == ["66 2/3", "67.15"]
  expect tab.texts(css("#plan-0-0 .figure")) == ["67"]
}

test "an average that's just the bottom of her range is exact, on its card and in the legend" {
  tab = open_tab(
    link_with(
      marks: "4/3",
      cutoff: "67 2/3",
      give_or_take: "1",
      sure: (50, 100),
      twos: (1, 50),
      threes: (0, 27),
    )
  )
  expect tab.texts(css(".plan[data-landmark=sure_only] :is(b, .at-ends, .average)"))
    == ["0%", "100% at 66 2/3, 0% at 68 2/3", "Average 66 2/3"]
  expect tab.texts(css(".plan[data-landmark=best_chance] :is(b, .average)"))
    == ["33.3%", "Average 67.11"]
  tab.click("Average score")
  expect tab.texts(css(".shades span")) == ["66 2/3", "67.11"]
}

test "what playing for marks would gain isn't rounded across her cutoff" {
  tab = open_tab("/")
  tab.type("Expected cutoff", "92.853")
  expect tab.texts(css(".words .muted")) == [
    "Playing for marks would raise your average from 92.80 to 92 64/75, but cut your chance from 54.4% to 44.2%.",
  ]
}

test "an average that takes the most digits fits its card and the legend, at any width" {
  set_time_limit(2m)
  tab = open_tab(
    link_with(
      marks: "99.999",
      penalty: "0.997",
      cutoff: "9137.57",
      sure: (169, 77),
      twos: (1, 50),
      threes: (0, 30),
    )
  )
  tab.click("Average score")
  expect tab.texts(css(".plan .average"))[0] == "Average 9137 56962339/100000000"
  for width in [320, 412, 660, 1024] {
    tab.resize(width, 900)
    expect not tab.overflows_horizontally(css("html, .plans, .plan, .legend"))
  }
}
