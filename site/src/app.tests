import test_tabs { BrowserTab, becomes_true, css, open_tab }
import ./views/helpers { best_plan, copied_link, cutoff_rows, link_with, open_two_guesses }

with test_tabs

// These figures were worked out apart from this program, with Python's exact fractions.
test "the first screen answers the question for an example" {
  tab = open_tab("/")
  expect tab.texts(css(".words > *")) == [
    "Yes, but only 15 of your 28 doubtful questions.",
    "Attempt all 12 you’ve narrowed to two options, and 3 of the 16 you’ve narrowed to three options. That lifts your chance of reaching 88 from 9.9% to 80.8%.",
    "Playing for marks would raise your average from 92.16 to 92.85, but cut your chance from 80.8% to 70.9%.",
  ]
  expect tab.texts(css(".plan b")) == ["9.9%", "80.8%", "70.9%"]
  expect tab.texts(css(".plan .average")) == ["Average 84.00", "Average 92.16", "Average 92.85"]
  expect tab.texts(css(".plan .attempts"))
    == ["No guesses", "12 two-option + 3 three-option", "12 two-option + 16 three-option"]
}

test "a range changes the advice, and each figure is for the range or for one of its ends" {
  tab = open_tab("/")
  expect tab.has_text(css("[data-measure] .note"), "staircase") and tab.count(css(".at-ends")) == 0
  tab.type("Give or take", "5")
  expect tab.texts(css(".words > *")) == [
    "Yes, but only 12 of your 28 doubtful questions.",
    "Attempt all 12 you’ve narrowed to two options, and none of the 16 you’ve narrowed to three options. That lifts your chance of reaching a cutoff of 83 to 93 from 21.7% to 73.0%.",
    "Playing for marks would raise your average from 92.00 to 92.85, but cut your chance from 73.0% to 72.5%.",
  ]

  expect tab.texts(css(".plan :is(b, .at-ends, .attempts)")).chunks(3).map(it => it.join(" | "))
    == [
      "21.7% | 60.8% at 83, 0% at 93 | No guesses",
      "73.0% | 92.2% at 83, 37.9% at 93 | 12 two-option + 0 three-option",
      "72.5% | 89.3% at 83, 44.2% at 93 | 12 two-option + 16 three-option",
    ]

  expect tab.texts(css("#plan-12-0 :is(.figure, .pin)")) == ["73", "★"]
  expect tab.texts(css("[data-measure] .note")) == ["Pick a square to see its scores."]
  expect tab.texts(css("#spread .readout")) == [
    "You attempt 57, and need 46 right for 83 and 50 for 93. Your chance is 73.0%, and your average is 92.00.",
  ]

  rows = cutoff_rows(tab)
  expect rows.map(it => it.first_bytes(2)).join(" ") == "83 84 86 87 88 89 90 92 93"
  expect [rows[0], rows[4], rows[8]]
    == ["83 60.8% 92.2% 89.3%", "88 9.9% 71.7% 70.9%", "93 0% 37.9% 44.2%"]
  expect tab.has_text(css("#cutoff-moves .note"), "The advice is for a cutoff of 83 to 93,")

  tab.click(css("#plan-12-3"))
  expect tab.has_text(css("#spread .readout"), "Your chance is 72.7%")
  tab.resize(360, 700)
  expect tab.is_visible("Best chance: 73.0%, with 12 guesses ↓")
}

test "a plan that only touches the bottom of the range has no chance, but has one at that end" {
  tab = open_two_guesses("5", "1")
  expect tab.texts(css(".words h2")) == ["No plan scores above 4."]
  expect tab.texts(css(".plan[aria-pressed=true] :is(.name, b, .at-ends, .attempts)"))
    == ["◆ Best average", "0%", "15.0% at 4, 0% at 6", "1 two-option + 1 three-option"]
}

test "a blank paper draws every part of the page" {
  tab = open_tab(link_with(sure: (0, 0), twos: (0, 0), threes: (0, 0)))
  expect tab.is_visible("No plan reaches 88.")
  expect tab.texts(css(".figure")) == ["0"]
  expect tab.texts(css(".cutoff")) == ["Cutoff 88 →", "Cutoff 88 →"]
  expect tab.count(css("#spread .chart .bar")) == 1
}

test "the page calls a chance of under 1% a long shot, and still gives the best plan" {
  tab = open_tab(link_with(sure: (20, 90), twos: (20, 55), threes: (15, 35)))
  expect tab.texts(css(".words h2")) == ["Reaching 88 is a long shot."]
  expect best_plan(tab) == ["<0.1%", "20 two-option + 15 three-option"]
}

fn open_largest_exam(give_or_take: Str? = none) -> BrowserTab {
  open_tab(
    link_with(
      marks: "99.999",
      penalty: "0.997",
      cutoff: "9999.999",
      give_or_take: give_or_take,
      sure: (200, 77),
      twos: (50, 53),
      threes: (50, 49),
    )
  )
}

test "the largest exam, with the most awkward fractions, overflows nothing" {
  set_time_limit(5m)
  tab = open_largest_exam()
  expect tab.count(css(".figure")) == 51 * 51
  expect tab.texts(css(".plan b")) == ["77.7%", "80.8%", "80.8%"]
  expect tab.count(css("#cutoff-moves tbody tr")) == 7
}

test "the largest exam overflows nothing over the widest range, with the most awkward ends" {
  set_time_limit(5m)
  tab = open_largest_exam(give_or_take: "99 998/999")
  expect tab.is_visible("Any cutoff from 9900 1/999000 to 10099 997001/999000 is equally likely.")
  expect tab.texts(css(".plan b")) == ["75.5%", "79.2%", "79.2%"]
  expect tab.texts(css("#plan-50-0 .pin")) == ["★", "◆"]
  expect tab.texts(css("#plan-50-50 .figure, #plan-25-25 .figure")) == ["75", "75"]
  expect tab.count(css("#cutoff-moves tbody tr")) == 9

  // The best chance attempts 250 questions.
  expect tab.texts(css(".ends span")) == ["At worst −24924.75", "All scores", "At best 24999.75"]
  tab.click("Show the exact figures")
  expect tab.texts(css("#workings tbody :is(th, td)"))[7..11]
    == ["249", "1", "24800.05", "24800 51997/1000000"]
}

test "the page fits a phone, and the form's last button leads to the advice" {
  tab = open_tab("/")
  tab.resize(360, 700)
  expect not tab.overflows_horizontally(css("html"))
  tab.click("Best chance: 80.8%, with 15 guesses ↓")
  expect becomes_true(2s, () => 0.0 <= tab.bounding_box(css("#verdict")).y < 100.0)
}

test "random clicks and typing never break the page" {
  set_time_limit(2m)
  open_tab("/").run_random_steps(60)
}

test "each card's meter is filled as far as its chance" {
  tab = open_tab("/")
  whole = tab.bounding_boxes(css(".meter"))[0].width
  filled = tab.bounding_boxes(css(".meter span")).map(box => (100.0 * box.width / whole).round())
  expect filled == [10.0, 81.0, 71.0]
}

type Change = pick_square | pick_card | move_cutoff | open_example

fn make(tab: BrowserTab, change: Change) {
  match change {
    :pick_square => tab.tap(css("#plan-3-3"))
    :pick_card => tab.tap(css(".plan[data-landmark=best_average]"))
    :move_cutoff => tab.type("Expected cutoff slider", "91")
    :open_example => tab.tap("Far behind")
  }
}

fn readout_and_legends(tab: BrowserTab) -> List<Text> { tab.texts(css(".readout, .legend")) }

test "a tap on a chart leaves no trace once the plan or the numbers change" {
  set_time_limit(2m)
  (touched, untouched) = (open_tab("/"), open_tab("/", browser: "other"))
  touched.tap(css(each("#spread .chart", "#cutoff-moves .chart")))
  expect readout_and_legends(touched) != readout_and_legends(untouched)

  change = Change.all[each(0..4)]
  make(touched, change)
  make(untouched, change)
  expect readout_and_legends(touched) == readout_and_legends(untouched)
}

test "a cutoff is written in decimals if three places give it, and kept as she typed it" {
  set_time_limit(2m)
  tab = open_tab("/")
  tab.type("Expected cutoff", "87.545")
  expect tab.has_text(css(".words"), "chance of reaching 87.545 from 9.9% to 80.8%.")
  expect tab.texts(css("#cutoff-moves tbody tr > :first-child"))
    == ["83.545", "85.545", "86.545", "87.545", "88.545", "89.545", "91.545"]
  expect tab.texts(css(".cutoff")) == ["Cutoff 87.545", "Cutoff 87.545"]

  tab.type("Expected cutoff", "87 1/8")
  expect tab.has_text(css(".words"), "chance of reaching 87.125 from")
  tab.reload()
  expect tab.value("Expected cutoff") == "87 1/8"
  expect open_tab(copied_link(tab), browser: "friend").value("Expected cutoff") == "87 1/8"
}

test "a range's ends are written as a cutoff is" {
  tab = open_tab("/")
  tab.type("Give or take", "2.001")
  expect tab.is_visible("Any cutoff from 85.999 to 90.001 is equally likely.")
  expect tab.value("Give or take") == "2.001"
  expect best_plan(tab) == ["75.8%", "12 two-option + 0 three-option"]

  tab.type("Give or take", "1/3")
  expect tab.is_visible("Any cutoff from 87 2/3 to 88 1/3 is equally likely.")
  expect tab.value("Give or take") == "1/3"
  expect best_plan(tab) == ["78.1%", "12 two-option + 2 three-option"]
}

// UPPSC gives 4/3 a question, so 50 that are certain score 66 2/3.
fn open_uppsc(
  cutoff: Str,
  give_or_take: Str = "0",
  sure: Int = 50,
  doubtful: Int = 0,
) -> BrowserTab {
  open_tab(
    link_with(
      marks: "4/3",
      cutoff: cutoff,
      give_or_take: give_or_take,
      sure: (sure, 100),
      twos: (doubtful, 50),
      threes: (doubtful, 27),
    )
  )
}

test "a card's average is exact where two decimals would be across her cutoff or her range's end" {
  (cutoff, give_or_take, sure, chance, average) = each(
    ("66.67", "0", 50, "0%", "Average 66 2/3"),
    ("65.67", "1", 50, "99.8%", "Average 66 2/3"),
    ("60", "0", 50, "100%", "Average 66.67"),
    ("65 1/3", "0", 49, "100%", "Average 65 1/3"),
  )

  tab = open_uppsc(cutoff, give_or_take: give_or_take, sure: sure)
  cards = if chance == "0%" { 2 } else { 3 }  // With no chance, there's no card for the best.
  expect tab.texts(css(".plan b")) == List.filled(cards, Text(chance))
  expect tab.texts(css(".plan .average")) == List.filled(cards, Text(average))
}

test "a sentence doesn't give her the average that it says is out of reach" {
  expect open_uppsc("66.67").texts(css("#spread .readout"))
    == ["You attempt 50, which is too few to reach 66.67. Your average is 66 2/3."]
}

test "the grid's legend isn't rounded across her cutoff, and its squares keep whole numbers" {
  tab = open_uppsc("66.67", doubtful: 1)
  tab.click("Average score")
  expect tab.texts(css(".range span")) == ["66 2/3", "67.15"]
  expect tab.texts(css("#plan-0-0 .figure")) == ["67"]
}

test "what playing for marks would gain isn't rounded across her cutoff" {
  tab = open_tab("/")
  tab.type("Expected cutoff", "92.853")
  expect tab.texts(css(".words .muted")) == [
    "Playing for marks would raise your average from 92.80 to 92 64/75, but cut your chance from 54.4% to 44.2%.",
  ]
}

test "an average that takes the most digits fits its card and the legend, at any width" {
  set_time_limit(2m)
  tab = open_tab(
    link_with(
      marks: "99.999",
      penalty: "0.997",
      cutoff: "9137.57",
      sure: (169, 77),
      twos: (1, 50),
      threes: (0, 30),
    )
  )
  tab.click("Average score")
  expect tab.texts(css(".plan .average"))[0] == "Average 9137 56962339/100000000"
  for width in [320, 412, 660, 1024] {
    tab.resize(width, 900)
    expect not tab.overflows_horizontally(css("html, .plans, .plan, .legend"))
  }
}
