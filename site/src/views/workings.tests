import test_tabs { css, open_tab }
import ./helpers { link_with, open_small_exam, open_two_guesses, score_rows }

with test_tabs

test "the exact figures are those of the selected plan" {
  tab = open_small_exam()
  tab.click("Show the exact figures")
  tab.click(css("#plan-2-1"))
  expect tab.texts(css(".exact code")) == ["50400000", "100000000"]
  expect tab.texts(css("#workings thead th"))
    == ["Right", "Wrong", "Score", "Exactly", "Chance", "This or better", "Result"]
  expect score_rows(tab) == [
    "4 | 0 | 8.00 | 8 | 10.8% | 10.8% | Clears",
    "3 | 1 | 5.33 | 5 1/3 | 39.6% | 50.4% | Clears",
    "2 | 2 | 2.67 | 2 2/3 | 38.4% | 88.8% | Falls short",
    "1 | 3 | 0.00 | 0 | 11.2% | 100% | Falls short",
  ]

  tab.click("Hide the exact figures")
  expect tab.count(css(".exact")) == 0
}

test "over a range, the exact chance is in its lowest terms, and a score may clear" {
  tab = open_two_guesses("2", "1")
  tab.click("Show the exact figures")
  expect tab.is_visible(
    "1 two-option + 0 three-option: the chance of reaching a cutoff of 1 to 3 is exactly"
  )
  expect tab.texts(css(".exact code")) == ["1", "4"]

  tab.click(css(".plan[data-landmark=best_average]"))
  expect tab.texts(css(".exact code")) == ["7", "30"]
  expect tab.texts(css(".plan[aria-pressed=true] b")) == ["23.3%"]
  expect score_rows(tab) == [
    "2 | 0 | 4.00 | 4 | 15.0% | 15.0% | Clears",
    "1 | 1 | 1.33 | 1 1/3 | 50.0% | 65.0% | May clear (16.7%)",
    "0 | 2 | −1.33 | −1 1/3 | 35.0% | 100% | Falls short",
  ]

  tab.type("Expected cutoff", "5")
  expect tab.texts(css(".exact code")) == ["0", "1"]
  tab.type("Give or take", "1.1")
  expect tab.texts(css(".exact code")) == ["3", "440"]
}

test "sure answers that just miss the top of the range aren't called certain" {
  tab = open_tab("/")
  tab.click("Already through")
  tab.type("Give or take", "2.001")
  tab.click("Show the exact figures")
  expect tab.texts(css(".words h2")) == ["No. Stick to your sure answers."]
  expect tab.texts(css(".plan b"))[..2] == [">99.9%", ">99.9%"]
  expect tab.texts(css(".exact code")) == ["4001", "4002"]

  tab.type("Give or take", "5")
  expect tab.texts(css(".plan b"))[..2] == ["70.0%", "96.8%"]
}

test "a score's share isn't cut off in the table" {
  tab = open_two_guesses("0", "0")
  tab.resize(each(320, 1280), 900)
  tab.click("Show the exact figures")
  tab.type("Give or take", "1.334")
  expect not tab.overflows_horizontally(css("#workings td", text: "May clear (>99.9%)"))
}

test "the longest exact score isn't cut off in the table" {
  tab = open_tab(
    link_with(marks: "99.999", penalty: "0.997", sure: (200, 0), twos: (0, 50), threes: (1, 0))
  )
  tab.resize(each(320, 1280), 900)
  tab.click("Show the exact figures")
  tab.click(css("#plan-0-1"))
  expect tab.texts(css("#workings td:nth-child(4)")) == ["−20039 499603/1000000"]
  for column in 1..=4 {
    expect not tab.overflows_horizontally(css("#workings thead th:nth-child({column})"))
    expect not tab.overflows_horizontally(css("#workings tbody tr > :nth-child({column})"))
  }
}

test "a desktop shows every column without scrolling" {
  tab = open_two_guesses("2", "1")
  tab.resize(1280, 900)
  tab.click("Show the exact figures")
  frame = tab.bounding_box(css("#workings .figures"))
  last = tab.bounding_box(css("#workings thead th", text: "Result"))
  expect last.x + last.width < frame.x + frame.width + 1.0
}
