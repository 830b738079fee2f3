import test_tabs { css }
import ./helpers { open_small_exam }

test "the exact figures are those of the selected plan" with test_tabs {
  tab = open_small_exam()
  tab.click("Show the exact figures")
  tab.click(css("#plan-2-1"))
  expect tab.texts(css(".exact code")) == ["50400000", "100000000"]
  expect tab.texts(css("#workings tbody :is(th, td)")).chunks(6).map(row => row.join(" | ")) == [
    "4 | 0 | 8 | 10.8% | 10.8% | Clears",
    "3 | 1 | 5 1/3 | 39.6% | 50.4% | Clears",
    "2 | 2 | 2 2/3 | 38.4% | 88.8% | Falls short",
    "1 | 3 | 0 | 11.2% | 100% | Falls short",
  ]

  tab.click("Hide the exact figures")
  expect tab.count(css(".exact")) == 0
}
