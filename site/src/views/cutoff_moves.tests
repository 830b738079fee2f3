import test_tabs { css }
import ./helpers { cutoff_rows, open_small_exam }

with test_tabs

test "the table has each plan's chance at nearby cutoffs, and marks the leaders" {
  tab = open_small_exam()
  expect cutoff_rows(tab) == [
    "1 100% 84.0% 88.8%",
    "2 100% 84.0% 88.8%",
    "3 0% 84.0% 50.4%",
    "4 0% 36.0% 50.4%",
    "5 0% 36.0% 50.4%",
    "7 0% 0% 10.8%",
  ]

  expect tab.texts(css(".leader")) == ["100%", "100%", "84.0%", "50.4%", "50.4%", "10.8%"]
  expect tab.texts(css(".expected")) == ["3"]
}

test "each line is drawn from its own plan" {
  tab = open_small_exam()

  // The graph runs from −2 2/3 to 10 2/3, so 2/3 is 25% across, 2 is 35%, 3 1/3 is 45%, and 6 is
  // 65%.
  expect tab.attribute(css("#cutoff-moves [data-landmark=sure_only] polyline"), "points")
    == "0,9.1 35,9.1 35,100 100,100"
  expect tab.attribute(css("#cutoff-moves [data-landmark=best_chance] polyline"), "points")
    == "0,9.1 25,9.1 25,23.6 45,23.6 45,67.3 65,67.3 65,100 100,100"
}

test "pointing at the graph reads off the chances there" {
  tab = open_small_exam()
  expect tab.texts(css("#cutoff-moves .legend li")) == ["At 3:", "● 0%", "★ 84.0%", "◆ 50.4%"]
  tab.hover(css("#cutoff-moves .tick", text: "6"))
  expect tab.texts(css("#cutoff-moves .legend li")) == ["At 6:", "● 0%", "★ 36.0%", "◆ 10.8%"]
}

test "no plan leads at a cutoff that none can reach" {
  tab = open_small_exam()

  // The rows run from 5 to 13, and her top score is 8.
  tab.type("Expected cutoff", "9")
  expect tab.count(css("#cutoff-moves tbody tr")) == 7
  expect tab.texts(css(".leader")) == ["50.4%", "10.8%", "10.8%"]
}
