import test_tabs { css, open_tab }

with test_tabs

// These figures were worked out apart from this program, with Python's exact fractions.
test "each example tells its own story, whatever the form held" {
  tab = open_tab("/")
  tab.click(css("#plan-1-1"))
  tab.type("Penalty", "")
  tab.click("Far behind")
  expect tab.value("Penalty") == "1/3" and tab.is_visible("Yes. Guess every doubtful question.")
  expect tab.texts(css(".plan b")) == ["0%", "8.7%", "4.3%"]
  expect tab.texts(css("#spread .badge")) == ["10 two-option + 20 three-option"]

  tab.click("Already through")
  expect tab.texts(css(".plan b")) == ["100%", "100%", "96.0%"]
  expect tab.texts(css("#plan-0-0 .pin")) == ["●", "★"]
  expect tab.texts(css(".toolbar [aria-pressed=true]")) == ["Already through"]
}
