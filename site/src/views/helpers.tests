import test_tabs { BrowserTab, open_tab }

// She has 2 marks in hand and needs 3. There are two guesses at 60%, and one at 30%.
pub fn open_small_exam() -> BrowserTab {
  tab = open_tab("/")
  tab.type("Two-option questions", "2")
  tab.type("Three-option questions", "1")
  tab.type("Sure questions", "1")
  tab.type("Sure accuracy", "100")
  tab.type("Two-option accuracy", "60")
  tab.type("Three-option accuracy", "30")
  tab.type("Expected cutoff", "3")
  tab
}
