import test_tabs { BoundingBox, BrowserTab, open_tab }

// She has 2 marks in hand and needs 3. There are two guesses at 60%, and one at 30%.
pub fn open_small_exam() -> BrowserTab {
  tab = open_tab("/")
  tab.type("Two-option questions", "2")
  tab.type("Three-option questions", "1")
  tab.type("Sure questions", "1")
  tab.type("Sure accuracy", "100")
  tab.type("Two-option accuracy", "60")
  tab.type("Three-option accuracy", "30")
  tab.type("Expected cutoff", "3")
  tab
}

pub fn middle(box: BoundingBox) -> F64 { box.x + box.width / 2.0 }

// A line is over a pixel thick, and the browser puts it on a whole pixel.
pub fn is_near(a: F64, b: F64) -> Bool { (a - b).abs() < 2.0 }
