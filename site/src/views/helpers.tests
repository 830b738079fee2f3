import test_tabs { BoundingBox, BrowserTab, open_tab }

// She has 2 marks in hand and needs 3. There are two guesses at 60%, and one at 30%.
pub fn open_small_exam() -> BrowserTab {
  tab = open_tab("/")
  tab.type("Two-option questions", "2")
  tab.type("Three-option questions", "1")
  tab.type("Sure questions", "1")
  tab.type("Sure accuracy", "100")
  tab.type("Two-option accuracy", "60")
  tab.type("Three-option accuracy", "30")
  tab.type("Expected cutoff", "3")
  tab
}

pub fn middle(box: BoundingBox) -> F64 { box.x + box.width / 2.0 }

// A line is over a pixel thick, and the browser puts it on a whole pixel.
pub fn is_near(a: F64, b: F64) -> Bool { (a - b).abs() < 2.0 }

// She has no sure questions, one two-option at 50% and one three-option at 30%.
pub fn open_two_guesses(cutoff: Str, give_or_take: Str) -> BrowserTab {
  open_tab(
    "/?marks=2&penalty=1/3&cutoff={cutoff}&give_or_take={give_or_take}&sure=0&sure_accuracy=95&twos=1&twos_accuracy=50&threes=1&threes_accuracy=30"
  )
}
