import test_tabs { BoundingBox, BrowserTab, css, open_tab }
import ./helpers { link_with, open_small_exam }

with test_tabs

fn selected_id(tab: BrowserTab) -> Text? { tab.attribute(css("td[aria-selected=true]"), "id") }

test "each square has its plan's chance, or its average" {
  tab = open_small_exam()

  // One right guess is enough, until she makes all three. The top row has both two-option guesses.
  expect tab.texts(css("[role=grid] tbody th")) == ["2", "1", "0"]
  expect tab.texts(css("[role=grid] th[scope=col]")) == ["0", "1"]
  expect tab.texts(css(".figure")) == ["84", "50", "60", "72", "0", "30"]
  expect tab.texts(css(".shades span")) == ["0%", "84.0%"]
  expect tab.texts(css("td[style*='100%'] .figure")) == ["84"]

  tab.click("Average score")
  expect tab.texts(css(".figure")) == ["4", "4", "3", "3", "2", "2"]
  expect tab.texts(css(".shades span")) == ["2.00", "4.00"]
  expect tab.attribute(css("[role=grid] td[style*='100%']"), "id") == "plan-2-1"
}

test "every column is numbered up to 20 three-option questions, and past that every fifth" {
  tab = open_tab("/")
  numbers = css("[role=grid] th[scope=col] span:not(.sr-only)")
  tab.type("Three-option questions", "20")
  expect tab.texts(numbers) == List.filled_by(21, threes => "{threes}")
  tab.type("Three-option questions", "21")
  expect tab.texts(numbers) == ["0", "5", "10", "15", "20"]
}

test "the pins show where the goals part, and a line shows why" {
  tab = open_small_exam()
  expect tab.texts(css("#plan-2-0 .pin")) == ["★"]
  expect tab.texts(css("#plan-2-1 .pin")) == ["◆"]
  expect tab.texts(css("#plan-0-0 .pin")) == ["●"]
  expect tab.texts(css(".left-step .figure")) == ["50"]
  expect tab.texts(css(".bottom-step .figure")) == ["50"]

  tab.type("Two-option questions", "3")
  expect tab.count(css("#plan-3-0.bottom-step:not(.left-step)")) == 1
}

test "the keys move the selection, and stop at the edges" {
  tab = open_small_exam()
  for (key, id) in [
    ("up", "plan-2-0"), ("down", "plan-1-0"), ("left", "plan-1-0"), ("right", "plan-1-1"),
    ("right", "plan-1-1"), ("home", "plan-1-0"), ("up", "plan-2-0"), ("end", "plan-2-1"),
    ("left", "plan-2-0"),
  ] {
    tab.press_in(css("[role=grid]"), key)
    expect selected_id(tab) == id
  }
}

test "an arrow with Ctrl is left to the browser, and one alone moves the selection and the spread" {
  tab = open_tab("/")
  tab.press_in(css("[role=grid]"), "ctrl+down")
  expect selected_id(tab) == "plan-12-3"
  tab.press("down")
  expect tab.texts(css("#spread :is(.badge, .readout)")) == [
    "11 two-option + 3 three-option",
    "You attempt 59 and need 48 right. The chance of that is 75.2%, and your average is 91.49.",
  ]
}

test "a picked card follows its goal as the numbers change" {
  tab = open_small_exam()
  tab.click(css(".plan[data-landmark=best_average]"))
  expect selected_id(tab) == "plan-2-1"
  expect tab.texts(css(".plan[aria-pressed=true] .name")) == ["◆ Best average"]
  tab.type("Three-option questions", "4")
  expect selected_id(tab) == "plan-2-4"
}

test "a picked square stays, until she no longer has that many questions" {
  tab = open_small_exam()
  tab.click(css("#plan-1-1"))
  tab.type("Expected cutoff", "4")
  expect selected_id(tab) == "plan-1-1"
  tab.type("Three-option questions", "0")
  expect selected_id(tab) == "plan-1-0" and tab.texts(css("#plan-1-0 .pin")) == ["★"]
}

test "a square that's nearly certain or nearly hopeless doesn't say 100 or 0" {
  tab = open_small_exam()
  tab.type("Two-option accuracy", "99")
  tab.type("Three-option accuracy", "100")
  expect tab.texts(css(".figure")) == [">99", ">99", "99", "100", "0", "100"]

  // Now two of her guesses have to be right.
  tab.type("Two-option accuracy", "1")
  tab.type("Expected cutoff", "5")
  expect tab.texts(css(".figure")) == ["<1", "2", "0", "1", "0", "0"]
}

test "the legend doesn't call every plan certain when some can fail" {
  tab = open_tab(link_with(sure: (55, 100), twos: (20, 80), threes: (15, 50)))
  expect tab.texts(css("#plan-20-15 .figure")) == [">99"]
  expect tab.texts(css(".shades span")) == [">99.9%", "100%"]
}

test "the legend doesn't call every plan hopeless when some can pass" {
  tab = open_tab(link_with(cutoff: "402", sure: (200, 1), twos: (1, 80), threes: (0, 50)))
  expect tab.texts(css(".figure")) == ["<1", "0"]
  expect tab.texts(css(".shades span")) == ["0%", "<0.1%"]
}

test "the keys keep the picked square in sight, in a grid that's taller than the window" {
  tab = open_small_exam()
  tab.resize(1280, 400)
  tab.type("Two-option questions", "30")
  tab.click(css("#plan-30-0"))
  for _ in 0..30 { tab.press("down") }

  square = tab.bounding_box(css("#plan-0-0[aria-selected=true]"))
  expect 0.0 < square.y + square.height / 2.0 < 400.0
}

// A pin has a ring around it, which its box leaves out.
fn pins(tab: BrowserTab) -> List<BoundingBox> {
  tab.bounding_boxes(css(".pin")).map(it => BoundingBox {
    x: it.x - 1.5,
    y: it.y - 1.5,
    width: it.width + 3.0,
    height: it.height + 3.0,
  })
}

test "on the first screen, the star leaves the figure to its left in sight" {
  tab = open_tab("/")
  tab.resize(1280, 900)
  expect tab.texts(css("#plan-12-2 .figure, #plan-12-3 .pin")) == ["78", "★"]
  figure = tab.bounding_box(css("#plan-12-2 .figure"))
  expect pins(tab).filter(pin => pin.overlaps(figure)) == []
}

test "no pin covers a figure, an axis's number or another pin, in any grid at any width" {
  set_time_limit(5m)
  (cutoff, sure, twos, threes, star) = each(
    ("88", 45, (12, 50), (16, 27), "12-3"),  // The first screen.
    ("86 2/3", 45, (12, 50), (16, 24), "12-1"),  // The diamond is just left of the star.
    ("88", 44, (24, 20), (1, 30), "7-1"),  // The star is among short rows.
    ("88", 45, (30, 20), (12, 21), "0-3"),  // Every pin is in the bottom row.
    ("2", 1, (0, 50), (0, 30), "0-0"),  // Every pin is on the only square.
    ("60", 1, (1, 90), (50, 60), "1-50"),  // Two pins share a narrow square at the right edge.
    ("2", 1, (50, 10), (50, 10), "0-0"),  // The squares are at their smallest.
  )

  tab = open_tab(link_with(cutoff: cutoff, sure: (sure, 95), twos: twos, threes: threes))
  expect tab.texts(css("#plan-{star} .pin")).has("★")
  for width in [320, 360, 412, 768, 1024, 1280, 1920] {
    tab.resize(width, 900)
    figures = tab.bounding_boxes(css(".figure, [role=grid] th span:not(.sr-only), .shades span"))
    shown = pins(tab)
    expect shown.size == 3 and not tab.overflows_horizontally(css("html"))
    for pin in shown {
      expect (width, figures.filter(it => it.height > 0.0 and it.overlaps(pin))) == (width, [])
      expect (width, shown.count(it => it.overlaps(pin))) == (width, 1)
    }
  }
}
