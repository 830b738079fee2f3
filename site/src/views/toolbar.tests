import test_tabs { BoundingBox, BrowserTab, css, open_tab, wait }
import ./gestures { press_at }
import ./helpers { example_shown, open_phone, small_link }

with test_tabs

// These figures were worked out apart from this program, with Python's exact fractions.
test "each example tells its own story, whatever the form held" {
  tab = open_tab("/")
  tab.click(css("#plan-1-1"))
  tab.type("Penalty", "")
  tab.click("Far behind")
  expect tab.value("Penalty") == "1/3" and tab.is_visible("Yes. Guess every doubtful question.")
  expect tab.texts(css(".plan b")) == ["0%", "8.7%", "4.3%"]
  expect tab.texts(css("#spread .badge")) == ["10 two-option + 20 three-option"]

  tab.click("Already through")
  expect tab.texts(css(".plan b")) == ["100%", "100%", "96.0%"]
  expect tab.texts(css("#plan-0-0 .pin")) == ["●", "★"]
  expect example_shown(tab) == ["Already through"]
}

test "pressing the spot where Earlier numbers was steps back through her sets" {
  set_time_limit(5m)
  is_finger = each(true, false)
  tab = open_phone("/", has_touch_screen: is_finger)
  for twos in 1..=4 {
    tab.click("Borderline")
    tab.type("Two-option questions", "{twos}")
  }

  for width in [320, 360, 375, 390, 412, 768, 900, 1024, 1440] {
    tab.resize(width, 800)
    spot = tab.bounding_box("Earlier numbers")
    var seen = List<Text>()
    for _ in 0..3 {
      press_at(tab, spot, is_finger)
      seen.push(tab.value("Two-option questions"))
    }

    expect "{width}: {seen.join(" ")}" == "{width}: 3 2 1"
    tab.click("My numbers")
    expect tab.value("Two-option questions") == "4"
    wait(600ms)  // Or the next press could be taken for the rest of a double click.
  }
}

// Her latest set is the small link's, and the next older is just the same as an example.
fn open_with_three_sets(has_touch_screen: Bool) -> BrowserTab {
  tab = open_phone("/", has_touch_screen: has_touch_screen)
  for (address, sure) in [
    (small_link, "2"),
    ("/?{Example.through.entries().query()}", "45"),
    (small_link, "3"),
  ] {
    tab.visit(address)
    tab.type("Sure questions", sure)
  }

  tab
}

// Returns where some buttons are, at widths from 320 to 1,920.
fn places(tab: BrowserTab, buttons: Str) -> List<(Int, List<BoundingBox>)> {
  var found = List<(Int, List<BoundingBox>)>()
  for width in 320..=1920 by 64 {
    tab.resize(width, 800)
    found.push((width, tab.bounding_boxes(buttons)))
  }

  found
}

test "no press moves Earlier numbers or puts another button in its place, at any width" {
  set_time_limit(5m)
  tab = open_with_three_sets(each(true, false))
  spots = places(tab, "Earlier numbers")

  // These show an example, her own numbers, a set that equals an example, and then the oldest.
  for press in ["Far behind", "My numbers", "Earlier numbers", "Earlier numbers"] {
    tab.click(press)
    has_older = tab.value("Sure questions") != "2"
    expect tab.is_visible("Earlier numbers") == has_older
    for at, (width, buttons) in places(tab, css(".toolbar button")) {
      spot = spots[at].1[0]
      expect (width, buttons.filter(it => it.overlaps(spot)))
        == (width, if has_older { [spot] } else { [] })
    }
  }
}
