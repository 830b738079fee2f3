import test_tabs { BrowserTab, css, open_tab }
import ./gestures { knob_of, place_of, slid_fields, slider_of, stroke, swipe_up, track_of }
import ./helpers { all_saved, best_plan, link_with, link_with_every, numbers_shown, open_phone }

with test_tabs

test "a slider and its field follow each other" {
  tab = open_tab("/")
  tab.type("Sure accuracy slider", "100")
  expect tab.value("Sure accuracy") == "100" and tab.is_visible("No. You’re already through.")
  tab.type("Expected cutoff slider", "146")
  expect tab.value("Expected cutoff") == "146"
  expect tab.texts(css(".plan b")) == ["0%", "<0.1%", "<0.1%"]
  tab.type("Two-option accuracy", "61")
  expect tab.value("Two-option accuracy slider") == "61"
}

test "the cutoff's slider returns to the cutoff after its highest number has fallen and risen" {
  tab = open_tab("/")
  tab.type("Sure questions", "4")
  expect tab.value("Expected cutoff slider") == "64"
  tab.type("Sure questions", "46")
  expect tab.value("Expected cutoff slider") == "88"
}

test "the cutoff's slider stops at the highest cutoff that's accepted" {
  tab = open_tab("/")
  tab.type("Marks per question", "100")
  tab.type("Sure questions", "80")
  tab.press_in("Expected cutoff slider", "end")
  expect tab.value("Expected cutoff") == "10000"
}

test "both ends of every slider are accepted, in the lowest and highest scoring exams" {
  set_time_limit(2m)
  (marks, sure) = each(("0.001", 0), ("100", 200))
  tab = open_tab(
    link_with(
      marks: marks,
      penalty: "1",
      cutoff: "1",
      sure: (sure, 50),
      twos: (1, 50),
      threes: (1, 50),
    )
  )
  sliders = Field.all.map(slider_of).filter(it => tab.is_visible(it))
  expect sliders.size == tab.count(css("[type=range]"))
  for slider in sliders {
    for key in ["home", "end"] {
      tab.press_in(slider, key)
      expect tab.texts(css(".problem")) == []
    }
  }
}

test "a swipe up from any slider's track or knob scrolls, and leaves her numbers as she wrote them" {
  set_time_limit(3m)
  tab = open_phone("/")
  tab.type("Expected cutoff", "87.54")
  hers: List<Text> = ["2", "1/3", "87.54", "0", "45", "95", "12", "50", "16", "27"]
  for slider in slid_fields.map(slider_of) {
    for x in [track_of(tab, slider), knob_of(tab, slider)] {
      swipe_up(tab, slider, x)
      expect numbers_shown(tab) == hers
    }
  }

  expect best_plan(tab) == ["80.8%", "12 two-option + 3 three-option"]
  tab.reload()
  expect numbers_shown(tab) == hers and not tab.is_visible("Earlier numbers")
}

test "a swipe doesn't make a friend's link her numbers, and a sideways drag still sets the cutoff" {
  set_time_limit(3m)
  tab = open_phone("/")
  tab.type("Expected cutoff", "87.54")
  tab.visit(link_with_every(:first))
  linked = numbers_shown(tab)
  swipe_up(tab, "Give or take slider", tab.bounding_box("Give or take slider").width / 2.0)
  expect numbers_shown(tab) == linked
  tab.tap("My numbers")
  expect tab.value("Expected cutoff") == "87.54"

  slider = slider_of(:cutoff)
  knob = knob_of(tab, slider)
  expect not stroke(tab, slider, knob, [(place_of(tab, slider, "100") - knob, 0.0)])
  expect tab.value("Expected cutoff") == "100" and tab.has_text(css(".words"), "reaching 100 ")
  tab.finger_up()
  tab.reload()
  expect tab.value("Expected cutoff") == "100"
}

// She has her own numbers saved, and is looking at a link whose numbers are between the sliders'
// steps. So any edit, however small, shows in the form, the address and what's saved.
fn open_link_on_phone() -> BrowserTab {
  tab = open_phone(link_with_every(:first))
  tab.type("Sure questions", "2")
  tab.visit(link_with_every(:second))
  tab
}

// All that she can see, and all that would outlast the page.
fn everything(tab: BrowserTab) -> (Text, List<(Text, Text?)>) { (tab.screen(), all_saved(tab)) }

// The browser scrolls for each of these. At 45 degrees, its slider follows the finger too.
const swipes: List<List<(F64, F64)>> = [
  [(0.0, -60.0)],
  [(25.0, -60.0)],
  [(48.0, -48.0)],
  [(9.0, 0.0), (0.0, -60.0)],
  [(0.0, -40.0), (70.0, 0.0)],
]

test "a swipe that scrolls changes nothing and saves nothing, whatever its slider, start or path" {
  set_time_limit(5m)
  slider = slider_of(slid_fields[each(0..slid_fields.size)])
  tab = open_link_on_phone()
  before = everything(tab)
  for x in [track_of(tab, slider), knob_of(tab, slider)] {
    across = if x < 100.0 { 1.0 } else { -1.0 }  // This keeps her finger on the screen.
    for swipe in swipes {
      // She swipes up, and then back down.
      for upward in [1.0, -1.0] {
        expect stroke(tab, slider, x, swipe.map(step => (across * step.0, upward * step.1)))
        expect everything(tab) == before
        tab.finger_up()
        expect everything(tab) == before
      }
    }
  }
}

test "a swipe changes nothing and saves nothing, whichever field or button it starts on" {
  set_time_limit(5m)
  tab = open_link_on_phone()
  before = everything(tab)
  buttons: List<Text> = ["My numbers", "Far behind", "CSAT"]
  for control in buttons + Field.all.map(it => Text(it.label)) {
    swipe_up(tab, control, 20.0)
    expect everything(tab) == before
  }
}

test "a tap or an interrupted drag leaves a slider alone, and the keys and the mouse still move it" {
  set_time_limit(3m)
  tab = open_link_on_phone()
  before = everything(tab)
  slider = slider_of(:sure_accuracy)
  tab.tap(slider)
  expect everything(tab) == before

  expect not stroke(tab, slider, knob_of(tab, slider), [(50.0, 0.0)])
  expect tab.value("Sure accuracy") != "35%"
  tab.cancel_touch()
  expect everything(tab) == before

  tab.press_in(slider, "right")
  expect tab.value("Sure accuracy") == "36"
  swipe_up(tab, slider, knob_of(tab, slider))
  tab.click(slider)
  tab.reload()
  expect tab.value("Sure accuracy") == "50"
}
