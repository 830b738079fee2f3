// What the page tests do with a finger or the mouse.
import test_tabs { BoundingBox, BrowserTab, css }
import ../entries { Field }
import ./helpers { middle }

pub const slid_fields: List<Field> = [
  :sure_accuracy,
  :twos_accuracy,
  :threes_accuracy,
  :cutoff,
  :give_or_take,
]

pub fn slider_of(field: Field) -> Text { "{field.label} slider" }

// Returns how many pixels along a slider the middle of its knob is, when it's at this number.
pub fn place_of(tab: BrowserTab, slider: Str, number: Str) -> F64 {
  knob_width = 16.0
  most = tab.attribute(slider, "max")?.to_float() else panic("a slider has an end")
  share = (number.to_float() else panic("it's a number")) / most
  knob_width / 2.0 + share * (tab.bounding_box(slider).width - knob_width)
}

pub fn knob_of(tab: BrowserTab, slider: Str) -> F64 { place_of(tab, slider, tab.value(slider)) }
pub fn track_of(tab: BrowserTab, slider: Str) -> F64 { 0.42 * tab.bounding_box(slider).width }

// Puts a finger down `x` pixels along a target, and moves it by each step without lifting it.
// Returns whether the page scrolled.
pub fn stroke(tab: BrowserTab, target: Str, x: F64, steps: [(F64, F64)]) -> Bool {
  var at = (x, tab.bounding_box(target).height / 2.0)
  tab.finger_down(target, at.0, at.1)
  top = tab.bounding_box(css("h1")).y
  for (right, down) in steps {
    at = (at.0 + right, at.1 + down)
    tab.finger_move(target, at.0, at.1 + top - tab.bounding_box(css("h1")).y)
  }

  tab.bounding_box(css("h1")).y != top
}

pub fn swipe_up(tab: BrowserTab, slider: Str, x: F64) {
  expect stroke(tab, slider, x, [(0.0, -60.0)])
  tab.finger_up()
  tab.scroll_by(css("html"), 0.0, -500.0)
}

// Drags a slider's knob to each number in turn, and then lets go.
pub fn drag_through(tab: BrowserTab, slider: Str, stops: [Text]) {
  halfway = tab.bounding_box(slider).height / 2.0
  tab.point_at(slider, knob_of(tab, slider), halfway)
  tab.pointer_down()
  for stop in stops { tab.point_at(slider, place_of(tab, slider, stop), halfway) }
  tab.pointer_up()
}

// Presses whatever is at the middle of `spot`.
pub fn press_at(tab: BrowserTab, spot: BoundingBox, is_finger: Bool) {
  page = tab.bounding_box(css(".page"))
  (x, y) = (middle(spot) - page.x, spot.y + spot.height / 2.0 - page.y)
  if is_finger {
    tab.finger_down(css(".page"), x, y)
    tab.finger_up()
  } else {
    tab.point_at(css(".page"), x, y)
    tab.pointer_down()
    tab.pointer_up()
  }
}
