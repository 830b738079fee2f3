// A slider for one of the form's fields, which a swipe can start on without changing her number.
import browser
import ../entries { Field }
import ../state/numbers
import ../state/preview

type Finger =
  | away    // Any move is the mouse's or the keyboard's.
  | landed  // It's too soon to tell a slide from a scroll.
  | sliding
  | scrolling  // The browser has taken it over, and sends no more pointer events for it.

// The browser moves a slider as soon as a finger lands on it, and may go on moving it while the
// page scrolls. So a finger's number is only previewed until pointerup, which a scroll never sends.
pub view Slider(field: Field, position: Int, most: Int) {
  var finger = Finger.away

  fn slide_to(number: Int) {
    match @finger {
      :away => numbers.enter_and_settle([(field, "{number}")])
      :landed | :scrolling => {}
      :sliding => preview.show(field, "{number}")
    }
  }

  fn listen_for_fingers(slider: HTMLInputElement) {
    // With on.touchstart, which isn't passive, a scroll would have to wait for the page.
    slider.on_touchstart(_ => @finger = :landed, passive: true)

    // Stet wouldn't put the knob back until the finger had gone.
    slider.on_input(_ => if @finger is :landed | :scrolling { slider.value = "{position}" })
  }

  fn stop_sliding(next: Finger) {
    if @finger != :away { @finger = next }
    preview.drop()
  }

  <input
    type="range"
    aria-label="{field.label} slider"
    min="0"
    max={most}
    value={position}
    on.input={slide_to(value)}
    on.mount={listen_for_fingers(element)}
    on.pointermove={if @finger != :away { @finger = :sliding }}
    on.pointerup={numbers.keep_preview()}
    on.pointercancel={stop_sliding(:scrolling)}
    on.touchend={stop_sliding(:away)}
    on.touchcancel={stop_sliding(:away)}
  />
}
