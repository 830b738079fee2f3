// Which number a field counts as while it has a mistake in it.
import test_tabs { BrowserTab, css, open_tab }
import ../views/gestures { drag_through, knob_of, slid_fields, slider_of, stroke }
import ../views/helpers {
  Pick, best_plan, link_with, link_with_every, link_with_picks, open_phone, picked_text,
}

with test_tabs

fn results_shown(tab: BrowserTab) -> List<Text> {
  tab.texts(css(".words > *, .plan, .figure, .readout, .ends span, #cutoff-moves tbody tr"))
}

test "a mistake gives the results for her earlier number, and not for its own first key" {
  tab = open_tab("/")
  earlier = tab.texts(css(".plan b"))
  tab.type("Penalty", "1/")
  expect tab.has_text(css(".stale-notice"), "earlier numbers")
  expect tab.texts(css(".plan b")) == earlier
}

test "after each edit, what's shown and what's saved are for each field's last good number" {
  set_time_limit(2m)
  at = each(0..Field.all.size)
  (one, other) = (Field.all[at], Field.all[(at + 1) % Field.all.size])
  var picks = Field.all.map(_ => Pick.first)
  var last_good = copy picks
  tab = open_tab(link_with_picks(picks))

  // She edits a field, makes a mistake in it, carries on with another, and then corrects them both.
  for (field, pick) in [
    (one, Pick.second),
    (one, Pick.mistake),
    (other, Pick.mistake),
    (other, Pick.second),
    (one, Pick.first),
  ] {
    tab.type(field.label, picked_text(field, pick))
    picks[Int(field)] = pick
    if pick != :mistake { last_good[Int(field)] = pick }

    mistakes = picks.count(it => it == :mistake)
    expect tab.count(css(".problem")) == mistakes
    expect tab.count(css(".stale-notice")) == min(mistakes, 1)
    fresh = open_tab(link_with_picks(last_good), browser: "other")
    expect results_shown(tab) == results_shown(fresh)

    // She could close the page now, without leaving the field, and come back to the same.
    reopened = open_tab("/")
    expect results_shown(reopened) == results_shown(fresh)
    reopened.close()

    tab.press("tab")
    expect results_shown(tab) == results_shown(fresh)
    fresh.close()
  }
}

test "a mistake after sliding the cutoff falls back on where she slid it" {
  tab = open_tab("/")
  tab.type("Expected cutoff slider", "92")
  tab.type("Expected cutoff", "x")
  expect tab.has_text(css(".stale-notice"), "earlier numbers")
  expect best_plan(tab)[0] == "61.0%"
}

test "a mistake after choosing a marking scheme falls back on that scheme" {
  tab = open_tab("/")
  tab.click("MPSC")
  tab.type("Penalty", "1/")
  expect tab.has_text(css(".stale-notice"), "earlier numbers")
  expect best_plan(tab)[0] == "89.9%"
}

test "a mistake falls back on the number that she finished, whichever slider or button set it" {
  tab = open_tab(link_with_every(:second))
  unedited = results_shown(tab)
  (field, button) = each(
    (Field.cutoff, ""),
    (Field.give_or_take, ""),
    (Field.sure_accuracy, ""),
    (Field.twos_accuracy, ""),
    (Field.threes_accuracy, ""),
    (Field.marks, "CSAT"),
    (Field.penalty, "CSAT"),
  )

  if button.is_empty() { tab.type(slider_of(field), "7") } else { tab.click(button) }
  finished = results_shown(tab)
  tab.type(field.label, "x")
  expect tab.count(css(".stale-notice")) == 1
  expect results_shown(tab) == finished and finished != unedited
}

test "a mistake in give or take falls back on her range, and 0 brings back the exact cutoff" {
  set_time_limit(2m)
  tab = open_tab("/")
  exact = results_shown(tab)
  tab.type("Give or take", "1/2")
  expect best_plan(tab) == ["78.1%", "12 two-option + 2 three-option"]
  expect tab.count(css(".left-step, .bottom-step")) == 0

  tab.type("Give or take", "5")
  tab.press("tab")
  for slip in ["101", "x"] {
    tab.type("Give or take", slip)
    expect tab.attribute("Give or take", "aria-invalid") == "true"
    expect tab.count(css(".stale-notice")) == 1
    expect best_plan(tab) == ["73.0%", "12 two-option + 0 three-option"]
  }

  tab.type("Give or take", "0")
  expect best_plan(tab) == ["80.8%", "12 two-option + 3 three-option"]
    and results_shown(tab) == exact
  expect tab.count(css(".left-step")) > 0 and tab.count(css(".bottom-step")) > 0
}

test "a slip falls back on where she let go of a slider, even if its knob began there" {
  set_time_limit(2m)
  (field, written, slid, advised) = each(
    (Field.cutoff, "87.54", "88", "your chance of reaching 88 from"),
    (Field.give_or_take, "4.5", "5", "a cutoff of 83 to 93 from"),
  )

  tab = open_tab("/")
  tab.type(field.label, written)
  tab.press("tab")
  drag_through(tab, slider_of(field), ["95", slid])
  tab.type(field.label, "x")
  expect tab.count(css(".stale-notice")) == 1 and tab.has_text(css(".words"), advised)
  tab.reload()
  expect tab.value(field.label) == slid
}

type Finish = by_tab | by_enter | by_mouse | by_finger | by_arrows

// The field's knob is at 5, and she makes its number 5 too.
fn finish_at_five(tab: BrowserTab, field: Field, finish: Finish) {
  slider = slider_of(field)
  match finish {
    :by_tab | :by_enter => {
      tab.type(field.label, "5")
      tab.press(if finish == :by_tab { "tab" } else { "enter" })
    }
    :by_mouse => drag_through(tab, slider, ["15", "5"])
    :by_finger => {
      expect not stroke(tab, slider, knob_of(tab, slider), [(40.0, 0.0), (-40.0, 0.0)])
      tab.finger_up()
    }
    :by_arrows => for key in ["right", "left"] { tab.press_in(slider, key) }
  }
}

test "a slip falls back on the last number that she finished, though its control ended as it began" {
  set_time_limit(5m)
  at = each(0..slid_fields.size)
  (field, other) = (slid_fields[at], slid_fields[(at + 1) % slid_fields.size])
  for finish in Finish.all {
    for stays_in_field in [false, true] {
      tab = open_phone(
        link_with(cutoff: "5", give_or_take: "5", sure: (10, 5), twos: (0, 5), threes: (0, 5))
      )

      // This leaves the knob at 5. A finger on another slider doesn't take the focus from the
      // field.
      tab.type(field.label, if field is :cutoff | :give_or_take { "4.5" } else { "5%" })
      if stays_in_field { finish_at_five(tab, other, :by_finger) } else { tab.press("tab") }

      finish_at_five(tab, field, finish)
      tab.type(field.label, "x")
      tab.reload()
      expect (finish, stays_in_field, tab.value(field.label)) == (finish, stays_in_field, "5")
      tab.close()
    }
  }
}
