import test_tabs { BrowserTab, css, open_tab }
import ./helpers { is_near, link_with, middle, open_two_guesses }

with test_tabs

test "each chart's band runs from the bottom of the range to the top, with a label at each" {
  tab = open_two_guesses("1", "3")
  tab.resize(1280, 900)
  expect tab.count(css(".cutoff")) == 0
  for chart in ["#spread", "#cutoff-moves"] {
    band = tab.bounding_box(css("{chart} .band"))
    expect is_near(band.x, middle(tab.bounding_box(css("{chart} .tick", text: "−2"))))
    expect is_near(band.x + band.width, middle(tab.bounding_box(css("{chart} .tick", text: "4"))))

    expect tab.texts(css("{chart} .band-labels span")) == ["Cutoff −2", "to 4"]
    labels = tab.bounding_boxes(css("{chart} .band-labels span"))
    expect is_near(labels[0].x, band.x)
      and is_near(labels[1].x + labels[1].width, band.x + band.width)
  }

  tab.type("Give or take", "0")
  expect tab.count(css(".band, .band-labels")) == 0 and tab.count(css(".cutoff")) == 2
}

test "a range that no plan reaches points off the chart" {
  tab = open_two_guesses("88", "5")
  expect tab.texts(css(".band-labels")) == ["Cutoff 83 to 93 →", "Cutoff 83 to 93 →"]
  expect tab.count(css(".band")) == 0

  // Her top score is the bottom of this one.
  tab.type("Expected cutoff", "9")
  expect tab.texts(css(".band-labels")) == ["Cutoff 4 to 14", "Cutoff 4 to 14"]
  expect tab.count(css(".band")) == 2
}

test "a band's labels stay inside the chart, and clear of each other and the text, at any width" {
  set_time_limit(5m)
  (marks, cutoff, give_or_take) = each(
    ("2", "88", "5"),
    ("2", "88", "0.001"),                // The band is a hairline.
    ("2", "88", "100"),                  // It fills the chart.
    ("2", "0", "1/3"),                   // It's at the left edge.
    ("2", "500", "2.001"),               // It's off the right edge.
    ("99.999", "4400.999", "99 1/999"),  // The ends take two lines on a phone.
  )

  tab = open_tab(
    link_with(
      marks: marks,
      cutoff: cutoff,
      give_or_take: give_or_take,
      twos: (2, 50),
      threes: (2, 27),
    )
  )
  for width in [320, 412, 768, 1280] {
    tab.resize(width, 900)
    expect not tab.overflows_horizontally(css("html"))
    for panel in ["#spread", "#cutoff-moves"] {
      chart = tab.bounding_box(css("{panel} .chart"))
      texts = tab.bounding_boxes(css("{panel} :is(.readout, .note, .level span)"))
      [bottom, top] = tab.bounding_boxes(css("{panel} .band-labels span")) else panic("it has two")
      expect not bottom.overlaps(top)
      for label in [bottom, top] {
        expect chart.x - 1.0 < label.x and label.x + label.width < chart.x + chart.width + 1.0
        expect (width, texts.filter(it => it.overlaps(label))) == (width, [])
      }
    }
  }
}

type Change = pick_square | pick_card | move_cutoff | open_example

fn make(tab: BrowserTab, change: Change) {
  match change {
    :pick_square => tab.tap(css("#plan-3-3"))
    :pick_card => tab.tap(css(".plan[data-landmark=best_average]"))
    :move_cutoff => tab.type("Expected cutoff slider", "91")
    :open_example => tab.tap("Far behind")
  }
}

fn readout_and_legends(tab: BrowserTab) -> List<Text> { tab.texts(css(".readout, .legend")) }

test "a tap on a chart leaves no trace once the plan or the numbers change" {
  set_time_limit(2m)
  (touched, untouched) = (open_tab("/"), open_tab("/", browser: "other"))
  touched.tap(css(each("#spread .chart", "#cutoff-moves .chart")))
  expect readout_and_legends(touched) != readout_and_legends(untouched)

  change = Change.all[each(0..4)]
  make(touched, change)
  make(untouched, change)
  expect readout_and_legends(touched) == readout_and_legends(untouched)
}
