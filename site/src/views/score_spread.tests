import test_tabs { BrowserTab, css, open_tab }
import ./helpers { is_near, link_with, middle, open_small_exam, open_two_guesses }

with test_tabs

test "the bars stand at the plan's scores, as high as their chances" {
  tab = open_small_exam()

  // Two guesses at 60% give 2/3, 3 1/3 or 6, with chances of 16%, 48% and 36%.
  bars = tab.bounding_boxes(css("#spread .chart .bar"))
  zero = middle(tab.bounding_box(css("#spread .tick", text: "0")))
  a_mark = (middle(tab.bounding_box(css("#spread .tick", text: "6"))) - zero) / 6.0
  base = tab.bounding_box(css("#spread .level", text: "0%")).y
  a_percent = (base - tab.bounding_box(css("#spread .level", text: "40%")).y) / 40.0
  expect bars.size == 3
  for i, (score, percent) in [(0.667, 16.0), (3.333, 48.0), (6.0, 36.0)] {
    expect is_near(middle(bars[i]), zero + score * a_mark)
    expect is_near(bars[i].height, percent * a_percent)
  }

  expect tab.bounding_boxes(css("#spread .chart .bar.clears")) == bars[1..]
  expect is_near(tab.bounding_box(css("#spread .cutoff")).x, zero + 3.0 * a_mark)

  // The best average adds the guess at 30%.
  dots = tab.bounding_boxes(css("#spread [data-landmark=best_average] .dot"))
  expect dots.size == 4
  for i, (score, percent) in [(0.0, 11.2), (2.667, 38.4), (5.333, 39.6), (8.0, 10.8)] {
    expect is_near(middle(dots[i]), zero + score * a_mark)
    expect is_near(dots[i].y + dots[i].height / 2.0, base - percent * a_percent)
  }
}

test "the spread follows the square that's picked" {
  tab = open_small_exam()
  tab.click(css("#plan-2-1"))
  expect tab.texts(css("#spread .badge")) == ["2 two-option + 1 three-option"]
  expect tab.texts(css("#spread .readout"))
    == ["You attempt 4 and need 3 right. The chance of that is 50.4%, and your average is 4.00."]
  expect tab.texts(css(".ends span")) == ["At worst 0.00", "All scores", "At best 8.00"]
  expect tab.count(css(".strip .bar")) == 4
  expect tab.is_visible("Best chance, to compare")

  tab.click(css("#plan-0-0"))
  expect tab.texts(css("#spread .readout"))
    == ["You attempt 1, which is too few to reach 3. Your average is 2.00."]
}

test "pointing at a bar describes it, until the pointer leaves" {
  tab = open_small_exam()
  tab.hover(css("#spread .chart .bar:not(.clears)"))
  expect tab.texts(css("#spread .readout"))
    == ["1 right and 2 wrong make 0.67, which falls short. The chance of that score is 16.0%."]
  tab.hover(css("h1"))
  expect tab.has_text(css("#spread .readout"), "You attempt 3 and need 2 right.")
}

test "a score that's exactly the cutoff is drawn as clearing it" {
  tab = open_small_exam()
  tab.click(css("#plan-2-0"))
  tab.type("Expected cutoff", "3 1/3")
  expect tab.count(css("#spread .chart .bar.clears")) == 2
  tab.type("Expected cutoff", "3.334")
  expect tab.count(css("#spread .chart .bar.clears")) == 1
}

test "the strip has every score, and shades just those that the close-up shows" {
  tab = open_tab("/")
  shaded = tab.bounding_box(css(".window"))
  bars = tab.bounding_boxes(css(".strip .bar"))
  expect bars.size == 61 and tab.count(css(".strip .bar.clears")) == 13
  expect bars.count(bar => shaded.x <= middle(bar) <= shaded.x + shaded.width)
    == tab.count(css("#spread .chart .bar"))
}

test "a square that's picked after a tap on the chart gives its chance of passing" {
  tab = open_small_exam()
  tab.tap(css("#spread .chart"))
  expect tab.has_text(css("#spread .readout"), "The chance of that score is")
  tab.tap(css("#plan-2-1"))
  expect tab.texts(css("#spread .readout"))
    == ["You attempt 4 and need 3 right. The chance of that is 50.4%, and your average is 4.00."]
}

test "with a range, the bars, the legend and the readout tell three kinds of score apart" {
  tab = open_two_guesses("2", "1")
  tab.click(css("#plan-1-1"))
  expect tab.texts(css("#spread .legend li"))[..3] == ["Clears", "May clear", "Falls short"]
  bars = tab.bounding_boxes(css("#spread .chart .bar"))
  expect bars.size == 3
  expect tab.bounding_boxes(css("#spread .chart .may-clear")) == bars[1..2]
  expect tab.bounding_boxes(css("#spread .chart .clears")) == bars[2..]

  tab.hover(css("#spread .chart .may-clear"))
  expect tab.has_text(css("#spread .readout"), "1.33, which may clear: it’s above 16.7% of your")
  tab.type("Give or take", "0")
  expect not tab.is_visible("May clear") and tab.count(css(".may-clear")) == 0
}

test "the chart stays under the pointer as a range's readout changes" {
  tab = open_tab("/")
  tab.type("Give or take", "5")
  for width in [320, 412, 1280] {
    tab.resize(width, 900)
    tab.hover(css("#spread h2"))
    before = tab.bounding_box(css("#spread .readout")).height
    tab.hover(css("#spread .tick", text: "90"))
    expect tab.has_text(css("#spread .readout"), "may clear")
    expect is_near(tab.bounding_box(css("#spread .readout")).height, before)
  }
}

fn expect_ends_fit(tab: BrowserTab) {
  tab.resize(320, 900)
  strip = tab.bounding_box(css(".strip"))
  [worst, caption, best] = tab.bounding_boxes(css(".ends span")) else panic("it has three")
  expect strip.x - 1.0 < worst.x and best.x + best.width < strip.x + strip.width + 1.0
  expect worst.x + worst.width + 4.0 < caption.x and caption.x + caption.width + 4.0 < best.x
  expect not tab.overflows_horizontally(css(".ends"))
    and not tab.overflows_horizontally(css("html"))
}

test "the strip's caption and its two scores fit one line of a phone" {
  tab = open_tab("/")
  tab.click(css(".plan[data-landmark=best_average]"))
  expect tab.texts(css(".ends span")) == ["At worst −48.67", "All scores", "At best 146.00"]
  line = tab.bounding_box(css(".ends")).height
  expect_ends_fit(tab)
  expect is_near(tab.bounding_box(css(".ends")).height, line)
}

test "the longest scores fit beside the strip's caption on a phone" {
  set_time_limit(2m)
  (marks, penalty, cutoff, give_or_take, worst, best) = each(
    ("100", "1", "88", "0", "−20000.00", "20000.00"),
    ("49.999", "1/999", "0", "10.01", "−10 49/4995", "9999.80"),
  )

  tab = open_tab(
    link_with(
      marks: marks,
      penalty: penalty,
      cutoff: cutoff,
      give_or_take: give_or_take,
      sure: (200, 50),
      twos: (0, 50),
      threes: (0, 30),
    )
  )
  expect tab.texts(css(".ends span")) == ["At worst {worst}", "All scores", "At best {best}"]
  expect_ends_fit(tab)
}
