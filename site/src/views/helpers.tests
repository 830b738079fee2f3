// What the page tests share: ways to open the page, and to read it back.
import test_tabs { BoundingBox, BrowserTab, css, open_blank_tab, open_tab }
import ../entries { Entries, Field }

// Returns a link to Borderline's numbers, apart from those that are given. Each pile is (count,
// accuracy). Without a give or take, it's a link of the older kind.
pub fn link_with(
  marks: Str = "2",
  penalty: Str = "1/3",
  cutoff: Str = "88",
  give_or_take: Str? = none,
  sure: (Int, Int) = (45, 95),
  twos: (Int, Int) = (12, 50),
  threes: (Int, Int) = (16, 27),
) -> Text {
  var link = "/?marks={marks}&penalty={penalty}&cutoff={cutoff}"
  if give_or_take is some(either_way) { link.add("&give_or_take={either_way}") }
  for (name, (count, accuracy)) in [("sure", sure), ("twos", twos), ("threes", threes)] {
    link.add("&{name}={count}&{name}_accuracy={accuracy}")
  }

  link.replace(" ", "%20")
}

// With no doubtful questions, there's little to work out or draw.
pub const small_link = link_with(cutoff: "3", sure: (1, 90), twos: (0, 50), threes: (0, 30))

pub type Pick = first | second | mistake

pub fn picked_text(field: Field, pick: Pick) -> Text { choices(field)[Int(pick)] }

// Each field has two numbers and a mistake to pick from. A mistake is typed a key at a time, and
// passes through another number on the way.
table choices(field: Field) -> [Str; 3] {
  :marks                    => ["2", "4/3", "101"]
  :penalty                  => ["1/3", ".25", "1/"]
  :cutoff                   => ["3", "4 2/3", "4 2"]
  :give_or_take             => ["0", "1 1/2", "101"]
  :sure or :twos or :threes => ["1", " 3", "2.5"]
  else                      => ["100", "35%", "33.3"]
}

pub fn link_with_picks(picks: [Pick]) -> Text {
  entries = Entries(Field.all.map(field => (field, picked_text(field, picks[Int(field)]))))
  "/?{entries.query()}"
}

pub fn link_with_every(pick: Pick) -> Text { link_with_picks(Field.all.map(_ => pick)) }

// Presses Copy link, and returns a link that another tab can open.
pub fn copied_link(tab: BrowserTab) -> Text {
  tab.click("Copy link")
  query = tab.copied()?.cut('?').1 else panic("a link was copied")
  "/?{query}"
}

// She has 2 marks in hand and needs 3. There are two guesses at 60%, and one at 30%.
pub fn open_small_exam() -> BrowserTab {
  tab = open_tab("/")
  tab.type("Two-option questions", "2")
  tab.type("Three-option questions", "1")
  tab.type("Sure questions", "1")
  tab.type("Sure accuracy", "100")
  tab.type("Two-option accuracy", "60")
  tab.type("Three-option accuracy", "30")
  tab.type("Expected cutoff", "3")
  tab
}

// She has no sure questions, one two-option at 50% and one three-option at 30%.
pub fn open_two_guesses(cutoff: Str, give_or_take: Str) -> BrowserTab {
  open_tab(
    link_with(
      cutoff: cutoff,
      give_or_take: give_or_take,
      sure: (0, 95),
      twos: (1, 50),
      threes: (1, 30),
    )
  )
}

// She has edited Borderline, and written three numbers in ways that the page itself wouldn't.
pub fn open_oddly_typed() -> BrowserTab {
  tab = open_tab("/")
  tab.type("Expected cutoff", "87 1/2")
  tab.type("Give or take", "2.50")
  tab.type("Two-option accuracy", "55%")
  tab
}

// Without its touch screen, this is a narrow window with a mouse.
pub fn open_phone(address: Str, has_touch_screen: Bool = true) -> BrowserTab {
  tab = open_blank_tab()
  if has_touch_screen { tab.add_touch_screen() }
  tab.resize(390, 800)
  tab.visit(address)
  tab
}

// Returns what's in each of the form's fields, in the order that a link has them.
pub fn numbers_shown(tab: BrowserTab) -> List<Text> {
  Field.all.map(it => tab.value(css("#field-{it.name}")))
}

pub fn example_shown(tab: BrowserTab) -> List<Text> {
  tab.texts(css(".toolbar [aria-pressed=true]"))
}

// Returns the chance and the plan that are on the card for the best chance.
pub fn best_plan(tab: BrowserTab) -> List<Text> {
  tab.texts(css(".plan[data-landmark=best_chance] :is(b, .attempts)"))
}

// Returns each row of the table under "If the cutoff moves".
pub fn cutoff_rows(tab: BrowserTab) -> List<Text> {
  tab.texts(css("#cutoff-moves tbody :is(th, td)")).chunks(4).map(row => row.join(" "))
}

// Returns the readout for each bar of the close-up, by pointing at it.
pub fn bar_readouts(tab: BrowserTab) -> List<Text> {
  var found = List<Text>()
  chart = css("#spread .chart")
  for i in 0..tab.count(css("#spread .chart .bar")) {
    x = middle(tab.bounding_boxes(css("#spread .chart .bar"))[i]) - tab.bounding_box(chart).x
    tab.point_at(chart, x, 50.0)
    found.extend(tab.texts(css("#spread .readout")))
  }

  found
}

// Returns each row of the table of exact figures.
pub fn score_rows(tab: BrowserTab) -> List<Text> {
  tab.texts(css("#workings tbody :is(th, td)")).chunks(7).map(row => row.join(" | "))
}

// Returns each key in the browser's storage, with its text.
pub fn all_saved(tab: BrowserTab) -> List<(Text, Text?)> {
  tab.stored_keys(:local).map(key => (key, tab.stored(:local, key)))
}

pub fn middle(box: BoundingBox) -> F64 { box.x + box.width / 2.0 }

// A line is over a pixel thick, and the browser puts it on a whole pixel.
pub fn is_near(a: F64, b: F64) -> Bool { (a - b).abs() < 2.0 }
