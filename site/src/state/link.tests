// Copying a link, and opening one that's whole or damaged.
import test_tabs { BrowserTab, css, open_tab }
import ../presets { Example }
import ../views/helpers {
  all_saved, best_plan, copied_link, example_shown, link_with, numbers_shown, open_oddly_typed,
}

with test_tabs

const good_link = link_with(cutoff: "95", sure: (50, 90), twos: (20, 55), threes: (10, 35))

const notice_of_example = "That link couldn’t be read, so this is an example."
const notice_of_own_numbers = "That link couldn’t be read, so these are your own numbers."

fn notices(tab: BrowserTab) -> List<Text> { tab.texts(css(".link-notice")) }

fn range_and_plan(tab: BrowserTab) -> List<Text> { [tab.value("Give or take")] + best_plan(tab) }

// These exams are small, so there's little to work out or draw. They differ in every field.
const own_numbers: List<Text> = ["2", "1/3", "3", "0.5", "2", "90", "0", "50", "0", "30"]
const linked_numbers: List<Text> = ["2.5", "1/4", "10", "12", "4", "95", "1", "55", "1", "35"]

fn parameters(numbers: [Text]) -> List<Text> { Field.all.map(it => "{it.name}={numbers[Int(it)]}") }

fn open_with_own_numbers() -> BrowserTab {
  tab = open_tab("/?{parameters(own_numbers).join("&").replace("cutoff=3", "cutoff=1")}")
  tab.type("Expected cutoff", "3")
  tab
}

test "a link shows a friend the same advice, and leaves the friend's own numbers alone" {
  tab = open_tab("/")
  tab.click("CSAT")
  tab.type("Expected cutoff", "116 2/3")
  copied = copied_link(tab)
  expect tab.is_visible("Copied a link to these numbers.")

  friend = open_tab("/", browser: "friend")
  friend.type("Sure questions", "30")
  friend.press("tab")
  friend.visit(copied)
  expect friend.value("Expected cutoff") == "116 2/3"
  expect friend.texts(css(".words > *")) == tab.texts(css(".words > *"))
  friend.click("My numbers")
  friend.reload()
  expect friend.value("Sure questions") == "30"
}

test "a copied link has each field in its place, just as she typed it" {
  tab = open_oddly_typed()
  expect tab.texts(css(".plan b")) == ["20.9%", "84.3%", "81.8%"]
  expect best_plan(tab) == ["84.3%", "12 two-option + 0 three-option"]
  expect copied_link(tab)
    == "/?marks=2&penalty=1%2F3&cutoff=87%201%2F2&give_or_take=2.50&sure=45&sure_accuracy=95&twos=12&twos_accuracy=55%25&threes=16&threes_accuracy=27"
}

test "an edit to a link's numbers isn't undone by a reload" {
  tab = open_tab("/?{Example.behind.entries().query()}")
  tab.type("Expected cutoff slider", "75")
  tab.reload()
  expect (tab.value("Sure questions"), tab.value("Expected cutoff")) == ("38", "75")
}

test "other parameters don't damage a link, or make one" {
  tab = open_tab("{good_link}&utm_source=chat")
  expect notices(tab) == []
  expect best_plan(tab) == ["88.2%", "20 two-option + 7 three-option"]

  tab.visit("/?utm_source=chat")
  expect example_shown(tab) == ["Borderline"] and notices(tab) == []
}

test "an older link has no range, whatever hers is, and a newer one carries its own" {
  set_time_limit(2m)
  tab = open_tab("/")
  tab.type("Give or take", "3")
  tab.visit(good_link)
  expect range_and_plan(tab) == ["0", "88.2%", "20 two-option + 7 three-option"]
  expect notices(tab) == []
  tab.click("My numbers")
  expect tab.value("Give or take") == "3"

  tab.visit("{good_link}&give_or_take=5")
  expect range_and_plan(tab) == ["5", "85.8%", "20 two-option + 10 three-option"]
  expect range_and_plan(open_tab(copied_link(tab), browser: "friend")) == range_and_plan(tab)

  tab.visit("{good_link}&give_or_take=x")
  expect notices(tab) == [notice_of_own_numbers] and tab.value("Give or take") == "3"
}

test "a link with a full stop after it says that an example is shown, until she chooses another" {
  tab = open_tab("{good_link}.")
  expect example_shown(tab) == ["Borderline"]
  expect notices(tab) == [notice_of_example]
  tab.click("Far behind")
  expect notices(tab) == []
  tab.reload()
  expect notices(tab) == []
}

test "a link that's cut short says that her own numbers are shown, until she changes one" {
  tab = open_tab("/")
  tab.type("Sure questions", "51")
  tab.visit("/?marks=2&pen")
  expect tab.value("Sure questions") == "51"
  expect notices(tab) == [notice_of_own_numbers]
  tab.type("Sure questions", "52")
  expect notices(tab) == []
  tab.reload()
  expect tab.value("Sure questions") == "52" and notices(tab) == []
}

test "a broken link and damaged storage give way to the first example" {
  tab = open_tab("/")
  tab.store(:local, "entries", each("nonsense", `{"texts":{"sure":"9999"}}`))
  tab.visit("/?sure=12&cutoff=1/0")
  expect example_shown(tab) == ["Borderline"]
}

test "a damaged link's notice is in sight without scrolling, on a phone either way up" {
  (width, height) = each((320, 480), (568, 280), (1280, 720))
  tab = open_tab("/?marks=2&pen")
  tab.resize(width, height)
  expect notices(tab) == [notice_of_example]
  notice = tab.bounding_box(css(".link-notice"))
  expect 0.0 <= notice.y and notice.y + notice.height <= F64(height)
  expect not tab.overflows_horizontally(css("html"))
}

test "whichever field of a link is damaged, she's told until she edits, and nothing is saved" {
  set_time_limit(2m)
  field = Field.all[each(0..Field.all.size)]
  name = field.name
  others = parameters(linked_numbers).filter(it => not it.starts_with("{name}=")).join("&")
  query = each(
    if field == :give_or_take { "{others}&{name}" } else { others },  // Older links lack it.
    "{others}&{name}=",
    "{others}&{name}=1).",
    "{others}&{name}=99999",
    "{others}&{name}=1%2",
    "{name}=1",
    "utm_source=chat&{name}",
  )

  tab = open_with_own_numbers()
  saved = all_saved(tab)
  tab.visit("/?{query}")
  expect numbers_shown(tab) == own_numbers and notices(tab) == [notice_of_own_numbers]
  expect all_saved(tab) == saved

  tab.type(field.label, "1")
  expect notices(tab) == []
  tab.reload()
  expect tab.value(field.label) == "1" and notices(tab) == []
}

test "a slip or a press that changes no number leaves a damaged link's notice" {
  tab = open_with_own_numbers()
  tab.visit("/?marks=2&pen")
  tab.click("UPSC GS")
  tab.type("Penalty", "x")
  expect notices(tab) == [notice_of_own_numbers]
}

test "a damaged link's notice stays true as another tab saves, and goes though her own save fails" {
  tab = open_tab("/?marks=2&pen")
  _ = open_with_own_numbers()
  expect notices(tab) == [notice_of_example]
  tab.set_storage_full(true)
  tab.type("Sure questions", "3")
  expect notices(tab) == []
  tab.reload()
  expect numbers_shown(tab) == own_numbers and notices(tab) == []
}

test "wherever a link is cut, it opens its own numbers or says that it couldn't" {
  set_time_limit(8m)
  sender = open_tab("/?{parameters(linked_numbers).join("&")}", browser: "sender")
  whole = copied_link(sender)
  tab = open_with_own_numbers()
  saved = all_saved(tab)
  for kept in "/?marks".size..=whole.size {
    tab.visit(whole.first_bytes(kept))
    if kept < whole.size - 1 {
      expect numbers_shown(tab) == own_numbers and notices(tab) == [notice_of_own_numbers]
    } else {
      // A link that's cut inside its last number looks whole, as README.md says.
      last: Text = if kept == whole.size { "35" } else { "3" }
      expect numbers_shown(tab) == linked_numbers[..9] + [last] and notices(tab) == []
    }

    expect all_saved(tab) == saved
  }
}
