// Which of her earlier sets of numbers are kept, and the order that they're offered in.
import ./entries { Entries }

// She has changed `before_edit`, which isn't her `latest`, and the edit is about to be saved over
// that. Returns the sets to keep beside it, newest first.
pub fn make_room(latest: Entries, earlier: [Entries], before_edit: Entries) -> List<Entries> {
  // The only set that goes is the one that she's changing.
  claim result.first() == latest
  claim every kept in earlier { kept == before_edit or result.has(kept) }

  [latest] + earlier.filter(it => it != latest and it != before_edit)
}

// Returns the set that's one older than those shown, or none if they're the oldest.
pub fn next_older(latest: Entries?, earlier: [Entries], shown: Entries) -> Entries? {
  others = earlier.filter(it => it != latest)
  others.get(if others.find(shown) is some(at) { at + 1 } else { 0 })
}
