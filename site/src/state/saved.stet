// What's kept in her browser: her latest numbers, and the earlier sets that those replaced. Only
// her own edits are saved, so looking at an example or a friend's link loses nothing.
import storage
import ../entries { Entries }
import ../keeping

live latest_slot = storage.slot("entries", Entries([]))
live earlier_slot = storage.slot("earlier", List<Entries>())

pub live latest: Entries? = if_complete(@latest_slot.value)

// Each was her latest until she edited an example, a link or another tab's form. The newest is
// first.
pub live earlier_sets = @earlier_slot.value.filter_map(if_complete)

// Makes `after_edit` her latest numbers. Returns false, and leaves them as they were, if they had
// to be kept as an earlier set and couldn't be. The slot itself tells her of a save that fails.
pub fn save_edit(before_edit: Entries, after_edit: Entries) -> Bool {
  // A tab that was in the background may not have heard of another's save.
  @latest_slot.read_again()
  if @latest is some(latest) and latest != before_edit {
    @earlier_slot.change(it => it = keeping.make_room(latest, it, before_edit))
    if @earlier_slot.has_failed { return false }
  }

  @latest_slot.set(after_edit)
  true
}

fn if_complete(entries: Entries) -> Entries? {
  if entries.exam() is none { none } else { entries }
}
