// The link that she followed, if any, and what the page opened with as a result.
import router
import ../entries { Entries, Field }
import ../opening { Opening }
import ./saved

var opening = Opening(entries_in_address(), saved.latest)

pub live first_entries = @opening.entries

// What the form has in place of a damaged link's numbers, until she changes or replaces them.
pub live stand_in = @opening.stand_in

// If the link stayed in the address, a reload would bring back its numbers or its notice.
pub fn forget() {
  @opening.stand_in = none
  if entries_in_address() is not none { router.replace("?") }
}

fn entries_in_address() -> Entries? {
  named = Field.all.filter_map(field => (field, try router.query(field.name)))
  if named.is_empty() { none } else { Entries(named) }
}
