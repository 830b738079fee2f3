// Which numbers the page opens with.
import ./entries { Entries }
import ./presets { Example }

// What's shown in place of a damaged link's numbers.
pub type StandIn = own_numbers | example

pub data Opening { entries: Entries, stand_in: StandIn? }

// `linked` has just the fields that the address names, and is none if she followed no link.
pub fn Opening.new(linked: Entries?, saved: Entries?) -> Opening {
  // A link opens its own numbers, or says that it couldn't.
  claim linked is none or result.entries == linked or result.stand_in is not none

  // It says so only if some field is missing or can't be read.
  claim if result.stand_in is not none { linked is some(link) and link.exam() is none }

  // She's told truly whose numbers she has instead.
  claim if result.stand_in == :own_numbers { result.entries == saved }
  claim if result.stand_in == :example {
    saved is none and result.entries == Example.borderline.entries()
  }

  if linked is some(link) and link.exam() is not none {
    return Opening { entries: link, stand_in: none }
  }

  stand_in: StandIn = if saved is none { :example } else { :own_numbers }
  Opening {
    entries: saved else Example.borderline.entries(),
    stand_in: if linked is none { none } else { stand_in },
  }
}
