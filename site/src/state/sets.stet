// The whole sets of numbers that she can put in the form with one press.
import ../entries { Entries }
import ../keeping
import ./numbers
import ./saved
import ./selection

// What the button My numbers would show. That's her latest set, while the form has another.
pub live for_my_numbers: Entries? = if saved.latest == numbers.used { none } else { saved.latest }

// What the button Earlier numbers would show. That's the set before the one in the form.
pub live for_earlier_numbers = keeping.next_older(saved.latest, saved.earlier_sets, numbers.used)

// Whether she has any set but her latest, even if she has stepped back to the oldest.
pub live has_several = saved.earlier_sets.any(it => it != saved.latest)

pub fn show(entries: Entries) {
  if numbers.replace(entries) { selection.reset() }
}
