// A number that a finger is still sliding. It's shown, but stays out of her sheet and isn't saved.
import ../entries { Field }
import ../worksheet { Worksheet }

pub var change: (Field, Text)? = none

pub fn show(field: Field, text: Text) { @change = (field, text) }

pub fn drop() { @change = none }

pub fn applied_to(take sheet: Worksheet) -> Worksheet {
  if @change is some((field, text)) { sheet.enter(field, text) }
  sheet
}
