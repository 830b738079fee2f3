part of reading

spec fn has_digit_ends(text: [u8]) -> Bool {
  text.size > 0 and '0' <= text[0] <= '9' and '0' <= text[text.size - 1] <= '9'
}

proof fn prints_as_digits(number: Int) {
  require 0 <= number < 1_000_000

  spec text = signed_decimal(number)
  claim digits_value(text) == some(number) and has_digit_ends(text) and text.trim() == text
  claim not text.has('/') and not text.has(' ')

  decimal_back(number)
}

proof fn splits_at_the_slash(above: [u8], below: [u8]) {
  require has_digit_ends(above) and has_digit_ends(below) and not above.has('/')

  spec text = above + ['/'] + below
  claim text.trim() == text and above.trim() == above and text.has('/')
  claim text.cut('/').0 == above and text.cut('/').1 == some(below)
}
