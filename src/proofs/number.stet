// Lemmas about runs of digits, for reading and writing a Number.
part of number

spec fn all_digits(text: [u8]) -> Bool {
  every byte in text { '0' <= byte <= '9' }
}

// The digits after a cut are worth less than one unit of those before it.
proof fn digits_split(text: [u8], at: Int) {
  require all_digits(text), 0 <= at <= text.size
  decreases text.size
  claim value_of_digits(text[..at], 10) * 10.power(text.size - at) <= value_of_digits(text, 10)
  claim value_of_digits(text, 10) < (value_of_digits(text[..at], 10) + 1) * 10.power(text.size - at)

  if at < text.size { digits_split(text[..text.size - 1], at) }
}

proof fn leading_zeros_add_nothing(text: [u8], zeros: Int) {
  require 0 <= zeros <= text.size, every at in 0..zeros { text[at] == '0' }
  decreases text.size
  claim value_of_digits(text, 10) == value_of_digits(text[zeros..], 10)

  if text.size > 0 {
    leading_zeros_add_nothing(text[..text.size - 1], min(zeros, text.size - 1))
  }
}

proof fn size_gives_magnitude(text: [u8]) {
  require all_digits(text), text.size > 0, text[0] != '0'
  decreases text.size
  claim 10.power(text.size - 1) <= value_of_digits(text, 10) < 10.power(text.size)

  if text.size > 1 { size_gives_magnitude(text[..text.size - 1]) }
}

// Cutting a text at its first point leaves only digits just if it's a numeral.
proof fn cut_at_point(text: [u8], whole: [u8], fraction: [u8]) {
  require not whole.has('.')
  require text == whole + ['.'] + fraction or (text == whole and fraction.size == 0)
  claim is_numeral(text) == all_digits(whole + fraction)
  claim if is_numeral(text) {
    value_of(text).whole == value_of_digits(whole + fraction, 10)
      and value_of(text).power == -fraction.size
  }

  filter_all(whole, byte => byte != '.')
  if text != whole {
    prove text[whole.size] == '.'
    prove text.find('.') == whole.size
  }
}
