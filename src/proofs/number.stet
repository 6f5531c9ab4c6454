// Lemmas about runs of digits, for reading and writing a Number.
part of number

spec fn all_digits(text: [u8]) -> Bool {
  every byte in text { '0' <= byte <= '9' }
}

// The digits after a cut are worth less than one unit of those before it.
proof fn digits_split(text: [u8], at: Int) {
  require all_digits(text), 0 <= at <= text.size
  decreases text.size
  claim value_of_digits(text[..at], 10) * 10.power(text.size - at) <= value_of_digits(text, 10)
  claim value_of_digits(text, 10) < (value_of_digits(text[..at], 10) + 1) * 10.power(text.size - at)

  if at < text.size { digits_split(text[..text.size - 1], at) }
}

proof fn leading_zeros_add_nothing(text: [u8], zeros: Int) {
  require 0 <= zeros <= text.size, every at in 0..zeros { text[at] == '0' }
  decreases text.size
  claim value_of_digits(text, 10) == value_of_digits(text[zeros..], 10)

  if text.size > 0 {
    leading_zeros_add_nothing(text[..text.size - 1], min(zeros, text.size - 1))
  }
}

proof fn size_gives_magnitude(text: [u8]) {
  require all_digits(text), text.size > 0, text[0] != '0'
  decreases text.size
  claim 10.power(text.size - 1) <= value_of_digits(text, 10) < 10.power(text.size)

  if text.size > 1 { size_gives_magnitude(text[..text.size - 1]) }
}

// Cutting a text at its first point leaves only digits just if it's a numeral.
proof fn cut_at_point(text: [u8], whole: [u8], fraction: [u8]) {
  require not whole.has('.')
  require text == whole + ['.'] + fraction or (text == whole and fraction.size == 0)
  claim is_numeral(text) == all_digits(whole + fraction)
  claim if is_numeral(text) {
    value_of(text).whole == value_of_digits(whole + fraction, 10)
      and value_of(text).power == -fraction.size
  }

  filter_all(whole, byte => byte != '.')
}

// Whether `significant` is the number's digits, less some zeros at their end.
spec fn has_digits_of(significant: [u8], shown: Number) -> Bool {
  all_digits(significant)
    and significant.size <= 6
    and value_of_digits(significant, 10) * 10.power(6 - significant.size) == shown.digits
}

proof fn six_digits(digits: Digits) {
  claim all_digits(decimal(digits)) and decimal(digits).size == 6
  claim value_of_digits(decimal(digits), 10) == digits
}

proof fn trailing_zeros_multiply(text: [u8], at: Int) {
  require 0 <= at <= text.size, every later in at..text.size { text[later] == '0' }
  decreases text.size
  claim value_of_digits(text, 10) == value_of_digits(text[..at], 10) * 10.power(text.size - at)

  if at < text.size { trailing_zeros_multiply(text[..text.size - 1], at) }
}

proof fn written_below_one(shown: Number, significant: [u8], zeros: [u8]) {
  require has_digits_of(significant, shown)
  require zeros.size == -1 - shown.exponent, every byte in zeros { byte == '0' }

  spec text = ['0', '.'] + zeros + significant
  claim is_numeral(text) and value_of(text).equals(shown.value())

  cut_at_point(text, ['0'], zeros + significant)
  leading_zeros_add_nothing(['0'] + (zeros + significant), 1 + zeros.size)
  prove (['0'] + (zeros + significant))[1 + zeros.size..] == significant
}

proof fn written_whole(shown: Number, significant: [u8], text: [u8]) {
  require has_digits_of(significant, shown)
  require significant.size <= text.size, text.size == shown.exponent + 1
  require text[..significant.size] == significant,
    every at in significant.size..text.size { text[at] == '0' }
  claim is_numeral(text) and value_of(text).equals(shown.value())

  cut_at_point(text, text, [])
  trailing_zeros_multiply(text, significant.size)
  if text.size <= 6 {
    power_of_sum(10, text.size - significant.size, 6 - text.size)
  } else {
    power_of_sum(10, 6 - significant.size, text.size - 6)
  }
}

proof fn written_with_point(shown: Number, significant: [u8]) {
  spec point = shown.exponent + 1

  require has_digits_of(significant, shown), 0 < point < significant.size

  spec text = significant[..point] + ['.'] + significant[point..]
  claim is_numeral(text) and value_of(text).equals(shown.value())

  cut_at_point(text, significant[..point], significant[point..])
  prove significant[..point] + significant[point..] == significant
}
