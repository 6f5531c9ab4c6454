// Positive numbers as a slide rule's user thinks of them: a run of digits, and a separate place for
// the decimal point.

// The digits of 1.00000.
pub const one = 100_000

// Six significant digits, which is a hundred times finer than the rule can be read.
pub type Digits = Int where one <= it < 10 * one

// The value is digits / one × 10^exponent, so 23.4 has the digits 234_000 and the exponent 1.
pub data Number { digits: Digits, exponent: Int }

// Returns whole × 10^power. Digits after the sixth are dropped.
pub fn Number.new(whole: Int, power: Int) -> Number {
  require whole > 0

  var digits = whole, exponent = power + 5
  while digits >= 10 * one { (digits, exponent) = (digits / 10, exponent + 1) }
  while digits < one { (digits, exponent) = (digits * 10, exponent - 1) }
  Number { digits, exponent }
}

// Reads digits with at most one point among them. Returns none for anything else, and for zero.
pub fn parse(text: Str) -> Number? {
  (whole, after_point) = text.cut('.')
  fraction = after_point else ""
  written = "{whole}{fraction}"
  if not written.bytes.all(byte => byte.is_digit()) { return none }

  significant = written[try written.bytes.find_where(byte => byte != '0')..]
  kept = significant.first_bytes(6)
  Number(try kept.to_int(), significant.size - kept.size - fraction.size)
}

pub fn Number.times(self, other: Number) -> Number {
  Number(@digits * other.digits, @exponent + other.exponent - 10)
}

pub fn Number.divided_by(self, other: Number) -> Number {
  Number(@digits * 1_000_000 / other.digits, @exponent - other.exponent - 6)
}

pub fn Number.square_root(self) -> Number {
  radicand = if @has_odd_exponent() { @digits * one * 10 } else { @digits * one }
  Number(radicand.isqrt(), @exponent.floor_div(2) - 5)
}

pub fn Number.has_odd_exponent(self) -> Bool { @exponent.floor_mod(2) == 1 }

// Rounds half up to this many significant digits.
pub fn Number.rounded(self, count: Int) -> Number {
  require 1 <= count <= 6

  unit = 10.pow(6 - count)
  Number((@digits + unit / 2) / unit * unit, @exponent - 5)
}

// Writes the number in full, with no exponent and no zeros at the end of a fraction.
pub Number is Shown {
  fn text(self) -> Text {
    var significant = "{@digits}"
    while significant.ends_with("0") { significant.truncate(significant.size - 1) }

    whole_size = @exponent + 1
    if whole_size <= 0 { return "0.{"0".repeat(-whole_size)}{significant}" }
    if whole_size >= significant.size { return significant.pad_end(whole_size, '0') }
    "{significant[..whole_size]}.{significant[whole_size..]}"
  }
}
