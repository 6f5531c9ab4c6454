// Arithmetic with no rounding and no limits, for claims to measure the program's own against.

// The value is whole × 10^power.
pub spec data Exact { whole: Int, power: Int }

pub spec fn Exact.times(self, other: Exact) -> Exact {
  Exact { whole: @whole * other.whole, power: @power + other.power }
}

// Brings the two to the lower of their powers. In a claim, 10 to a negative power is 1.
pub spec fn Exact.is_below(self, other: Exact) -> Bool {
  @whole * 10.power(@power - other.power) < other.whole * 10.power(other.power - @power)
}

pub spec fn Exact.equals(self, other: Exact) -> Bool {
  not @is_below(other) and not other.is_below(self)
}

// Whether low <= self < high.
pub spec fn Exact.is_in(self, low: Exact, high: Exact) -> Bool {
  not @is_below(low) and @is_below(high)
}

// Whether the text is only digits, with at most one point among them.
pub spec fn is_numeral(text: [u8]) -> Bool {
  (every byte in text { '0' <= byte <= '9' or byte == '.' }) and text.count_of('.') <= 1
}

// What a numeral means: all its digits, over ten for each that comes after the point.
pub spec fn value_of(text: [u8]) -> Exact {
  Exact {
    whole: value_of_digits(text.filter(byte => byte != '.'), 10),
    power: if text.find('.') is some(point) { point + 1 - text.size } else { 0 },
  }
}
