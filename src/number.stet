// Positive numbers as a slide rule's user thinks of them: a run of digits, and a separate place for
// the decimal point.
part proofs/number

import ./exact { Exact, is_numeral, value_of }

// The digits of 1.00000.
pub const one = 100_000

// Six significant digits, which is a hundred times finer than the rule can be read.
pub type Digits = Int where one <= it < 10 * one

// The value is digits / one × 10^exponent, so 23.4 has the digits 234_000 and the exponent 1.
pub data Number { digits: Digits, exponent: Int }

pub spec fn Number.value(self) -> Exact { Exact { whole: @digits, power: @exponent - 5 } }

// The value with one more in its sixth digit.
pub spec fn Number.next_value(self) -> Exact { Exact { whole: @digits + 1, power: @exponent - 5 } }

// Whether this is the first six significant digits of `exact`, with the point in the same place.
pub spec fn Number.is_cut_from(self, exact: Exact) -> Bool { exact.is_in(@value(), @next_value()) }

pub spec fn Number.is_product_of(self, a: Number, b: Number) -> Bool {
  @is_cut_from(a.value().times(b.value()))
}

// Multiplying back by the divisor doesn't pass the dividend, but would with one more in the sixth
// digit.
pub spec fn Number.is_quotient_of(self, dividend: Number, divisor: Number) -> Bool {
  dividend.value().is_in(@value().times(divisor.value()), @next_value().times(divisor.value()))
}

// Its square doesn't pass the radicand, but would with one more in the sixth digit.
pub spec fn Number.is_root_of(self, radicand: Number) -> Bool {
  radicand.value().is_in(@value().times(@value()), @next_value().times(@next_value()))
}

// Returns whole × 10^power. Digits after the sixth are dropped.
pub fn Number.new(whole: Int, power: Int) -> Number {
  require whole > 0
  claim result.is_cut_from(Exact { whole, power })

  // The same, spelled out for a number of six or seven digits.
  claim if one <= whole < 10 * one { result.digits == whole and result.exponent == power + 5 }
  claim if 10 * one <= whole < 100 * one {
    result.digits == whole / 10 and result.exponent == power + 6
  }

  var digits = whole, exponent = power + 5
  while digits >= 10 * one {
    invariant exponent >= power + 5 and digits > 0
    invariant exponent == power + 5 or digits >= one
    invariant digits * 10.power(exponent - power - 5)
      <= whole
      < (digits + 1) * 10.power(exponent - power - 5)

    (digits, exponent) = (digits / 10, exponent + 1)
  }

  while digits < one {
    invariant if exponent <= power + 5 {
      digits == whole * 10.power(power + 5 - exponent)
    } else {
      digits * 10.power(exponent - power - 5)
        <= whole
        < (digits + 1) * 10.power(exponent - power - 5)
    }

    (digits, exponent) = (digits * 10, exponent - 1)
  }

  Number { digits, exponent }
}

// Why a text isn't read as a Number. A blank, or a point alone, is a numeral that's worth zero.
pub type Refusal = not_a_numeral | not_above_zero

// Reads digits with at most one point among them.
pub fn parse(text: Str) -> Number {
  // Every numeral above zero is read, whatever its length, as its first six significant digits.
  claim succeeds == (is_numeral(text) and value_of(text).whole > 0)
  claim if succeeds { result.is_cut_from(value_of(text)) }
  claim (fails Refusal.not_a_numeral) == not is_numeral(text)

  (whole, after_point) = text.cut('.')
  fraction = after_point else ""
  written = "{whole}{fraction}"
  proof cut_at_point(text, whole, fraction)
  if not written.bytes.all(byte => byte.is_digit()) { fail Refusal.not_a_numeral }

  zeros = written.bytes.find_where(byte => byte != '0') else written.size
  proof leading_zeros_add_nothing(written, zeros)
  if zeros == written.size { fail Refusal.not_above_zero }

  significant = written[zeros..]
  kept = significant.first_bytes(6)
  prove kept.size == min(6, significant.size)
  proof size_gives_magnitude(kept)
  proof digits_split(significant, kept.size)
  prove 10.power(5) == 100_000 and 10.power(6) == 1_000_000
  prove 0 < value_of_digits(kept, 10) < 10 * one by { cases kept.size }
  prove parsed_int(kept) == value_of_digits(kept, 10)
  digits = kept.to_int() else fail Refusal.not_a_numeral
  Number(digits, significant.size - kept.size - fraction.size)
}

pub fn Number.times(self, other: Number) -> Number {
  claim result.is_product_of(self, other)

  Number(@digits * other.digits, @exponent + other.exponent - 10)
}

// Whether this is a × b, with nothing cut off.
pub fn Number.is_exact_product_of(self, a: Number, b: Number) -> Bool {
  claim result == @value().equals(a.value().times(b.value()))

  whole = a.digits * b.digits
  match @exponent - a.exponent - b.exponent {
    0 => whole == @digits * one
    1 => whole == @digits * one * 10
    else => false
  }
}

pub fn Number.divided_by(self, other: Number) -> Number {
  claim result.is_quotient_of(self, other)

  whole = @digits * 1_000_000 / other.digits
  quotient = Number(whole, @exponent - other.exponent - 6)
  prove 10.power(5) == 100_000 and 10.power(6) == 1_000_000
  prove if whole >= 10 * one {
    quotient.digits * other.digits <= @digits * 100_000 < (quotient.digits + 1) * other.digits
  }

  quotient
}

pub fn Number.square_root(self) -> Number {
  claim result.is_root_of(self)

  radicand = if @has_odd_exponent() { @digits * one * 10 } else { @digits * one }
  whole = radicand.isqrt()
  prove 10.power(5) == 100_000 and 10.power(6) == 1_000_000
  Number(whole, @exponent.floor_div(2) - 5)
}

pub fn Number.is_below(self, other: Number) -> Bool {
  (@exponent, @digits) < (other.exponent, other.digits)
}

pub fn Number.has_odd_exponent(self) -> Bool { @exponent.floor_mod(2) == 1 }

// Rounds half up to this many significant digits.
pub fn Number.rounded(self, count: Int) -> Number {
  require 1 <= count <= 6
  claim is_rounding(result, self, 10.power(6 - count)) by { cases count }

  unit = 10.pow(6 - count)
  Number((@digits + unit / 2) / unit * unit, @exponent - 5)
}

// Whether the digits went to the nearest multiple of `unit`, which may be the next power of ten.
spec fn is_rounding(rounded: Number, exact: Number, unit: Int) -> Bool {
  gap = rounded.exponent - exact.exponent
  digits = if gap == 1 { rounded.digits * 10 } else { rounded.digits }
  0 <= gap <= 1 and unit > 0 and digits % unit == 0 and -unit < 2 * (digits - exact.digits) <= unit
}

// Writes the number in full, with no exponent and no zeros at the end of a fraction.
pub Number is Shown {
  fn text(self) -> Text {
    claim is_numeral(result) and value_of(result).equals(@value())

    var significant = "{@digits}"
    proof six_digits(@digits)
    while significant.ends_with("0") {
      invariant has_digits_of(significant, self)

      significant.truncate(significant.size - 1)
    }

    whole_size = @exponent + 1
    if whole_size <= 0 {
      zeros = "0".repeat(-whole_size)
      proof written_below_one(self, significant, zeros)
      return "0.{zeros}{significant}"
    }

    if whole_size >= significant.size {
      padded = significant.pad_end(whole_size, '0')
      proof written_whole(self, significant, padded)
      return padded
    }

    proof written_with_point(self, significant)
    "{significant[..whole_size]}.{significant[whole_size..]}"
  }
}
