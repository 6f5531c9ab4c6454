import ./helpers { Exponent, as_float, written }

test "a number is split into its digits and its exponent" {
  expect parse("23.4") == Number { digits: 234_000, exponent: 1 }
  expect parse(".00507") == Number { digits: 507_000, exponent: -3 }
  expect parse("001200.") == Number { digits: 120_000, exponent: 3 }
}

test "a number may be any length" {
  expect parse("9".repeat(500)) == Number { digits: 999_999, exponent: 499 }
  expect parse("0.{"0".repeat(500)}12345678") == Number { digits: 123_456, exponent: -501 }
}

test "only a number above zero is read, and a refusal says why" {
  expect parse(each("", ".", "0", "0.00")) fails :not_above_zero
  expect parse(each("1.2.3", "-1", "+1", "1e3", "1 ", "é", "0,0")) fails :not_a_numeral
}

test "a number is written plainly" {
  text = each("1", "10.01", "0.5", "0.00317", "4560000", "999.999")
  expect "{written(text)}" == text
}

test "what's written reads back the same" (digits: Digits, exponent: Exponent) {
  value = Number { digits, exponent }
  expect parse("{value}") == value
}

test "rounding can carry into the next power of ten" {
  expect written("9.996").rounded(3) == written("10")
  expect written("0.0149").rounded(1) == written("0.01")
  expect written("74.178").rounded(4) == written("74.18")
}

fn agrees(value: Number, expected: F64) -> Bool { (as_float(value) / expected - 1.0).abs() < 1e-5 }

test "arithmetic agrees with floats" (a: Digits, a_power: Exponent, b: Digits, b_power: Exponent) {
  x = Number { digits: a, exponent: a_power }
  y = Number { digits: b, exponent: b_power }
  expect agrees(x.times(y), as_float(x) * as_float(y))
  expect agrees(x.divided_by(y), as_float(x) / as_float(y))
  expect agrees(x.square_root(), as_float(x).sqrt())
}
