import ./helpers { Exponent, as_float, written }

fn marks(answer: Str, truth: Str) -> (Reading, Int) {
  grade = judge(
    written(answer),
    Truth { value: written(truth), is_exact: each(true, false) },
    :one_or_two,
  )
  (grade.reading, grade.places_off)
}

test "9.99 for 10.01 is a tiny reading error, with the decimal point right" {
  expect marks("9.99", "10.01") == (:good, 0)
  expect marks("10.01", "9.99") == (:good, 0)
  expect percent_error(999_000, 100_100).to_fixed(1) == "-0.2"
}

test "the same number of places can still be the wrong decimal point" {
  expect marks("99.9", "10.01") == (:good, 1)
  expect marks("1.001", "9.99") == (:good, -1)
}

test "the right digits keep their marks wherever the point is" {
  expect marks("7420", "74.18") == (:good, 2)
  expect marks(".0742", "74.18") == (:good, -3)
}

test "the reading grade drops after 0.6% and after 2%" {
  expect marks(each("497", "503"), "500") == (:good, 0)
  expect marks(each("490", "496.9", "503.1", "510"), "500") == (:close, 0)
  expect marks(each("489.9", "510.1"), "500") == (:misread, 0)
}

test "a root from the wrong half of A loses only the reading mark" {
  expect marks("2", "6.325") == (:misread, 0)
  expect marks("63.2", "20") == (:misread, 0)
}

test "wrong digits don't excuse a wrong point" {
  expect marks("9.5", "1.2") == (:misread, 1)
  expect marks("30", "5") == (:misread, 1)
}

test "grades follow the ratio of the values" (a: Digits, t: Digits, power: Exponent) {
  answer = Number { digits: a, exponent: power + each(-2..=2) }
  truth = Number { digits: t, exponent: power }
  grade = judge(answer, Truth { value: truth, is_exact: each(true, false) }, each(NumberCount.all))
  ratio = as_float(answer) / as_float(truth)
  if 0.501 < ratio < 1.999 { expect grade.is_decimal_right() }
  if not (0.199 < ratio < 5.001) { expect not grade.is_decimal_right() }

  error = ratio / 10.0.powi(grade.places_off) * 100.0 - 100.0
  expect (percent_error(a, t) - error).abs() < 1e-6
}
