import ./helpers { Exponent, as_float, chain_as_float, chain_of, written }
import ./number { Digits }

test "a chain is written from left to right, and is worth its exact value" {
  (text, value, is_exact) = each(
    ("2.5 × 4.8 ÷ 1.5", "8", true),
    ("7.2 × 3.5 ÷ 1.4 ÷ 4.5", "4", true),
    ("73.5 × 0.62 ÷ 2.14", "21.2943", false),
    ("3.16 × 7.52 ÷ 2.37", "10.0266", false),
    ("845 ÷ 2.36 ÷ 61.7", "5.80309", false),
    ("1.49 × 14.8 × 1.47 × 146", "4732.8", false),
    ("99900 × 99.8 × 9.97 × 0.00996", "990034", false),
    ("1.01 ÷ 9.99 ÷ 9.98 ÷ 9.97", "0.00101608", false),
  )

  expect "{chain_of(text)}" == text
  expect chain_of(text).truth() == Truth { value: written(value), is_exact }
}

test "no partial result is cut, even one with more than six digits" {
  // 9.99 × 9.98 × 9.95 is 992.01699, and 1.01 ÷ 6.4 is 0.1578125.
  (text, value) = each(("9.99 × 9.98 × 9.95 ÷ 4.99", "198.801"), ("1.01 ÷ 6.4 ÷ 1.25", "0.12625"))
  expect chain_of(text).truth() == Truth { value: written(value), is_exact: true }
}

test "the value agrees with floats, worked from left to right" (parts: [(Digits, Exponent); 4]) {
  numbers = parts[..each(3, 4)].map(((digits, exponent)) => Number { digits, exponent })
  chain = Chain { numbers, factor_count: each(1..=numbers.size) }
  expect -1e-12 < chain_as_float(chain) / as_float(chain.truth().value) - 1.0 < 1e-5
}
