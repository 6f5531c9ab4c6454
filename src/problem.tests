import ./helpers { as_float, chain_of, kind_of, operands_of, topic_of, written }

test "each problem is written with its sign, and has its value" {
  product = Problem.product(written("23.4"), written("0.0317"))
  expect "{product}" == "23.4 × 0.0317" and product.truth().value == written("0.74178")
  quotient = Problem.quotient(written("100"), written("0.8"))
  expect "{quotient}" == "100 ÷ 0.8" and quotient.truth().value == written("125")
  root = Problem.root(written("0.4"))
  expect "{root}" == "√0.4" and root.truth().value == written("0.632455")
}

test "a true value is exact just if nothing was cut from it" {
  (problem, is_exact) = each(
    (Problem.product(written("999"), written("0.998")), true),
    (Problem.product(written("1.001"), written("1.001")), false),
    (Problem.quotient(written("1.01"), written("6.4")), false),  // 0.1578125
    (Problem.quotient(written("1.01"), written("3.2")), true),   // 0.315625
    (Problem.quotient(written("5"), written("1.5")), false),
    (Problem.root(written("0.0144")), true),
    (Problem.root(written("0.144")), false),
  )

  expect problem.truth().is_exact == is_exact
}

test "a problem is of the kind that was asked for" (kind: Kind, seed: u32) {
  var rng = random.new(seed)
  problem = kind.draw(edit rng)
  expect kind_of(problem) == kind
  expect operands_of(problem)
    .all(operand => operand.rounded(3) == operand and operand.digits != 100_000)
}

// About one pair in 600 would have the same digits, so a few generated problems never show it.
test "a long run of operands covers the scale, with no power of ten and no pair alike" {
  set_time_limit(120s)
  var rng = random.new(1), seen = Set<Int>()
  for zone in Zone.all {
    for _ in 0..3000 {
      :quotient(a, b) = Kind { operation: :quotient, zone, magnitude: :plain }.draw(edit rng)
        else panic("it isn't a quotient")
      expect a.digits != b.digits
      seen.extend([a.digits, b.digits])
    }
  }

  expect seen.keys().sorted() == List.filled_by(899, at => 101_000 + 1000 * at)
}

test "a chain's topic goes by its signs, and by whether its replay swaps an index" {
  (text, topic) = each(
    ("2.5 × 4.8 ÷ 1.5", Operation.mixed_chain),
    ("4 × 5 ÷ 2", Operation.mixed_chain),
    ("2.5 × 4.8 × 9 ÷ 1.5", Operation.mixed_chain),
    ("73.5 × 0.62 ÷ 2.14", Operation.index_swap),
    ("7.2 × 3.5 ÷ 1.4 ÷ 4.5", Operation.index_swap),
    ("845 ÷ 2.36 ÷ 61.7", Operation.pure_chain),
    ("7 × 8 × 9", Operation.pure_chain),
  )

  expect topic_of(chain_of(text)) == topic
  expect solution.swaps_index(chain_of(text)) == (topic is :index_swap)
}

test "every kind of chain comes in each pattern of signs, in range and with no two numbers alike" {
  set_time_limit(120s)
  operation = each(Operation.pure_chain, Operation.mixed_chain, Operation.index_swap)
  kind = Kind { operation, zone: each(Zone.all), magnitude: each(Magnitude.all) }
  var rng = random.new(1), patterns = Set<Text>()
  for _ in 0..300 {
    :chain(chain) = kind.draw(edit rng) else panic("it isn't a chain")
    expect topic_of(chain) == operation
    expect 0.001 <= as_float(chain.truth().value) < 1e6
    expect chain.numbers.all(a => chain.numbers.count(b => b.digits == a.digits) == 1)
    patterns.add("{chain}".words().filter(word => word == "×" or word == "÷").join(""))
  }

  expect patterns.keys().sorted().join(" ")
    == if operation is :pure_chain { "×× ××× ÷÷ ÷÷÷" } else { "××÷ ×÷ ×÷÷" }
}
