import random
import ./grade { Grade, NumberCount }
import ./helpers { as_float, chain_as_float, chain_of, problems_of_every_kind, written }
import ./problem { Kind }

fn script(problem: Problem) -> List<Text> {
  moves(problem).flat_map(move => [move.action, move.reason])
}

test "a product that runs off the end uses the other index" {
  expect script(:product(written("64"), written("0.0317"))) == [
    "Move the hairline to 6.4 on D.",
    "Only the digits of 64 matter for now.",
    "Slide the 10 of C under the hairline.",
    "With the 1 there, 3.17 on C would be past the end of D.",
    "Move the hairline to 3.17 on C.",
    "Adding the two lengths multiplies the numbers.",
    "Read 2-0-3 on D, under the hairline.",
    "The rule gives only the digits.",
    "Place the point: 2.03",
    "As a guide, 60 × 0.03 is about 1.8.",
  ]
  expect script(:product(written("2"), written("3")))[2..4]
    == ["Slide the 1 of C under the hairline.", "Every number on C is now over its product on D."]
}

test "a quotient slides the divisor over the dividend" {
  expect script(:quotient(written("845"), written("0.0317"))) == [
    "Move the hairline to 8.45 on D.",
    "Only the digits of 845 matter for now.",
    "Slide 3.17 on C under the hairline.",
    "Taking one length from the other divides the numbers.",
    "Move the hairline to the 1 of C.",
    "That's the end of C that is still over D.",
    "Read 2-6-7 on D, under the hairline.",
    "The rule gives only the digits.",
    "Place the point: 26700",
    "As a guide, 800 ÷ 0.03 is about 27000.",
  ]
}

test "a quotient is read at whichever index is over D" {
  over = script(:quotient(written("600"), written("4")))
  expect over.has("Move the hairline to the 1 of C.") and over.has("Place the point: 150")
  expect over.has("Read 1-5-0-0 on D, under the hairline.")
  under = script(:quotient(written("3"), written("40")))
  expect under.has("Move the hairline to the 10 of C.") and under.has("Place the point: 0.075")
}

test "a root explains its half of A" {
  expect script(:root(written("0.00456"))) == [
    "Move the hairline to 45.6, on the right half of A.",
    "Moving the point two places at a time turns 0.00456 into 45.6.",
    "Read 6-7-5 on D, under the hairline.",
    "The rule gives only the digits.",
    "Place the point: 0.0675",
    "It's between √0.0001 = 0.01 and √0.01 = 0.1.",
  ]
  expect script(:root(written("456")))[0] == "Move the hairline to 4.56, on the left half of A."
  expect script(:root(written("45.6")))[1] == "Every number on A is over its square root on D."
}

fn actions(chain: Str) -> List<Text> { moves(:chain(chain_of(chain))).map(move => move.action) }

test "a chain divides first, and then multiplies with the hairline alone" {
  expect actions("2.5 × 4.8 ÷ 1.5") == [
    "Move the hairline to 2.5 on D.",
    "Slide 1.5 on C under the hairline.",
    "Move the hairline to 4.8 on C.",
    "Read 8-0-0 on D, under the hairline.",
    "Place the point: 8",
  ]
}

test "a multiplier that's off the end takes a swap of the index, in two moves that say why" {
  expect script(:chain(chain_of("73.5 × 0.62 ÷ 2.14"))) == [
    "Move the hairline to 7.35 on D.",
    "Only the digits of 73.5 matter for now.",
    "Slide 2.14 on C under the hairline.",
    "Taking one length from the other divides the numbers.",
    "Move the hairline to the 1 of C.",
    "6.2 on C is past the end of D, so swap the index.",
    "Slide the 10 of C under the hairline.",
    "Swapping the index keeps the quotient, and brings 6.2 over D.",
    "Move the hairline to 6.2 on C.",
    "An index of C is already over the quotient, so this multiplies.",
    "Read 2-1-3 on D, under the hairline.",
    "The rule gives only the digits.",
    "Place the point: 21.3",
    "As a guide, 70 × 0.6 ÷ 2 is about 21.",
  ]
}

test "a division can follow a swap" {
  expect actions("7.2 × 3.5 ÷ 1.4 ÷ 4.5") == [
    "Move the hairline to 7.2 on D.",
    "Slide 1.4 on C under the hairline.",
    "Move the hairline to the 1 of C.",
    "Slide the 10 of C under the hairline.",
    "Move the hairline to 3.5 on C.",
    "Slide 4.5 on C under the hairline.",
    "Move the hairline to the 10 of C.",
    "Read 4-0-0 on D, under the hairline.",
    "Place the point: 4",
  ]
}

test "off the left end the swap is from the 10 to the 1, and a further multiplier takes an index" {
  expect actions("1.2 × 1.5 × 7 ÷ 9") == [
    "Move the hairline to 1.2 on D.",
    "Slide 9 on C under the hairline.",
    "Move the hairline to the 10 of C.",
    "Slide the 1 of C under the hairline.",
    "Move the hairline to 1.5 on C.",
    "Slide the 10 of C under the hairline.",
    "Move the hairline to 7 on C.",
    "Read 1-4-0-0 on D, under the hairline.",
    "Place the point: 1.4",
  ]
}

test "a multiplier that's right at an end of D takes no swap" {
  expect actions(each("4 × 5 ÷ 2", "2 × 4 ÷ 8")).size == 5
}

test "a pure chain takes its numbers in their written order" {
  expect actions("845 ÷ 2.36 ÷ 61.7") == [
    "Move the hairline to 8.45 on D.",
    "Slide 2.36 on C under the hairline.",
    "Move the hairline to the 1 of C.",
    "Slide 6.17 on C under the hairline.",
    "Move the hairline to the 10 of C.",
    "Read 5-8-0 on D, under the hairline.",
    "Place the point: 5.8",
  ]
  expect actions("1.49 × 14.8 × 1.47 × 146").last() == "Place the point: 4740"
}

test "each move shifts one part, and the last gives a perfect answer" (kind: Kind, seed: u32) {
  var rng = random.new(seed), before = Rule {}, last_action = ""
  problem = kind.draw(edit rng)
  for move in moves(problem) {
    expect move.setting.slide == before.slide or move.setting.cursor == before.cursor
    (before, last_action) = (move.setting, move.action)
  }

  answer = written(last_action.trim_prefix("Place the point: "))
  expect grade.judge(answer, problem.truth(), problem.number_count())
    == Grade { reading: :good, places_off: 0 }
}

// What's read with the hairline on each step of D, and one step to either side of it.
fn readings_near_each_step() -> List<List<Number>> {
  List.filled_by(rule.length + 1, step => {
    [step - 1, step, step + 1].filter_map(
      near => Rule { cursor: try Position.of(near) }.reading(:d)
    )
  })
}

fn all_good(readings: [Number], value: Number) -> Bool {
  truth = grade.Truth { value, is_exact: true }  // This gives no benefit of the doubt.
  readings.all(reading => grade.judge_digits(reading.digits, truth, :one_or_two) is :good)
}

test "for every problem, the proper setting earns the reading mark, even a column out" {
  set_time_limit(120s)
  readings = readings_near_each_step()
  operands = List.filled_by(900, at => Number(100 + at, -2))
  positions = operands.map(operand => Scale.d.position_of(operand))
  for i, a in operands {
    for radicand in [a, Number { ..a, exponent: 1 }] {
      expect all_good(readings[take_root(radicand)[0].setting.cursor], radicand.square_root())
    }

    for j, b in operands {
      expect all_good(readings[product_setting(positions[i], positions[j]).cursor], a.times(b))
      expect all_good(
        readings[quotient_setting(positions[i], positions[j]).cursor],
        a.divided_by(b),
      )
    }
  }
}

// A number that's set within a column of the nearest is at most one and a half from its place, and
// an index is set exactly. So the hairline ends within that much of the answer for each number.
test "for every chain, a true reading earns the full mark if each number is within a column" {
  (count, columns_out) = each((NumberCount.three, 4.5), (NumberCount.four, 6.0))
  for step in 0..=rule.length {
    reading = Rule { cursor: step }.reading(:d) else panic("D is missing")
    unrounded = written(10.0.pow(F64(step) / 2000.0).to_fixed(5))
    for furthest in [F64(step) - columns_out, F64(step) + columns_out] {
      value = written(10.0.pow(furthest / 2000.0).to_fixed(9))
      truth = grade.Truth { value, is_exact: true }
      expect [reading, unrounded].all(
        seen => grade.judge_digits(seen.digits, truth, count) is :good
      )
    }
  }
}

// The numbers in a sentence, in order.
fn numbers_in(sentence: Str) -> List<F64> {
  sentence.words().filter_map(
    word => word.trim_prefix("√").trim_chars(ascii_set(",:")).trim_suffix(".").to_float()
  )
}

// Does what a move's words say, with logarithms of its own, and returns how that leaves the rule.
fn obey(action: Str, before: Rule) -> Rule {
  if action.starts_with("Read ") or action.starts_with("Place the point: ") { return before }
  [value] = numbers_in(action) else panic("{action} doesn't name one number")
  is_on_a = action.ends_with(" A.")
  distance =
    (value.log10() * (if is_on_a { 1000.0 } else { 2000.0 })).round().to_int_clamped(-1, 2001)
  if action.starts_with("Slide ") and action.ends_with(" C under the hairline.") {
    return Rule { ..before, slide: before.cursor - distance }
  }

  expect action.starts_with("Move the hairline to ")
  if action.ends_with(" C.") { return Rule { ..before, cursor: before.slide + distance } }
  expect action.ends_with(
    if is_on_a {
      if value < 10.0 { "left half of A." } else { "right half of A." }
    } else {
      " on D."
    }
  )
  Rule { ..before, cursor: distance }
}

test "doing what each move says sets the rule just as the replay does, and gives the answer" {
  for problem in problems_of_every_kind() {
    var obeyed = Rule {}
    script = moves(problem)
    for move in script {
      obeyed = obey(move.action, obeyed)
      expect move.setting == obeyed
    }

    [.., reading, placing] = script else panic("the replay is too short")
    [_, digits, "on", "D,", ..] = reading.action.words().list() else panic("D isn't read")
    [answer] = numbers_in(placing.action) else panic("there's no answer")
    expect written(digits.replace("-", "")).digits == written("{answer.to_fixed(12)}").digits

    // The hairline is over the answer's digits, whichever end of D it's near.
    decades_out = as_float(problem.truth().value).log10() - F64(obeyed.cursor) / 2000.0
    (columns, error) = match problem.number_count() {
      :one_or_two => (1.01, 0.004)
      :three => (1.51, 0.0045)
      :four => (2.01, 0.005)
    }

    expect (decades_out - decades_out.round()).abs() * 2000.0 < columns
    expect (answer / as_float(problem.truth().value) - 1.0).abs() < error
  }
}

test "a chain's replay sets each of its own numbers once, by turns, and reads only at the end" {
  for problem in problems_of_every_kind() {
    :chain(chain) = problem else continue
    [.., reading, _] = moves(problem) else panic("the replay is too short")
    said = moves(problem).map(move => move.action)
    expect said.filter(action => action.starts_with("Read ")) == [reading.action]

    // Each number is replaced by its place in the chain, after the part that's moved to it.
    var order = ""
    for action in said[..said.size - 2].filter(action => not action.contains(" of C")) {
      [value] = numbers_in(action) else panic("{action} doesn't name one number")
      place = chain.numbers.find_where(part => part.digits == written("{value}").digits)
      order.add("{action[..1]}{place else panic("{value} isn't in {chain}")} ")
    }

    expect order.trim() == match (chain.factors().size, chain.divisors().size) {
      (3, 0) => "M0 M1 M2"
      (4, 0) => "M0 M1 M2 M3"
      (1, 2) => "M0 S1 S2"
      (1, 3) => "M0 S1 S2 S3"
      (2, 1) => "M0 S2 M1"
      (3, 1) => "M0 S3 M1 M2"
      else => "M0 S2 M1 S3"
    }
  }
}

// Whether `rough` is `exact` to one significant digit.
fn is_rounded(rough: F64, exact: Number) -> Bool {
  units = rough / 10.0.powi(exact.exponent)
  (units - units.round()).abs() < 1e-9 and (units - F64(exact.digits) / 1e5).abs() < 0.5 + 1e-9
}

test "the estimate is true, is about the problem that was set, and is enough to place the point" {
  for problem in problems_of_every_kind() {
    guide = script(problem).last() else panic("there's no replay")
    truth = as_float(problem.truth().value)
    match problem {
      :product(a, b) | :quotient(a, b) => {
        [x, y, rough] = numbers_in(guide) else panic("{guide} isn't an estimate")
        (sign, exact) = if problem is :product(_, _) { (" × ", x * y) } else { (" ÷ ", x / y) }
        expect guide.contains(sign) and is_rounded(x, a) and is_rounded(y, b)
        expect (rough / exact - 1.0).abs() < 0.05
        expect (truth / rough).log10().abs() < 0.5
      }
      :root(_) => {
        [low_square, low, high_square, high] = numbers_in(guide) else panic("{guide} has no bounds")
        expect [low * low / low_square, high * high / high_square, 10.0 * low / high].all(
          ratio => (ratio - 1.0).abs() < 1e-9
        )
        expect low < truth < high
      }
      :chain(chain) => expect_good_guide(chain)
    }
  }
}

test "a chain's guide takes a second digit only where it's needed" {
  (chain, guide) = each(
    ("1.39 × 13.8 × 1.37", "1 × 10 × 1 is about 10"),
    ("1.47 × 14.9 × 1.48", "1 × 15 × 1 is about 15"),
    ("1.49 × 14.8 × 1.47 × 146", "1.5 × 15 × 1 × 100 is about 2300"),
    ("1.51 ÷ 1.49 ÷ 14.8 ÷ 0.147", "2 ÷ 1.5 ÷ 10 ÷ 0.1 is about 1.3"),
  )

  expect estimate(:chain(chain_of(chain))) == "As a guide, {guide}."
}

fn expect_good_guide(chain: Chain) {
  guide = estimate(:chain(chain))
  expect guide.char_count() <= 66
  [.., shown] = numbers_in(guide) else panic("{guide} isn't an estimate")
  (sum, _) = guide.trim_prefix("As a guide, ").cut_text(" is about ")
  rough = chain_of(sum)
  expect rough.factor_count == chain.factor_count and rough.numbers.size == chain.numbers.size

  for at, part in rough.numbers {
    expect part == chain.numbers[at].rounded(1) or part == chain.numbers[at].rounded(2)
  }

  (exact, truth) = (chain_as_float(rough), as_float(chain.truth().value))
  expect (shown / exact - 1.0).abs() < 0.05
  expect [shown, exact].all(value => truth / 3.0 <= value <= truth * 3.0)
}

test "the longest guides fit the screen" {
  expect_good_guide(
    chain_of(
      each(
        "0.00151 × 0.0152 ÷ 0.0149 ÷ 0.0148",
        "0.00149 × 0.0148 ÷ 0.0151 ÷ 0.0152",
        "0.00151 ÷ 0.0149 ÷ 0.0148 ÷ 0.0147",
      )
    )
  )
}

test "a chain's guide is within a factor of three, however badly its numbers round" {
  set_time_limit(120s)
  awkward = ["1.01", "1.36", "1.44", "1.45", "1.49", "1.5", "2.49", "2.5", "9.5"].map(written)
  size = each(3, 4)
  factor_count = each(1..=size)
  for choice in 0..awkward.size.pow(size) {
    numbers = List.filled_by(size, at => awkward[choice / awkward.size.pow(at) % awkward.size])
    expect_good_guide(Chain { numbers, factor_count })
  }
}
