// The proper way to work a problem, move by move.
import ./chain { Chain }
import ./grade
import ./number { Number }
import ./problem { Problem }
import ./rule { Offset, Position, Rule, Scale }

// `setting` is the rule once the move has been made.
pub data Move { setting: Rule, action: Text, reason: Text }

// Starts from a closed rule. The last two moves read the digits and place the point.
pub fn moves(problem: Problem) -> List<Move> {
  var all_moves = match problem {
    :product(a, b) => work(a, [b], [])
    :quotient(a, b) => work(a, [], [b])
    :root(a) => take_root(a)
    :chain(chain) => work(chain.numbers[0], chain.factors()[1..], chain.divisors())
  }

  setting = setting_after(all_moves)
  reading = setting.reading(:d) else panic("the hairline is always over D")
  all_moves.push(Move {
    setting,
    action: "Read {spelled(reading)} on D, under the hairline.",
    reason: "The rule gives only the digits.",
  })

  places_off = grade.judge(reading, problem.truth(), problem.number_count()).places_off
  placed = Number { ..reading, exponent: reading.exponent - places_off }
  all_moves.push(Move { setting, action: "Place the point: {placed}", reason: estimate(problem) })
  all_moves
}

// Whether the chain's replay swaps an index. Only its first multiplier can follow a division, since
// it has at most four numbers.
pub fn swaps_index(chain: Chain) -> Bool {
  [first, multiplier, ..] = chain.factors() else return false
  divisor = chain.divisors().first() else return false
  slide = quotient_setting(Scale.d.position_of(first), Scale.c.position_of(divisor)).slide
  carried_setting(slide, Scale.c.position_of(multiplier)).slide != slide
}

fn product_setting(a: Position, b: Position) -> Rule {
  // An index of C is over a, and the hairline is over b on C.
  claim result.slide == a or result.slide + rule.length == a
  claim result.cursor == result.slide + b

  // So on D, the hairline is at the sum of the logarithms, less any whole power of ten.
  claim (a + b - result.cursor) % rule.length == 0
  claim never panics

  slide = if a + b <= rule.length { a } else { a - rule.length }
  Rule { slide, cursor: slide + b }
}

fn quotient_setting(a: Position, b: Position) -> Rule {
  // b on C is over a, and the hairline is over an index of C.
  claim result.slide + b == a
  claim result.cursor == result.slide or result.cursor == result.slide + rule.length

  // So on D, the hairline is at the difference of the logarithms, plus any whole power of ten.
  claim (a - b - result.cursor) % rule.length == 0
  claim never panics

  slide = a - b
  Rule { slide, cursor: if slide >= 0 { slide } else { slide + rule.length } }
}

// Multiplies by b where a division has left the slide.
fn carried_setting(slide: Offset, b: Position) -> Rule {
  // The hairline is over b on C.
  claim result.cursor == result.slide + b

  // The slide stays unless b is past an end of D, and then one index takes the other's place.
  claim (result.slide == slide) == (0 <= slide + b <= rule.length)
  claim result.slide == slide or (result.slide - slide).abs() == rule.length
  claim never panics

  shift = if slide + b > rule.length {
    -rule.length
  } else if slide + b < 0 {
    rule.length
  } else {
    0
  }

  Rule { slide: slide + shift, cursor: slide + shift + b }
}

// Divides and multiplies by turns, and then uses whichever numbers remain. The result so far is
// always held by the hairline or the slide, so it's never read.
fn work(first: Number, multipliers: [Number], divisors: [Number]) -> List<Move> {
  var made: List<Move> = [find_on_d(first)]
  for turn in 0..max(multipliers.size, divisors.size) {
    before = setting_after(made)
    if turn >= divisors.size {
      made.extend(multiply(before, multipliers[turn]))
    } else if turn >= multipliers.size {
      made.extend(divide(before, divisors[turn]))
    } else {
      made.extend(divide_and_multiply(before, divisors[turn], multipliers[turn]))
    }
  }

  made
}

fn setting_after(made: [Move]) -> Rule { made[made.size - 1].setting }

fn multiply(before: Rule, b: Number) -> [Move; 2] {
  last = product_setting(before.cursor, Scale.c.position_of(b))
  uses_left_index = last.slide == before.cursor
  [
    Move {
      setting: Rule { ..before, slide: last.slide },
      action: "Slide the {if uses_left_index { 1 } else { 10 }} of C under the hairline.",
      reason: if uses_left_index {
        "Every number on C is now over its product on D."
      } else {
        "With the 1 there, {on_scale(b)} on C would be past the end of D."
      },
    },
    Move {
      setting: last,
      action: "Move the hairline to {on_scale(b)} on C.",
      reason: "Adding the two lengths multiplies the numbers.",
    },
  ]
}

fn divide(before: Rule, b: Number) -> [Move; 2] {
  last = quotient_setting(before.cursor, Scale.c.position_of(b))
  [
    Move {
      setting: Rule { ..before, slide: last.slide },
      action: "Slide {on_scale(b)} on C under the hairline.",
      reason: "Taking one length from the other divides the numbers.",
    },
    Move {
      setting: last,
      action: "Move the hairline to the {if last.cursor == last.slide { 1 } else { 10 }} of C.",
      reason: "That's the end of C that is still over D.",
    },
  ]
}

fn divide_and_multiply(before: Rule, divisor: Number, multiplier: Number) -> List<Move> {
  [to_divisor, to_index] = divide(before, divisor)
  slide = to_divisor.setting.slide
  last = carried_setting(slide, Scale.c.position_of(multiplier))
  on_c = on_scale(multiplier)
  to_multiplier = Move {
    setting: last,
    action: "Move the hairline to {on_c} on C.",
    reason: "An index of C is already over the quotient, so this multiplies.",
  }

  if last.slide == slide { return [to_divisor, to_multiplier] }
  [
    to_divisor,
    Move { ..to_index, reason: "{on_c} on C is past the end of D, so swap the index." },
    Move {
      setting: Rule { ..to_index.setting, slide: last.slide },
      action: "Slide the {if last.slide < slide { 10 } else { 1 }} of C under the hairline.",
      reason: "Swapping the index keeps the quotient, and brings {on_c} over D.",
    },
    to_multiplier,
  ]
}

fn take_root(a: Number) -> List<Move> {
  on_a = Number { ..a, exponent: a.exponent.floor_mod(2) }
  half = if a.has_odd_exponent() { "right" } else { "left" }
  [
    Move {
      setting: Rule { cursor: Scale.a.position_of(a) },
      action: "Move the hairline to {on_a}, on the {half} half of A.",
      reason: if on_a == a {
        "Every number on A is over its square root on D."
      } else {
        "Moving the point two places at a time turns {a} into {on_a}."
      },
    },
  ]
}

fn find_on_d(a: Number) -> Move {
  Move {
    setting: Rule { cursor: Scale.d.position_of(a) },
    action: "Move the hairline to {on_scale(a)} on D.",
    reason: "Only the digits of {a} matter for now.",
  }
}

// The number as it's labeled on C and D.
fn on_scale(value: Number) -> Number { Number { ..value, exponent: 0 } }

fn spelled(reading: Number) -> Text {
  "{reading.digits}".first_bytes(rule.readable_digits(reading)).chars
    .map(char => "{char}")
    .join("-")
}

// Mental arithmetic that's good enough to place the point.
fn estimate(problem: Problem) -> Text {
  match problem {
    :product(a, b) => about(:product(a.rounded(1), b.rounded(1)))
    :quotient(a, b) => about(:quotient(a.rounded(1), b.rounded(1)))
    :chain(chain) => about(:chain(rough_chain(chain)))
    :root(a) => {
      power = a.exponent.floor_div(2)
      "It's between {root_of_square(power)} and {root_of_square(power + 1)}."
    }
  }
}

// Rounding several numbers to one digit can put the guide out by five times. So those that were
// rounded furthest get a second digit, until it's good enough.
fn rough_chain(chain: Chain) -> Chain {
  truth = chain.truth().value
  var rough = Chain { ..chain, numbers: chain.numbers.map(a => a.rounded(1)) }
  furthest_first = List
    .filled_by(chain.numbers.size, at => at)
    .sorted_by(at => -grade.percent_error(rough.numbers[at].digits, chain.numbers[at].digits).abs())

  for at in furthest_first {
    guide = rough.truth().value
    if is_near(guide, truth) and is_near(guide.rounded(2), truth) { break }
    rough.numbers[at] = chain.numbers[at].rounded(2)
  }

  rough
}

// Within a factor of three, only one place for the point is nearest.
fn is_near(a: Number, b: Number) -> Bool {
  three = Number(3, 0)
  a.is_below(b.times(three)) and b.is_below(a.times(three))
}

fn about(rough: Problem) -> Text {
  "As a guide, {rough} is about {rough.truth().value.rounded(2)}."
}

fn root_of_square(power: Int) -> Text { "√{Number(1, 2 * power)} = {Number(1, power)}" }
