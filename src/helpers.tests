import random
import ./chain { Chain }
import ./number { Number }
import ./problem { Kind, Magnitude, Operation, Problem, Zone }
import ./rule { Rule }
import ./solution

pub type Exponent = Int where -12 <= it <= 12

pub fn written(text: Str) -> Number {
  number.parse(text) catch _ { panic("{text} isn't a number") }
}

pub fn chain_of(text: Str) -> Chain {
  numbers = text.words().filter(word => word != "×" and word != "÷").map(word => written(word))
  Chain { numbers, factor_count: text.count("×") + 1 }
}

// A chain's topic, going by how it's written and by what its replay says.
pub fn topic_of(chain: Chain) -> Operation {
  if not ("{chain}".contains("×") and "{chain}".contains("÷")) { return :pure_chain }
  is_swap = solution.moves(:chain(chain)).any(move => move.reason.contains("swap the index"))
  if is_swap { :index_swap } else { :mixed_chain }
}

pub table operands_of(problem: Problem) -> List<Number> {
  :product(a, b) or :quotient(a, b) => [a, b]
  :root(a)                          => [a]
  :chain(chain)                     => chain.numbers
}

// What a problem is about, going by its own numbers and not by what the coach asked for.
pub fn kind_of(problem: Problem) -> Kind {
  operation: Operation = match problem {
    :product(_, _) => :product
    :quotient(_, _) => :quotient
    :root(_) => :root
    :chain(chain) => topic_of(chain)
  }

  zone: Zone = match problem.truth().value.digits / 100_000 {
    1 => :low
    2..=3 => :middle
    else => :high
  }

  first = operands_of(problem)[0]
  magnitude: Magnitude = if first.exponent < 0 {
    :small
  } else if first.exponent < 2 {
    :plain
  } else {
    :large
  }

  Kind { operation, zone, magnitude }
}

// The rule as the replay leaves it.
pub fn proper_setting(problem: Problem) -> Rule {
  last = solution.moves(problem).last() else panic("there's no replay")
  last.setting
}

pub fn as_float(value: Number) -> F64 { F64(value.digits) * 10.0.powi(value.exponent - 5) }

// Works a chain out from left to right, and not as one fraction.
pub fn chain_as_float(chain: Chain) -> F64 {
  var value = 1.0
  for at, part in chain.numbers {
    value = if at < chain.factor_count { value * as_float(part) } else { value / as_float(part) }
  }

  value
}

// Twenty problems of each kind, after some whose values are at or near an end of D.
pub fn problems_of_every_kind() -> List<Problem> {
  var rng = random.new(1)
  var problems: List<Problem> = [
    :product(written("2"), written("5")),
    :product(written("7.7"), written("1.3")),
    :product(written("3.03"), written("3.3")),
    :product(written("9.99"), written("1.01")),
    :quotient(written("9.98"), written("9.99")),
    :quotient(written("9.96"), written("9.97")),
    :quotient(written("9.97"), written("9.96")),
    :quotient(written("1.01"), written("9.99")),
    :root(written("99.9")),
    :root(written("1.01")),
    :chain(chain_of("4 × 5 ÷ 2")),
    :chain(chain_of("2 × 4 ÷ 8")),
    :chain(chain_of("3.16 × 7.52 ÷ 2.37")),
    :chain(chain_of("9.96 × 9.99 ÷ 9.97")),
    :chain(chain_of("2 × 5 × 9.99")),
    :chain(chain_of("4 × 5 × 1.01 ÷ 2")),
    :chain(chain_of("4 × 5 ÷ 2 ÷ 9.99")),
    :chain(chain_of("9.96 ÷ 9.97 ÷ 9.98 ÷ 9.99")),
  ]

  for operation in Operation.all {
    for zone in Zone.all {
      for magnitude in Magnitude.all {
        for _ in 0..20 {
          problems.push(Kind { operation, zone, magnitude }.draw(edit rng))
        }
      }
    }
  }

  problems
}
