// The problems that are set, and how one of a given kind is made.
import random { Rng }
import ./chain { Chain }
import ./grade { NumberCount, Truth }
import ./number { Digits, Number }
import ./solution

pub type Problem = product(Number, Number) | quotient(Number, Number) | root(Number) | chain(Chain)

pub table Sort | plural: Str {
  single       | "single problems"
  chain        | "chains"
}

pub fn Sort.other(self) -> Sort {
  if self is :chain { :single } else { :chain }
}

// What a problem gives practice in. A mixed chain has both × and ÷, and is an index swap if its
// replay swaps one.
pub table Operation | sort: Sort | topic: Str {
  product           | :single    | "products"
  quotient          | :single    | "quotients"
  root              | :single    | "square roots"
  pure_chain        | :chain     | "pure chains"
  mixed_chain       | :chain     | "mixed chains"
  index_swap        | :chain     | "index swaps"
}

// The part of D where the true value is read. Each is divided differently.
pub table Zone | topic: Str {
  low          | "reading 1–2"
  middle       | "reading 2–4"
  high         | "reading 4–10"
}

// How far the numbers are from 1, which is what makes the point hard to place. The columns are the
// least and greatest exponents of the first operand, and of each later one.
pub table Magnitude | topic: Str                   | first: (Int, Int) | later: (Int, Int) {
  plain             | "the point in plain numbers" | (0, 1)            | (0, 1)
  large             | "the point in large numbers" | (2, 4)            | (0, 1)
  small             | "the point in small numbers" | (-3, -1)          | (-2, 1)
}

pub data Kind { operation: Operation, zone: Zone, magnitude: Magnitude }

pub spec fn Problem.has_value(self, truth: Number) -> Bool {
  match self {
    :product(a, b) => truth.is_product_of(a, b)
    :quotient(a, b) => truth.is_quotient_of(a, b)
    :root(a) => truth.is_root_of(a)
    :chain(chain) => chain.has_value(truth)
  }
}

spec fn Problem.has_exact_value(self, truth: Number) -> Bool {
  match self {
    :product(a, b) => truth.value().equals(a.value().times(b.value()))
    :quotient(a, b) => a.value().equals(truth.value().times(b.value()))
    :root(a) => a.value().equals(truth.value().times(truth.value()))
    :chain(chain) => chain.has_exact_value(truth)
  }
}

pub fn Problem.truth(self) -> Truth {
  // It's the exact value, cut off after six significant digits.
  claim @has_value(result.value)
  claim result.is_exact == @has_exact_value(result.value)

  match self {
    :product(a, b) => {
      value = a.times(b)
      Truth { value, is_exact: value.is_exact_product_of(a, b) }
    }
    :quotient(a, b) => {
      value = a.divided_by(b)
      Truth { value, is_exact: a.is_exact_product_of(value, b) }
    }
    :root(a) => {
      value = a.square_root()
      Truth { value, is_exact: a.is_exact_product_of(value, value) }
    }
    :chain(chain) => chain.truth()
  }
}

pub fn Problem.number_count(self) -> NumberCount {
  claim (result is :three) == (self is :chain(chain) and chain.numbers.size == 3)
  claim (result is :four) == (self is :chain(chain) and chain.numbers.size == 4)

  :chain(chain) = self else return :one_or_two
  if chain.numbers.size == 3 { :three } else { :four }
}

pub Problem is Shown {
  fn text(self) -> Text {
    match self {
      :product(a, b) => "{a} × {b}"
      :quotient(a, b) => "{a} ÷ {b}"
      :root(a) => "√{a}"
      :chain(chain) => "{chain}"
    }
  }
}

pub fn Kind.draw(self, edit rng: Rng) -> Problem {
  claim (result is :chain(_)) == (@operation.sort is :chain)

  match @operation {
    :product => @draw_single(edit rng, (a, b) => :product(a, b))
    :quotient => @draw_single(edit rng, (a, b) => :quotient(a, b))
    :root => @draw_single(edit rng, (a, _) => :root(a))
    :pure_chain | :mixed_chain | :index_swap => :chain(@draw_chain(edit rng))
  }
}

// Draws problems until one's value is in the right zone, as about one in three is.
fn Kind.draw_single(self, edit rng: Rng, make: fn(Number, Number) -> Problem) -> Problem {
  loop {
    first = draw_operand(edit rng, @magnitude.first)
    second = draw_operand(edit rng, @magnitude.later)
    problem = make(first, second)
    if first.digits != second.digits and zone_of(problem.truth().value.digits) == @zone {
      return problem
    }
  }
}

// The signs are chosen once, so that a pattern whose values are often too large or too small comes
// up no less.
fn Kind.draw_chain(self, edit rng: Rng) -> Chain {
  size = rng.between(3, 4)
  factor_count = if @operation is :pure_chain {
    if rng.below(2) == 0 { 1 } else { size }
  } else {
    rng.between(2, size - 1)
  }

  loop {
    var numbers: List<Number> = [draw_operand(edit rng, @magnitude.first)]
    for _ in 1..size { numbers.push(draw_operand(edit rng, @magnitude.later)) }
    chain = Chain { numbers, factor_count }
    value = chain.truth().value
    if Set.of(numbers.map(operand => operand.digits)).size == size
        and -3 <= value.exponent < 6
        and zone_of(value.digits) == @zone
        and solution.swaps_index(chain) == (@operation is :index_swap) {
      return chain
    }
  }
}

// Three digits from 1.01 to 9.99, spread evenly along the scale.
fn draw_operand(edit rng: Rng, exponents: (Int, Int)) -> Number {
  whole = (101.0 * (999.5 / 101.0).pow(rng.float())).to_int(101, 999) else panic("it's in range")
  Number(whole, rng.between(exponents.0, exponents.1) - 2)
}

fn zone_of(digits: Digits) -> Zone {
  if digits < 2 * number.one { :low } else if digits < 4 * number.one { :middle } else { :high }
}
