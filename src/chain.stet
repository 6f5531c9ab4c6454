// A run of multiplications and then divisions, such as 2.5 × 4.8 ÷ 1.5, and its exact value.
import ./exact { Exact }
import ./grade { Truth }
import ./number { Number, one }

// The numbers are in their written order. The first `factor_count` are multiplied together, and
// the rest divide them.
pub data Chain { numbers: List<Number>, factor_count: Size }
  where 3 <= numbers.size <= 4 and 1 <= factor_count <= numbers.size

pub fn Chain.factors(self) -> [Number] { @numbers[..@factor_count] }

pub fn Chain.divisors(self) -> [Number] { @numbers[@factor_count..] }

spec fn product_of(numbers: [Number]) -> Exact {
  last = numbers.last() else return Exact { whole: 1, power: 0 }
  product_of(numbers[..numbers.size - 1]).times(last.value())
}

// Multiplying back by the divisors doesn't pass the product of the factors, but would with one more
// in the sixth digit.
pub spec fn Chain.has_value(self, truth: Number) -> Bool {
  divisor = product_of(@divisors())
  product_of(@factors()).is_in(truth.value().times(divisor), truth.next_value().times(divisor))
}

pub spec fn Chain.has_exact_value(self, truth: Number) -> Bool {
  product_of(@factors()).equals(truth.value().times(product_of(@divisors())))
}

// Keeps the chain as one fraction, so that nothing is cut before its only division.
pub fn Chain.truth(self) -> Truth {
  claim @has_value(result.value)
  claim result.is_exact == @has_exact_value(result.value)

  divide(multiply(@factors()), multiply(@divisors()))
}

// The value is whole × 10^power. Four numbers can have 24 digits between them.
data Product { whole: i128, power: Int }

spec fn Product.value(self) -> Exact { Exact { whole: @whole, power: @power } }

fn multiply(numbers: [Number]) -> Product {
  claim result.whole > 0 and result.value() == product_of(numbers)

  var product = Product { whole: 1, power: 0 }
  for factor in numbers {
    product.whole *= factor.digits
    product.power += factor.exponent - 5
  }

  product
}

// Scales the fraction by tens until its whole part has six digits.
fn divide(dividend: Product, divisor: Product) -> Truth {
  require dividend.whole > 0, divisor.whole > 0
  claim dividend.value().is_in(
    result.value.value().times(divisor.value()),
    result.value.next_value().times(divisor.value()),
  )
  claim result.is_exact == dividend.value().equals(result.value.value().times(divisor.value()))

  start = dividend.power - divisor.power
  var top = dividend.whole, bottom = divisor.whole, power = start
  while top < one * bottom {
    invariant power <= start and top == dividend.whole * 10.power(start - power)
    invariant power == start or top < 10 * one * bottom

    (top, power) = (top * 10, power - 1)
  }

  while top >= 10 * one * bottom {
    invariant top == dividend.whole * 10.power(start - power)
    invariant bottom == divisor.whole * 10.power(power - start)

    (bottom, power) = (bottom * 10, power + 1)
  }

  Truth {
    value: Number { digits: Int(top / bottom), exponent: power + 5 },
    is_exact: top % bottom == 0,
  }
}

pub Chain is Shown {
  fn text(self) -> Text {
    var written = "{@numbers[0]}"
    for multiplier in @factors()[1..] { written.add(" × {multiplier}") }
    for divisor in @divisors() { written.add(" ÷ {divisor}") }
    written
  }
}
