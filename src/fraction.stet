// Exact arithmetic. A formula is worked out in fractions, and only its result is rounded.

// The smallest i128 is left out, so that every number here can be negated.
type Numerator = i128 where it > i128.min_value()
type Denominator = i128 where it >= 1

// How many of a column's smallest units make 1. It's 100 for a column of cents.
pub type Scale = Int where it >= 1

pub data Fraction { numerator: Numerator, denominator: Denominator = 1 }

// It's exactly top / bottom.
pub spec fn Fraction.equals(self, top: Int, bottom: Int) -> Bool {
  @numerator * bottom == top * @denominator
}

// Its terms fit in 63 bits, as those of a cell do, unless it holds the smallest Int.
pub spec fn Fraction.is_small(self) -> Bool {
  -(1 << 63) < @numerator < 1 << 63 and @denominator < 1 << 63
}

// Reducing is slow, so it waits until a term is large enough to overflow the next operation.
const large_term: i128 = 1 << 62

fn common_factor(a: Numerator, b: Denominator) -> Denominator {
  claim result <= b
  claim a.abs() / result * result == a.abs() and b / result * result == b

  var factor: Denominator = b, rest = a.abs()

  // Each of the two is always so many times `factor`, plus so many times `rest`.
  spec var in_a = (0, 1)
  spec var in_b = (1, 0)
  while rest > 0 {
    invariant factor <= b or 0 < rest <= b
    invariant a.abs() == in_a.0 * factor + in_a.1 * rest
    invariant b == in_b.0 * factor + in_b.1 * rest

    spec in_a = (in_a.0 * (factor / rest) + in_a.1, in_a.0)
    spec in_b = (in_b.0 * (factor / rest) + in_b.1, in_b.0)
    (factor, rest) = (rest, factor % rest)
  }

  factor
}

// Returns none if the number is too large, as the operations below do.
pub fn ratio(numerator: i128, denominator: Denominator) -> Fraction? {
  claim never panics
  claim terminates
  claim (result is none) == (numerator == i128.min_value())
  claim if result is some(number) { number.equals(numerator, denominator) }

  top = try Numerator.of(numerator)
  if top.abs() < large_term and denominator < large_term {
    return Fraction { numerator: top, denominator }
  }

  factor = common_factor(top, denominator)
  Fraction { numerator: top / factor, denominator: denominator / factor }
}

pub fn Fraction.negated(self) -> Fraction { Fraction { ..self, numerator: -@numerator } }

pub fn Fraction.inverse(self) -> Fraction {
  require @numerator != 0

  Fraction { numerator: @denominator * @numerator.sign(), denominator: @numerator.abs() }
}

pub fn Fraction.plus(self, other: Fraction) -> Fraction? {
  claim if result is some(total) {
    total.equals(
      @numerator * other.denominator + other.numerator * @denominator,
      @denominator * other.denominator,
    )
  }

  claim if @is_small() and other.is_small() { result is not none }

  left = try @numerator.checked_mul(other.denominator)
  right = try other.numerator.checked_mul(@denominator)
  ratio(try left.checked_add(right), try @denominator.checked_mul(other.denominator))
}

pub fn Fraction.times(self, other: Fraction) -> Fraction? {
  claim if result is some(product) {
    product.equals(@numerator * other.numerator, @denominator * other.denominator)
  }

  claim if @is_small() and other.is_small() { result is not none }

  numerator = try @numerator.checked_mul(other.numerator)
  ratio(numerator, try @denominator.checked_mul(other.denominator))
}

// Returns the nearest whole number of units, or none if that's too large. A tie goes away from
// zero.
pub fn Fraction.rounded(self, scale: Scale) -> Int? {
  // A stored amount is never more than half a unit from the exact one.
  claim if result is some(units) {
    -@denominator <= 2 * (units * @denominator - @numerator * scale) <= @denominator
  }

  // It's never half a unit nearer to zero.
  claim if result is some(units) {
    2 * (units * @denominator - @numerator * scale)
      != if @numerator < 0 { @denominator } else { -@denominator }
  }

  // It's refused only if the nearest amount doesn't fit in a cell.
  claim (result is not none)
    == ((2 * Int.min_value() - 1) * @denominator
      < 2 * @numerator * scale
      < (2 * Int.max_value() + 1) * @denominator)

  scaled = try @numerator.checked_mul(scale)
  Int.of(try scaled.div_round(@denominator, :half_up))
}
