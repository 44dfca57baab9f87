// Exact arithmetic. A formula is worked out in fractions, and only its result is rounded.

// The smallest i128 is left out, so that every number here can be negated.
type Numerator = i128 where it > i128.min_value()
type Denominator = i128 where it >= 1

// How many of a column's smallest units make 1. It's 100 for a column of cents.
pub type Scale = Int where it >= 1

pub data Fraction { numerator: Numerator, denominator: Denominator = 1 }

// Reducing is slow, so it waits until a term is large enough to overflow the next operation.
const large_term: i128 = 1 << 62

fn common_factor(a: Numerator, b: Denominator) -> Denominator {
  claim result <= b

  var factor: Denominator = b, rest = a.abs()
  while rest > 0 {
    invariant factor <= b or 0 < rest <= b

    (factor, rest) = (rest, factor % rest)
  }

  factor
}

// Returns none if the number is too large, as the operations below do.
pub fn ratio(numerator: i128, denominator: Denominator) -> Fraction? {
  claim never panics
  claim terminates

  top = try Numerator.of(numerator)
  if top.abs() < large_term and denominator < large_term {
    return Fraction { numerator: top, denominator }
  }

  factor = common_factor(top, denominator)
  Fraction { numerator: top / factor, denominator: denominator / factor }
}

pub fn Fraction.negated(self) -> Fraction { Fraction { ..self, numerator: -@numerator } }

pub fn Fraction.inverse(self) -> Fraction {
  require @numerator != 0

  Fraction { numerator: @denominator * @numerator.sign(), denominator: @numerator.abs() }
}

pub fn Fraction.plus(self, other: Fraction) -> Fraction? {
  left = try @numerator.checked_mul(other.denominator)
  right = try other.numerator.checked_mul(@denominator)
  ratio(try left.checked_add(right), try @denominator.checked_mul(other.denominator))
}

pub fn Fraction.times(self, other: Fraction) -> Fraction? {
  numerator = try @numerator.checked_mul(other.numerator)
  ratio(numerator, try @denominator.checked_mul(other.denominator))
}

// Returns the nearest whole number of units, or none if that's too large. A tie goes away from
// zero.
pub fn Fraction.rounded(self, scale: Scale) -> Int? {
  // A stored amount is never more than half a unit from the exact one.
  claim if result is some(units) {
    -@denominator <= 2 * (units * @denominator - @numerator * scale) <= @denominator
  }

  scaled = try @numerator.checked_mul(scale)
  Int.of(try scaled.div_round(@denominator, :half_up))
}
