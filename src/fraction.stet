// Exact arithmetic. An expression is worked out in fractions, and only its result is rounded.

// The smallest i128 is left out, so that every number here can be negated.
type Numerator = i128 where it > i128.min_value()
type Denominator = i128 where it >= 1

// How many of a column's smallest units make 1. It's 100 for a column of cents.
pub type Scale = Int where it >= 1

pub data Fraction { numerator: Numerator, denominator: Denominator = 1 }

// It's exactly top / bottom.
pub spec fn Fraction.equals(self, top: Int, bottom: Int) -> Bool {
  @numerator * bottom == top * @denominator
}

// Its terms fit in 63 bits, as those of a cell do, unless it holds the smallest Int.
pub spec fn Fraction.is_small(self) -> Bool {
  -(1 << 63) < @numerator < 1 << 63 and @denominator < 1 << 63
}

// Reducing is slow, so it waits until a term is large enough to overflow the next operation.
const large_term: i128 = 1 << 63

fn Fraction.is_large(self) -> Bool { @numerator.abs() >= large_term or @denominator >= large_term }

fn common_factor(a: Numerator, b: Denominator) -> Denominator {
  claim result <= b
  claim a.abs() / result * result == a.abs() and b / result * result == b

  var factor: Denominator = b, rest = a.abs()

  // Each of the two is always so many times `factor`, plus so many times `rest`.
  spec var in_a = (0, 1)
  spec var in_b = (1, 0)
  while rest > 0 {
    invariant factor <= b or 0 < rest <= b
    invariant a.abs() == in_a.0 * factor + in_a.1 * rest
    invariant b == in_b.0 * factor + in_b.1 * rest

    spec in_a = (in_a.0 * (factor / rest) + in_a.1, in_a.0)
    spec in_b = (in_b.0 * (factor / rest) + in_b.1, in_b.0)
    (factor, rest) = (rest, factor % rest)
  }

  factor
}

fn lowest_terms(numerator: Numerator, denominator: Denominator) -> Fraction {
  claim result.equals(numerator, denominator)

  factor = common_factor(numerator, denominator)
  Fraction { numerator: numerator / factor, denominator: denominator / factor }
}

fn Fraction.reduced(self) -> Fraction { lowest_terms(@numerator, @denominator) }

// Returns none if the number is too large, as the operations below do.
pub fn ratio(numerator: i128, denominator: Denominator) -> Fraction? {
  claim never panics
  claim terminates
  claim (result is none) == (numerator == i128.min_value())
  claim if result is some(number) { number.equals(numerator, denominator) }

  unreduced = Fraction { numerator: try Numerator.of(numerator), denominator }
  if unreduced.is_large() { unreduced.reduced() } else { unreduced }
}

// Returns its floor, and the numerator of what's left.
fn Fraction.split(self) -> (i128, i128) {
  claim @numerator == result.0 * @denominator + result.1 and 0 <= result.1 < @denominator

  (@numerator.floor_div(@denominator), @numerator.floor_mod(@denominator))
}

pub fn Fraction.negated(self) -> Fraction { Fraction { ..self, numerator: -@numerator } }

pub fn Fraction.inverse(self) -> Fraction {
  require @numerator != 0

  Fraction { numerator: @denominator * @numerator.sign(), denominator: @numerator.abs() }
}

pub fn Fraction.plus(self, other: Fraction) -> Fraction? {
  claim if result is some(total) {
    total.equals(
      @numerator * other.denominator + other.numerator * @denominator,
      @denominator * other.denominator,
    )
  }

  claim if @is_small() and other.is_small() { result is not none }

  if not @is_large() and not other.is_large() {
    top = @numerator * other.denominator + other.numerator * @denominator
    return ratio(top, @denominator * other.denominator)
  }

  // Their lowest common denominator is a.denominator * multiples.denominator.
  (a, b) = (@reduced(), other.reduced())
  multiples = lowest_terms(a.denominator, b.denominator)
  left = try a.numerator.checked_mul(multiples.denominator)
  right = try b.numerator.checked_mul(multiples.numerator)
  ratio(try left.checked_add(right), try a.denominator.checked_mul(multiples.denominator))
}

pub fn Fraction.times(self, other: Fraction) -> Fraction? {
  claim if result is some(product) {
    product.equals(@numerator * other.numerator, @denominator * other.denominator)
  }

  claim if @is_small() and other.is_small() { result is not none }

  if not @is_large() and not other.is_large() {
    return ratio(@numerator * other.numerator, @denominator * other.denominator)
  }

  // Whatever can be canceled is, before it has a chance to overflow.
  (a, b) = (@reduced(), other.reduced())
  left = lowest_terms(a.numerator, b.denominator)
  right = lowest_terms(b.numerator, a.denominator)
  numerator = try left.numerator.checked_mul(right.numerator)
  denominator = try left.denominator.checked_mul(right.denominator)
  prove numerator * (a.denominator * b.denominator) == a.numerator * b.numerator * denominator
  prove numerator * (@denominator * other.denominator) == @numerator * other.numerator * denominator
  ratio(numerator, denominator)
}

// Returns a number that has the sign of self - other.
pub fn Fraction.compare(self, other: Fraction) -> i128 {
  claim (result < 0) == (@numerator * other.denominator < other.numerator * @denominator)
  claim (result > 0) == (@numerator * other.denominator > other.numerator * @denominator)

  if not @is_large() and not other.is_large() {
    return @numerator * other.denominator - other.numerator * @denominator
  }

  (whole, rest) = @split()
  (other_whole, other_rest) = other.split()
  spec common = @denominator * other.denominator
  prove @numerator * other.denominator - other.numerator * @denominator
    == (whole - other_whole) * common + rest * other.denominator - other_rest * @denominator
  prove 0 <= rest * other.denominator < common and 0 <= other_rest * @denominator < common
  if whole != other_whole {
    return if whole < other_whole { -1 } else { 1 }
  }

  compare_rests(rest, @denominator, other_rest, other.denominator)
}

// Compares a / b with c / d, which is from 0 to 1.
fn compare_rests(a: i128, b: Denominator, c: i128, d: Denominator) -> i128 {
  proved require 0 <= c <= d
  claim (result < 0) == (a * d < c * b) and (result > 0) == (a * d > c * b)

  // As a fraction over b, c / d has a numerator from `low` to `high`.
  low = b.mul_div(c, d, :floor) else never
  high = b.mul_div(c, d, :ceiling) else never
  if a > low { 1 } else if a < high { -1 } else { 0 }
}

// Returns the nearest whole number of units, or none if that's too large. A tie goes away from
// zero.
pub fn Fraction.rounded(self, scale: Scale) -> Int? {
  // A stored amount is never more than half a unit from the exact one.
  claim if result is some(units) {
    -@denominator <= 2 * (units * @denominator - @numerator * scale) <= @denominator
  }

  // It's never half a unit nearer to zero.
  claim if result is some(units) {
    2 * (units * @denominator - @numerator * scale)
      != if @numerator < 0 { @denominator } else { -@denominator }
  }

  // It's refused only if the nearest amount doesn't fit in a cell.
  claim (result is not none)
    == ((2 * Int.min_value() - 1) * @denominator
      < 2 * @numerator * scale
      < (2 * Int.max_value() + 1) * @denominator)

  if @numerator.checked_mul(scale) is some(scaled) {
    return Int.of(try scaled.div_round(@denominator, :half_up))
  }

  // The whole part needs no rounding, and what's left can't overflow.
  (whole, rest) = Fraction { ..self, numerator: @numerator.abs() }.split()
  prove @numerator.abs() * scale == whole * scale * @denominator + scale * rest
  if whole > 1 << 63 { return none }

  part = i128(scale).mul_div(rest, @denominator, :half_up) else never
  prove -@denominator < 2 * (part * @denominator - scale * rest) <= @denominator
  size = whole * scale + part
  units = if @numerator < 0 { -size } else { size }

  // It's within half a unit, and a tie goes away from zero.
  prove if @numerator < 0 {
    -@denominator <= 2 * (units * @denominator - @numerator * scale) < @denominator
  } else {
    -@denominator < 2 * (units * @denominator - @numerator * scale) <= @denominator
  }

  prove if units > Int.max_value() {
    units * @denominator >= (Int.max_value() + 1) * @denominator
  } else {
    units * @denominator <= Int.max_value() * @denominator
  }

  prove if units < Int.min_value() {
    units * @denominator <= (Int.min_value() - 1) * @denominator
  } else {
    units * @denominator >= Int.min_value() * @denominator
  }

  Int.of(units)
}
