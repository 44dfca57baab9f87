fn over(numerator: Int, denominator: Scale) -> Fraction { Fraction { numerator, denominator } }

test "half a cent rounds away from zero" {
  expect over(5, 1000).rounded(100) == 1
  expect over(-5, 1000).rounded(100) == -1
  expect over(25, 1000).rounded(100) == 3
  expect over(4999, 1_000_000).rounded(100) == 0
}

test "a third of a cent isn't lost on the way" {
  expect over(1, 100).times(over(3, 1).inverse())?.times(over(15, 10))?.rounded(100) == 1
}

test "a long sum of cents doesn't overflow" {
  var total = over(0, 1)
  for _ in 0..1000 {
    total = total.plus(over(123_456_789, 100)) else panic("it overflowed")
  }

  expect total.rounded(100) == 123_456_789_000
}

test "a number that's too large is refused" {
  largest = over(Int.max_value(), 1)
  expect largest.rounded(100) is none
  expect largest.times(largest)?.times(largest) is none
}

test "dividing undoes multiplying" (cents: Int, factor: i32) {
  if factor == 0 { return }
  rate = over(factor, 10_000)
  expect over(cents, 100).times(rate)?.times(rate.inverse())?.rounded(100) == cents
}

// These operands are built so that the exact result fits, though a product of their terms may not.
// That a result is right is proved.
type Factor = Int where it >= 1
type SmallFactor = Int where 1 <= it <= 1 << 31

fn product(a: i128, b: i128) -> i128 { a * b }

test "a product that fits is never refused" (
  tops: [Int; 2],
  bottoms: [Factor; 2],
  common: [Factor; 2],
) {
  a = Fraction {
    numerator: product(tops[0], common[0]),
    denominator: product(bottoms[0], common[1]),
  }

  b = Fraction {
    numerator: product(tops[1], common[1]),
    denominator: product(bottoms[1], common[0]),
  }

  expect a.times(b) is not none
}

test "a sum that fits is never refused" (
  tops: [(Int, i32); 2],
  bottoms: [SmallFactor; 2],
  common: Factor,
) {
  terms = List.filled_by(2, side => Fraction {
    numerator: product(tops[side].0, tops[side].1),
    denominator: product(bottoms[side], common),
  })

  expect terms[0].plus(terms[1]) is not none
}
