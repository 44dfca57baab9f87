fn over(numerator: Int, denominator: Scale) -> Fraction { Fraction { numerator, denominator } }

test "half a cent rounds away from zero" {
  expect over(5, 1000).rounded(100) == 1
  expect over(-5, 1000).rounded(100) == -1
  expect over(25, 1000).rounded(100) == 3
  expect over(4999, 1_000_000).rounded(100) == 0
}

test "a third of a cent isn't lost on the way" {
  expect over(1, 100).times(over(3, 1).inverse())?.times(over(15, 10))?.rounded(100) == 1
}

test "a long sum of cents doesn't overflow" {
  var total = over(0, 1)
  for _ in 0..1000 {
    total = total.plus(over(123_456_789, 100)) else panic("it overflowed")
  }

  expect total.rounded(100) == 123_456_789_000
}

test "a number that's too large is refused" {
  largest = over(Int.max_value(), 1)
  expect largest.rounded(100) is none
  expect largest.times(largest)?.times(largest) is none
}

test "dividing undoes multiplying" (cents: Int, factor: i32) {
  if factor == 0 { return }
  rate = over(factor, 10_000)
  expect over(cents, 100).times(rate)?.times(rate.inverse())?.rounded(100) == cents
}
