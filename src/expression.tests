const one_row = Sheet { columns: [[100], [45_050], [0]] }

fn whole(number: Int) -> Expression { :constant(Fraction { numerator: number }) }
fn value_of(expression: Expression) -> Value { expression.value(one_row, 0, [250]) }

test "an expression reads cells and sums" {
  product = Expression.binary(:times, :cell(1, 100), :sum(0, 100))
  expect value_of(product) is :number(number) and number.rounded(100) == 112_625
  expect product.columns() == [1] and product.sums() == [0]
}

test "comparisons agree with those of whole numbers" (a: Int, b: Int) {
  cases: List<(Operator, Bool)> = [
    (:equal, a == b),
    (:unequal, a != b),
    (:less, a < b),
    (:at_most, a <= b),
    (:greater, a > b),
    (:at_least, a >= b),
  ]
  for (operator, holds) in cases {
    expect value_of(:binary(operator, whole(a), whole(b))) == truth(holds)
  }
}

test "a fault counts unless the other side settles the condition" {
  broken = Expression.binary(:divided_by, whole(1), :cell(2, 100))
  expect value_of(broken) == :fault(:division_by_zero)
  expect value_of(:binary(:both, broken, whole(0))).is_false()
  expect value_of(:binary(:either, broken, whole(1))).is_true()
  expect value_of(:binary(:both, whole(1), broken)) == :fault(:division_by_zero)
  expect value_of(:binary(:times, whole(0), broken)) == :fault(:division_by_zero)
}

test "a step that overflows is a fault, but a comparison can't overflow" {
  huge = Expression.binary(:times, whole(Int.max_value()), whole(Int.max_value()))
  expect value_of(:binary(:times, huge, whole(4))) == :fault(:too_large)
  expect value_of(:binary(:less, huge, :cell(1, 100))).is_false()
  expect value_of(:binary(:greater, huge, :cell(1, 100))).is_true()
}
