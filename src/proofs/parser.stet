// Why the product that `A + p%` is read as has the value that it should.
part of parser

proof fn product_is_adjustment(
  operator: Operator,
  base: Expression,
  percentage: Expression,
  sheet: Sheet,
  row: Int,
  sums: [i128],
) {
  require operator is :plus | :minus

  spec factor = Expression.binary(operator, hundred_percent.expression, percentage)
  spec product = Expression.binary(:times, base, factor)
  claim if product.meaning(sheet, row, sums) is :number(found) {
    base.meaning(sheet, row, sums) is :number(amount)
      and percentage.meaning(sheet, row, sums) is :number(share)
      and is_adjustment(found, operator, amount, share)
  }

  :number(found) = product.meaning(sheet, row, sums) else return
  :number(amount) = base.meaning(sheet, row, sums) else return
  :number(share) = percentage.meaning(sheet, row, sums) else return
  :number(multiple) = factor.meaning(sheet, row, sums) else return
  top = share.denominator + if operator is :plus { share.numerator } else { -share.numerator }
  equal_factors_give_equal_products(found, amount, multiple, top, share.denominator)
}

proof fn equal_factors_give_equal_products(
  product: Fraction,
  amount: Fraction,
  factor: Fraction,
  top: Int,
  bottom: Int,
) {
  require factor.equals(top, bottom)
  require product.equals(
    amount.numerator * factor.numerator,
    amount.denominator * factor.denominator,
  )
  claim product.equals(amount.numerator * top, amount.denominator * bottom)
}
