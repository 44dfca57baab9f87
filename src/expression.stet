// Expressions, such as `rate * days` or `line < 9000`, and their values on one row.
import ./fraction { Fraction, Scale }
import ./sheet { Sheet }

pub type Operator =
  | plus
  | minus
  | times
  | divided_by
  | least
  | greatest
  | equal
  | unequal
  | less
  | at_most
  | greater
  | at_least
  | both
  | either

// A condition is an expression whose value is 1 or 0. The parser keeps the two apart.
pub type Expression =
  | constant(Fraction)
  | cell(column: Size, scale: Scale)
  | sum(index: Size, scale: Scale)  // one of the statement's sums over other rows
  | binary(Operator, Expression, Expression)

pub table Fault    | message: Str {
  division_by_zero | "it divides by zero"
  too_large        | "a number is too large"
}

pub type Value = number(Fraction) | fault(Fault)

pub fn Value.is_false(self) -> Bool { self is :number(number) and number.numerator == 0 }
pub fn Value.is_true(self) -> Bool { self is :number(number) and number.numerator != 0 }

fn truth(holds: Bool) -> Value {
  :number(Fraction { numerator: if holds { 1 } else { 0 } })
}

fn checked(number: Fraction?) -> Value {
  if number is some(fits) { :number(fits) } else { :fault(:too_large) }
}

// What the operator should give. `left` and `right` are the operands over a common denominator.
spec fn Operator.gives(self, a: Fraction, b: Fraction, found: Fraction) -> Bool {
  common = a.denominator * b.denominator
  (left, right) = (a.numerator * b.denominator, b.numerator * a.denominator)
  match self {
    :plus => found.equals(left + right, common)
    :minus => found.equals(left - right, common)
    :times => found.equals(a.numerator * b.numerator, common)
    :divided_by => right != 0 and found.equals(left, right)
    :least => found.equals(min(left, right), common)
    :greatest => found.equals(max(left, right), common)
    :equal => says(found, left == right)
    :unequal => says(found, left != right)
    :less => says(found, left < right)
    :at_most => says(found, left <= right)
    :greater => says(found, left > right)
    :at_least => says(found, left >= right)
    :both => says(found, left != 0 and right != 0)
    :either => says(found, left != 0 or right != 0)
  }
}

spec fn says(number: Fraction, holds: Bool) -> Bool {
  number.equals(if holds { 1 } else { 0 }, 1)
}

fn Operator.on_numbers(self, a: Fraction, b: Fraction) -> Value {
  // Every operation is exact, and only fails on a zero divisor or a huge number.
  claim if result is :number(number) { @gives(a, b, number) }
  claim (result is :fault(:division_by_zero)) == (self is :divided_by and b.numerator == 0)
  claim if a.is_small() and b.is_small() { result is not :fault(:too_large) }

  // Any two numbers can be compared.
  claim self is :plus | :minus | :times | :divided_by or result is :number(_)

  match self {
    :plus => checked(a.plus(b))
    :minus => checked(a.plus(b.negated()))
    :times => checked(a.times(b))
    :divided_by if b.numerator == 0 => :fault(:division_by_zero)
    :divided_by => checked(a.times(b.inverse()))
    :least => :number(if a.compare(b) <= 0 { a } else { b })
    :greatest => :number(if a.compare(b) >= 0 { a } else { b })
    :equal => truth(a.compare(b) == 0)
    :unequal => truth(a.compare(b) != 0)
    :less => truth(a.compare(b) < 0)
    :at_most => truth(a.compare(b) <= 0)
    :greater => truth(a.compare(b) > 0)
    :at_least => truth(a.compare(b) >= 0)
    :both => truth(a.numerator != 0 and b.numerator != 0)
    :either => truth(a.numerator != 0 or b.numerator != 0)
  }
}

// A side that settles `and` or `or` hides a fault in the other, whichever comes first. So a row
// that one condition rules out stays out, whatever happens to the cells that the others read.
fn Operator.on_values(self, left: Value, right: Value) -> Value {
  claim never panics
  claim terminates
  claim if left is :number(a) and right is :number(b) and result is :number(number) {
    @gives(a, b, number)
  }

  if self is :both and (left.is_false() or right.is_false()) { return truth(false) }
  if self is :either and (left.is_true() or right.is_true()) { return truth(true) }
  :number(a) = left else return left
  :number(b) = right else return right
  @on_numbers(a, b)
}

// What `value` returns, in a form that proofs can follow.
pub spec fn Expression.meaning(self, sheet: Sheet, row: Int, sums: [i128]) -> Value {
  match self {
    :constant(number) => :number(number)
    :cell(column, scale) =>
      :number(Fraction { numerator: sheet.cell(column, row), denominator: scale })
    :sum(index, scale) => checked(fraction.ratio(sums.get(index) else 0, scale))
    :binary(operator, left, right) =>
      operator.on_values(left.meaning(sheet, row, sums), right.meaning(sheet, row, sums))
  }
}

pub spec fn Expression.reads_column(self, wanted: Int) -> Bool {
  match self {
    :cell(column, _) => column == wanted
    :constant(_) | :sum(_, _) => false
    :binary(_, left, right) => left.reads_column(wanted) or right.reads_column(wanted)
  }
}

pub spec fn Expression.reads_sum(self, wanted: Int) -> Bool {
  match self {
    :sum(index, _) => index == wanted
    :constant(_) | :cell(_, _) => false
    :binary(_, left, right) => left.reads_sum(wanted) or right.reads_sum(wanted)
  }
}

// An expression's value depends on nothing but the columns and sums that it reads.
pub proof fn same_inputs_give_same_value(
  expression: Expression,
  row: Int,
  a: Sheet,
  a_sums: [i128],
  b: Sheet,
  b_sums: [i128],
) {
  require every column: Size {
    if expression.reads_column(column) { a.cell(column, row) == b.cell(column, row) }
  }

  require every index: Size {
    if expression.reads_sum(index) { a_sums.get(index) == b_sums.get(index) }
  }

  claim expression.meaning(a, row, a_sums) == expression.meaning(b, row, b_sums)

  if expression is :binary(_, left, right) {
    same_inputs_give_same_value(left, row, a, a_sums, b, b_sums)
    same_inputs_give_same_value(right, row, a, a_sums, b, b_sums)
  }
}

// `sums` has the totals of the statement's sums, in their columns' units.
pub fn Expression.value(self, sheet: Sheet, row: Size, sums: [i128]) -> Value {
  claim result == @meaning(sheet, row, sums)

  match self {
    :constant(number) => :number(number)
    :cell(column, scale) =>
      :number(Fraction { numerator: sheet.columns[column][row], denominator: scale })
    :sum(index, scale) => checked(fraction.ratio(sums[index], scale))
    :binary(operator, left, right) =>
      operator.on_values(left.value(sheet, row, sums), right.value(sheet, row, sums))
  }
}

// Returns the columns that it reads on its own row. One may be listed more than once.
pub fn Expression.columns(self) -> List<Size> {
  claim every column: Size { result.has(column) == @reads_column(column) }

  match self {
    :cell(column, _) => [column]
    :constant(_) | :sum(_, _) => []
    :binary(_, left, right) => left.columns() + right.columns()
  }
}

// Returns true if it's nothing but a sum, or several added together.
pub fn Expression.only_adds_sums(self) -> Bool {
  match self {
    :sum(_, _) => true
    :binary(:plus, left, right) => left.only_adds_sums() and right.only_adds_sums()
    else => false
  }
}

// Returns the indexes of the sums that it reads.
pub fn Expression.sums(self) -> List<Size> {
  claim every index: Size { result.has(index) == @reads_sum(index) }

  match self {
    :sum(index, _) => [index]
    :constant(_) | :cell(_, _) => []
    :binary(_, left, right) => left.sums() + right.sums()
  }
}
