// Formulas and conditions, and their values on one row.
import ./fraction { Fraction, Scale }
import ./sheet { Sheet }

pub type Operator =
  | plus
  | minus
  | times
  | divided_by
  | least
  | greatest
  | equal
  | unequal
  | less
  | at_most
  | greater
  | at_least
  | both
  | either

// A condition is a formula whose value is 1 or 0. The parser keeps the two apart.
pub type Formula =
  | constant(Fraction)
  | cell(column: Size, scale: Scale)
  | sum(index: Size, scale: Scale)  // one of the statement's sums over other rows
  | binary(Operator, Formula, Formula)

pub table Fault    | message: Str {
  division_by_zero | "it divides by zero"
  too_large        | "a number is too large"
}

pub type Value = number(Fraction) | fault(Fault)

pub fn Value.is_false(self) -> Bool { self is :number(number) and number.numerator == 0 }
pub fn Value.is_true(self) -> Bool { self is :number(number) and number.numerator != 0 }

fn truth(holds: Bool) -> Value {
  :number(Fraction { numerator: if holds { 1 } else { 0 } })
}

fn checked(number: Fraction?) -> Value {
  if number is some(fits) { :number(fits) } else { :fault(:too_large) }
}

fn Operator.on_numbers(self, a: Fraction, b: Fraction) -> Value {
  match self {
    :plus => checked(a.plus(b))
    :minus => checked(a.plus(b.negated()))
    :times => checked(a.times(b))
    :divided_by if b.numerator == 0 => :fault(:division_by_zero)
    :divided_by => checked(a.times(b.inverse()))
    :least => compared(a, b, gap => :number(if gap <= 0 { a } else { b }))
    :greatest => compared(a, b, gap => :number(if gap >= 0 { a } else { b }))
    :equal => compared(a, b, gap => truth(gap == 0))
    :unequal => compared(a, b, gap => truth(gap != 0))
    :less => compared(a, b, gap => truth(gap < 0))
    :at_most => compared(a, b, gap => truth(gap <= 0))
    :greater => compared(a, b, gap => truth(gap > 0))
    :at_least => compared(a, b, gap => truth(gap >= 0))
    :both => truth(a.numerator != 0 and b.numerator != 0)
    :either => truth(a.numerator != 0 or b.numerator != 0)
  }
}

// Gives `decide` a number that has the sign of a - b.
fn compared(a: Fraction, b: Fraction, decide: fn(i128) -> Value) -> Value {
  gap = a.plus(b.negated()) else return :fault(:too_large)
  decide(gap.numerator)
}

// A side that settles `and` or `or` hides a fault in the other, whichever comes first. So a row
// that one condition rules out stays out, whatever happens to the cells that the others read.
fn Operator.on_values(self, left: Value, right: Value) -> Value {
  if self is :both and (left.is_false() or right.is_false()) { return truth(false) }
  if self is :either and (left.is_true() or right.is_true()) { return truth(true) }
  :number(a) = left else return left
  :number(b) = right else return right
  @on_numbers(a, b)
}

// `sums` has the totals of the statement's sums, in their columns' units.
pub fn Formula.value(self, sheet: Sheet, row: Size, sums: [i128]) -> Value {
  match self {
    :constant(number) => :number(number)
    :cell(column, scale) =>
      :number(Fraction { numerator: sheet.columns[column][row], denominator: scale })
    :sum(index, scale) => checked(fraction.ratio(sums[index], scale))
    :binary(operator, left, right) =>
      operator.on_values(left.value(sheet, row, sums), right.value(sheet, row, sums))
  }
}

// Returns the columns that it reads on its own row. One may be listed more than once.
pub fn Formula.columns(self) -> List<Size> {
  match self {
    :cell(column, _) => [column]
    :constant(_) | :sum(_, _) => []
    :binary(_, left, right) => left.columns() + right.columns()
  }
}

// Returns the indexes of the sums that it reads.
pub fn Formula.sums(self) -> List<Size> {
  match self {
    :sum(index, _) => [index]
    :constant(_) | :cell(_, _) => []
    :binary(_, left, right) => left.sums() + right.sums()
  }
}
