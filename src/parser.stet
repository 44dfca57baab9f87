// Reads a statement, such as: set rate = rate * 105% where dept = 'Camera'
part proofs/parser

import decimal { Places }
import scan { ParseError, Scanner }
import unicode
import ./filter { Filter }
import ./expression { Expression, Operator }
import ./fraction { Fraction }
import ./rule { Rule }
import ./schema { Kind, Schema }
import ./sheet { Sheet }
import ./statement { Assignment, Statement, Sum }
import ./wording

// An expression is evaluated by recursion, so it has to fit on the stack.
const max_expression_depth = 1000

table Sort  | noun: Str {
  number    | "a number"
  text      | "a text"
  condition | "a condition"
}

// The rules by which a statement is read. The log keeps each statement's, so that its meaning never
// changes.
pub type Dialect =
  | plain_percentages     // `rate + 5%` adds 0.05
  | relative_percentages  // `rate + 5%` is 105% of the rate

// Whatever is typed now is read in this one.
pub const current_dialect = Dialect.relative_percentages

data Term {
  expression: Expression,
  sort: Sort,
  depth: Size = 1,
  names_column: Bool = false,        // in a sum or not
  is_lone_percentage: Bool = false,  // as `5%` and `-5%` are, but not `(5%)`
}

const hundred_percent = Term {
  expression: :constant(Fraction { numerator: 100, denominator: 100 }),
  sort: :number,
}

// A longer symbol comes before one that it starts with.
const comparisons: List<(Text, Operator)> = [
  ("<=", :at_most),
  (">=", :at_least),
  ("<>", :unequal),
  ("!=", :unequal),
  ("=", :equal),
  ("<", :less),
  (">", :greater),
]

type Parser {
  input: Scanner,
  schema: Schema,
  dialect: Dialect,
  sums: List<Sum> = [],
  is_in_sum: Bool = false,
  outdated: List<Size> = [],  // where each percentage starts that today's dialect would misread
}

// `restated` is the statement's text, with whatever it needs to mean the same if it's typed now.
pub data Reading { statement: Statement, restated: Text }

// Reads a statement that's typed now. A logged one may have what this refuses.
pub fn parse(source: Str, edit layout: Schema) -> Statement fails ParseError {
  wording.check_typed(source)
  read_in(current_dialect, source, edit layout).statement
}

// Adds the statement's texts to the schema in the order that they're written. Checkpoints hold the
// numbers that this gives them, and surveys follow the order of its conditions and sums, so none of
// those may ever change. The tests of test/kept/film check that.
pub fn read_in(dialect: Dialect, source: Str, edit layout: Schema) -> Reading fails ParseError {
  wording.check_one_line(source)
  input = scan.new(source, scan.Comments { line: "#" })
  var parser = Parser { input, schema: replace(edit layout, Schema { columns: [] }), dialect }
  parsed = parser.whole_statement() catch e {
    layout = take parser.schema
    fail e
  }

  layout = take parser.schema
  Reading { statement: parsed, restated: with_parentheses(source, parser.outdated) }
}

// Puts parentheses around the percentages that start at these offsets, which are in order.
fn with_parentheses(source: Str, starts: [Size]) -> Text {
  var text = "", done = 0
  for start in starts {
    percentage = source[start..].cut('%').0
    text.add("{source[done..start]}({percentage}%)")
    done = start + percentage.size + 1
  }

  text + source[done..]
}

fn Parser.whole_statement(edit self) -> Statement {
  if @eat_keyword("release") { return @release() }
  is_standing = @eat_keyword("keep")
  if not is_standing and not @eat_keyword("set") {
    fail @input.error("expected set, keep or release")
  }

  update = @clauses() catch TooDeep(_) { fail @input.error("the formula is nested too deeply") }
  if is_standing { Statement { change: :keep(Frozen.of(@rule_from(update))) } } else { update }
}

fn Parser.release(edit self) -> Statement {
  _ = @input.skip_to_token()
  start = @input.offset()
  digits = @input.eat_chars_while(char => char is '0'..='9')
  number = Size.of(digits.to_int() else -1)
    else fail @input.error_at(start, "expected a statement's number")
  @input.expect_end()
  Statement { change: :release(number) }
}

// No formula can change what a condition reads, so which cells are kept never depends on a figure.
fn Parser.rule_from(self, update: Statement) -> Rule {
  [assignment] = update.assignments else fail @input.error("a formula keeps just one column")
  if @schema.columns[assignment.column].kind is :text {
    fail @input.error("a formula can't keep a column of text")
  }

  if update.filter.conditions.any(condition => not condition.sums().is_empty()) {
    fail @input.error("a formula's conditions can't contain a sum")
  }

  made = Rule(assignment, update.filter, update.sums)
  if made.tested.any(column => column > 0 and @schema.columns[column].kind is not :text) {
    fail @input.error("a formula's conditions can only name the line number and columns of text")
  }

  made
}

fn Parser.clauses(edit self) -> Statement {
  var assignments = List<Assignment>()
  loop {
    column = @column()
    if column == 0 { fail @input.error("a line's number can't be changed") }
    if assignments.any(earlier => earlier.column == column) {
      fail @input.error("this column is set twice")
    }

    @input.expect_token("=")
    kind = @schema.columns[column].kind
    value = @alternatives()
    @expect_sort(value, sort_of(kind))
    assignments.push(Assignment { column, scale: kind.scale(), expression: value.expression })
    if not @input.eat_token(",") { break }
  }

  filter = @filter()
  @input.expect_end()
  Statement { assignments, filter, sums: @sums }
}

fn Parser.filter(edit self) -> Filter {
  if not @eat_keyword("where") { return Filter {} }
  condition = @alternatives()
  @expect_sort(condition, :condition)
  Filter { conditions: split_at_and(condition.expression) }
}

fn split_at_and(condition: Expression) -> List<Expression> {
  :binary(:both, left, right) = condition else return [condition]
  split_at_and(left) + split_at_and(right)
}

// ## Operators, from the loosest to the tightest

fn Parser.alternatives(edit self) -> Term {
  max_depth 100

  var left = @conjunction()
  while @eat_keyword("or") { left = @join(:either, left, @conjunction()) }
  left
}

fn Parser.conjunction(edit self) -> Term {
  var left = @negation()
  while @eat_keyword("and") { left = @join(:both, left, @negation()) }
  left
}

fn Parser.negation(edit self) -> Term {
  if @eat_keyword("not") { @opposite(@comparison()) } else { @comparison() }
}

fn Parser.comparison(edit self) -> Term {
  left = @addition()
  for (symbol, operator) in comparisons {
    if @input.eat_token(symbol) { return @join(operator, left, @addition()) }
  }

  if not @eat_keyword("not") { return @membership(left) else left }
  @opposite(@membership(left) else fail @input.error("expected between or in"))
}

fn Parser.membership(edit self, left: Term) -> Term? {
  if @eat_keyword("between") {
    above_low = @join(:at_least, left, @addition())
    if not @eat_keyword("and") { fail @input.error("expected and") }
    return @join(:both, above_low, @join(:at_most, left, @addition()))
  }

  if not @eat_keyword("in") { return none }
  @input.expect_token("(")
  var choices: List<Term> = [@join(:equal, left, @addition())]
  while @input.eat_token(",") { choices.push(@join(:equal, left, @addition())) }
  @input.expect_token(")")
  @any_of(choices)
}

fn Parser.addition(edit self) -> Term {
  var left = @product()
  loop {
    operator: Operator = if @input.eat_token("+") {
      :plus
    } else if @input.eat_token("-") {
      :minus
    } else {
      return left
    }

    _ = @input.skip_to_token()
    start = @input.offset()
    right = @product()
    left = if not (left.names_column and right.is_lone_percentage) {
      @join(operator, left, right)
    } else if @dialect is :plain_percentages {
      @outdated.push(start)
      @join(operator, left, right)
    } else {
      @adjusted(operator, left, right)
    }
  }
}

fn Parser.product(edit self) -> Term {
  var left = @signed()
  loop {
    operator: Operator = if @input.eat_token("*") {
      :times
    } else if @input.eat_token("/") {
      :divided_by
    } else {
      return left
    }

    left = @join(operator, left, @signed())
  }
}

fn Parser.signed(edit self) -> Term {
  if not @input.eat_token("-") { return @operand() }
  unsigned = @operand()
  is_lone_percentage = unsigned.is_lone_percentage
  Term { ..@join(:minus, whole(0, :number), unsigned), is_lone_percentage }
}

// ## Operands

fn Parser.operand(edit self) -> Term {
  if @input.skip_to_token() is some('0'..='9' | '.') { return @number() }
  if @input.eat_token("'") { return @quoted_text() }
  if @eat_call("min") { return @pair(:least) }
  if @eat_call("max") { return @pair(:greatest) }
  if @eat_call("sum") { return @sum() }
  if @input.eat_token("(") {
    inner = @alternatives()
    @input.expect_token(")")
    return Term { ..inner, is_lone_percentage: false }
  }

  column = @column()
  kind = @schema.columns[column].kind
  Term { expression: :cell(column, kind.scale()), sort: sort_of(kind), names_column: true }
}

fn Parser.number(edit self) -> Term {
  start = @input.offset()
  digits = @input.eat_chars_while(char => char is '0'..='9' | '.')
  is_percent = @input.eat("%")
  number = read_number(digits, is_percent)
    else fail @input.error_at(start, "expected a number of up to 18 digits")
  Term { expression: :constant(number), sort: :number, is_lone_percentage: is_percent }
}

fn read_number(digits: Str, is_percent: Bool) -> Fraction? {
  places = try Places.of(digits.cut('.').1?.size else 0)
  per_unit: i128 = if is_percent { 100 } else { 1 }
  fraction.ratio(try decimal.read(digits, places), per_unit * Kind.number(places).scale())
}

// A doubled quote stands for one quote.
fn Parser.quoted_text(edit self) -> Term {
  var text = ""
  loop {
    text.add(@input.eat_until('\''))
    if not @input.eat("'") { fail @input.error("a quote isn't closed") }
    if not @input.eat("'") { return whole(@schema.intern(text), :text) }
    text.add("'")
  }
}

fn Parser.pair(edit self, operator: Operator) -> Term {
  first = @alternatives()
  @input.expect_token(",")
  second = @alternatives()
  @input.expect_token(")")
  @join(operator, first, second)
}

fn Parser.sum(edit self) -> Term {
  if @is_in_sum { fail @input.error("a sum can't be inside another") }
  column = @column()
  kind = @schema.columns[column].kind
  if kind is :text { fail @input.error("a column of text has no sum") }

  @is_in_sum = true
  filter = @filter()
  @is_in_sum = false
  @input.expect_token(")")
  @sums.push(Sum { column, filter })
  Term { expression: :sum(@sums.size - 1, kind.scale()), sort: :number, names_column: true }
}

// ## Words

fn Parser.word(edit self) -> Text {
  _ = @input.skip_to_token()
  unicode.lower(@input.eat_chars_while(schema.is_name_char))
}

fn Parser.column(edit self) -> Size {
  _ = @input.skip_to_token()
  start = @input.offset()
  name = @word()
  if not schema.is_name(name) { fail @input.error_at(start, "expected a column or a value") }
  @schema.columns.find_where(column => column.name == name)
    else fail @input.error_at(start, "there's no column called {name}")
}

fn Parser.eat_keyword(edit self, keyword: Str) -> Bool {
  start = @input
  if @word() == keyword { return true }
  @input = start
  false
}

// A function's name is only special before a parenthesis, so a column may have the same one.
fn Parser.eat_call(edit self, function: Str) -> Bool {
  start = @input
  if @word() == function and @input.eat_token("(") { return true }
  @input = start
  false
}

// ## Building terms

fn sort_of(kind: Kind) -> Sort {
  if kind is :text { :text } else { :number }
}

fn whole(number: Int, sort: Sort) -> Term {
  Term { expression: :constant(Fraction { numerator: number }), sort }
}

fn Parser.expect_sort(self, term: Term, sort: Sort) {
  if term.sort != sort {
    fail @input.error("expected {sort.noun}, but found {term.sort.noun}")
  }
}

fn Parser.join(self, operator: Operator, take left: Term, take right: Term) -> Term {
  (operands, sort): (Sort, Sort) = match operator {
    :plus | :minus | :times | :divided_by | :least | :greatest => (:number, :number)
    :equal | :unequal if left.sort is :text => (:text, :condition)
    :equal | :unequal | :less | :at_most | :greater | :at_least => (:number, :condition)
    :both | :either => (:condition, :condition)
  }

  @expect_sort(left, operands)
  @expect_sort(right, operands)

  depth = max(left.depth, right.depth) + 1
  if depth > max_expression_depth { fail TooDeep {} }
  names_column = left.names_column or right.names_column
  Term {
    expression: :binary(operator, left.expression, right.expression),
    sort,
    depth,
    names_column,
  }
}

// `found` is exactly amount * (1 + share), or amount * (1 - share).
spec fn is_adjustment(
  found: Fraction,
  operator: Operator,
  amount: Fraction,
  share: Fraction,
) -> Bool {
  change = if operator is :plus { share.numerator } else { -share.numerator }
  found.equals(
    amount.numerator * (share.denominator + change),
    amount.denominator * share.denominator,
  )
}

// Raises or lowers `base` by a percentage of itself. As a product, it has `base` only once, so a
// run of percentages doesn't double the expression at each step.
fn Parser.adjusted(self, operator: Operator, take base: Term, take percentage: Term) -> Term {
  proved require operator is :plus | :minus

  // Nothing is rounded, and a fault in `base` never turns into a figure.
  claim every sheet: Sheet, row: Int, sums: List<i128> {
    if succeeds and result.expression.meaning(sheet, row, sums) is :number(found) {
      (old base).expression.meaning(sheet, row, sums) is :number(amount)
        and (old percentage).expression.meaning(sheet, row, sums) is :number(share)
        and is_adjustment(found, operator, amount, share)
    }
  } by {
    product_is_adjustment(
      operator,
      (old base).expression,
      (old percentage).expression,
      sheet,
      row,
      sums,
    )
  }

  @join(:times, base, @join(operator, hundred_percent, percentage))
}

fn Parser.opposite(self, take condition: Term) -> Term {
  @expect_sort(condition, :condition)
  @join(:equal, Term { ..condition, sort: :number }, whole(0, :number))
}

// Halving the list keeps the expression shallow, however many choices there are.
fn Parser.any_of(self, choices: [Term]) -> Term {
  if choices is [only] { return only }
  middle = choices.size / 2
  @join(:either, @any_of(choices[..middle]), @any_of(choices[middle..]))
}
