// A slow, plain model of a what-if question, which calls nothing of the engine's. It runs every
// update on every row of both pasts. Its updates have a few fixed shapes, so it needs no parser.
import random { Rng }

// A row has the line's number, and then three amounts in cents.
pub type Table = List<List<Int>>

const names: List<Text> = ["line", "rate", "days", "total"]

pub type Condition =
  | lines(low: Int, high: Int)
  | above(column: Size, cents: Int)
  | either_low(column: Size, other: Size)
  | quotient_below_two(column: Size, other: Size)
  | above_average(column: Size)

pub type Amount =
  | fixed(cents: Int)
  | raised(column: Size, cents: Int)
  | halved(column: Size)
  | capped(column: Size, cents: Int)
  | gap(column: Size, other: Size)
  | quotient(column: Size, other: Size)
  | quarter_of_sum(column: Size, conditions: List<Condition>)

pub data Update { sets: List<(Size, Amount)> = [], conditions: List<Condition> = [] }

fn money(cents: Int) -> Text { "({cents} / 100)" }

fn where_clause(conditions: [Condition]) -> Text {
  parts = conditions.map(condition => match condition {
    :lines(low, high) => "line between {low} and {high}"
    :above(column, cents) => "{names[column]} > {money(cents)}"
    :either_low(column, other) => "({names[column]} < 1 or {names[other]} < 1)"
    :quotient_below_two(column, other) => "{names[column]} / {names[other]} < 2"
    :above_average(column) => "{names[column]} * 6 > sum({names[column]})"
  })

  if parts.is_empty() { "" } else { " where {parts.join(" and ")}" }
}

fn Amount.source(self) -> Text {
  match self {
    :fixed(cents) => money(cents)
    :raised(column, cents) => "{names[column]} + {money(cents)}"
    :halved(column) => "{names[column]} * 50%"
    :capped(column, cents) => "min({names[column]}, {money(cents)})"
    :gap(column, other) => "{names[column]} - {names[other]}"
    :quotient(column, other) => "min({names[column]}, 9) / {names[other]}"
    :quarter_of_sum(column, conditions) => "sum({names[column]}{where_clause(conditions)}) / 4"
  }
}

pub fn Update.source(self) -> Text {
  sets = @sets.map(((column, amount)) => "{names[column]} = {amount.source()}")
  "set {sets.join(", ")}{where_clause(@conditions)}"
}

pub fn csv_of(rows: Table) -> Text {
  lines = rows.map(
    row => "{row[0]},"
      + row[1..].map(cents => "{cents / 100}.{(cents % 100).zero_pad(2)}").join(",")
  )
  names.join(",") + "\n" + lines.join("\n")
}

// These functions return none for a division by zero.

fn divide(a: Int, b: Int) -> Int? {
  if b == 0 {
    none
  } else {
    a.sign() * b.sign() * ((2 * a.abs() + b.abs()) / (2 * b.abs()))
  }
}

fn Condition.holds(self, row: [Int], rows: Table) -> Bool? {
  match self {
    :lines(low, high) => low <= row[0] <= high
    :above(column, cents) => row[column] > cents
    :either_low(column, other) => row[column] < 100 or row[other] < 100
    :quotient_below_two(_, other) if row[other] == 0 => none
    :quotient_below_two(column, other) => row[column] * row[other].sign() < 2 * row[other].abs()
    :above_average(column) => row[column] * 6 > rows.sum(other => other[column])
  }
}

fn meets(conditions: [Condition], row: [Int], rows: Table) -> Bool? {
  if conditions.any(condition => condition.holds(row, rows) == false) { return false }
  if conditions.any(condition => condition.holds(row, rows) is none) { none } else { true }
}

fn term(column: Size, conditions: [Condition], row: [Int], rows: Table) -> Int? {
  if try meets(conditions, row, rows) { row[column] } else { 0 }
}

fn sum_of(column: Size, conditions: [Condition], rows: Table) -> Int? {
  var sum = 0
  for row in rows { sum += try term(column, conditions, row, rows) }
  sum
}

fn Amount.cents(self, row: [Int], rows: Table) -> Int? {
  match self {
    :fixed(cents) => cents
    :raised(column, cents) => row[column] + cents
    :halved(column) => divide(row[column], 2)
    :capped(column, cents) => min(row[column], cents)
    :gap(column, other) => row[column] - row[other]
    :quotient(column, other) => divide(min(row[column], 900) * 100, row[other])
    :quarter_of_sum(column, conditions) => divide(try sum_of(column, conditions, rows), 4)
  }
}

pub fn Update.applied_to(self, rows: Table) -> Table? {
  // Sums come first, so one that fails stops the update even if no row is selected.
  for (_, amount) in @sets {
    if amount is :quarter_of_sum(column, conditions) { _ = try sum_of(column, conditions, rows) }
  }

  var after = copy rows
  for index, row in rows {
    if not (try meets(@conditions, row, rows)) { continue }
    for (column, amount) in @sets { after[index][column] = try amount.cents(row, rows) }
  }

  after
}

// ## Random histories
// There are few amounts, so that ties, zeros and changes that cancel out are common.

fn any_cents(edit rng: Rng) -> Int { rng.below(8) * 45 }
fn any_column(edit rng: Rng) -> Size { 1 + rng.below(3) }

pub fn random_table(edit rng: Rng, height: Size) -> Table {
  List.filled_by(height, row => [
    row,
    any_cents(edit rng),
    any_cents(edit rng),
    any_cents(edit rng),
  ])
}

fn random_conditions(edit rng: Rng, height: Size, may_sum: Bool) -> List<Condition> {
  List.filled_by(rng.below(4), _ => {
    (column, other, low) = (any_column(edit rng), any_column(edit rng), rng.below(height))
    match rng.below(if may_sum { 12 } else { 11 }) {
      0..=5 => Condition.lines(low, low + rng.below(height))
      6..=8 => :above(column, any_cents(edit rng))
      9 => :either_low(column, other)
      10 => :quotient_below_two(column, other)
      else => :above_average(column)
    }
  })
}

fn random_amount(edit rng: Rng, height: Size, target: Size) -> Amount {
  (column, other, cents) = (any_column(edit rng), any_column(edit rng), any_cents(edit rng))
  match rng.below(12) {
    0 => :fixed(cents)
    1..=3 => :raised(target, cents)
    4 | 5 => :raised(column, cents)
    6 => :halved(column)
    7 => :capped(column, cents)
    8 => :gap(column, other)
    9 => :quotient(column, other)
    else => :quarter_of_sum(column, random_conditions(edit rng, height, false))
  }
}

pub fn random_update(edit rng: Rng, height: Size) -> Update {
  var targets: List<Size> = [1, 2, 3]
  rng.shuffle(edit targets)
  targets.truncate(1 + rng.below(2))
  Update {
    sets: targets.map(target => (target, random_amount(edit rng, height, target))),
    conditions: random_conditions(edit rng, height, true),
  }
}

// Drops the update, or changes what it sets, or its conditions, or both.
pub fn random_change(edit rng: Rng, height: Size, original: Update) -> Update {
  other = random_update(edit rng, height)
  match rng.below(4) {
    0 => Update {}
    1 => Update { ..original, sets: other.sets }
    2 => Update { ..original, conditions: other.conditions }
    else => other
  }
}
