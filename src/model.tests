// A slow, plain model of a what-if question, which calls nothing of the engine's. It runs every
// update on every row of both pasts. Its updates have a few fixed shapes, so it needs no parser.
import random { Rng }

// A row has the line's number, three amounts and two texts. An amount is in ticks, whatever its
// column's decimal places, and a text is its position in `words`.
pub type Table = List<List<Int>>

// How many decimal places each column keeps. Only those of the amounts are used.
pub type Places = List<Size>

const one = 10_000  // in ticks
pub const names: List<Text> = ["line", "rate", "days", "total", "dept", "item"]
pub const label_column = 4

// An opening budget has only the first three, so statements bring in the rest, in any order.
const words: List<Text> = ["Grip", "Cast", "Sound", "grip", "Director's", ""]

pub type Condition =
  | lines(low: Int, high: Int)
  | lines_outside(low: Int, high: Int)
  | above(column: Size, ticks: Int)
  | above_once_raised(column: Size, ticks: Int)
  | either_low(column: Size, other: Size)
  | quotient_below_two(column: Size, other: Size)
  | above_average(column: Size)
  | equals(column: Size, cell: Int)
  | matches(column: Size, other: Size)
  | listed(column: Size, cells: List<Int>)
  | unlisted(column: Size, cells: List<Int>)
  | opposite(Condition)

// One of several sums that are added together, and how it's written.
pub data Addend { column: Size, conditions: List<Condition>, form: Form }

pub table Form | before: Str | after: Str | factor: Int {
  plain        | ""          | ""         | 1
  bracketed    | "("         | ")"        | 1
  times_one    | "1 * "      | ""         | 1
  plus_zero    | ""          | " + 0"     | 1
  negated      | "-"         | ""         | -1
}

pub type Value =
  | fixed(ticks: Int)
  | raised(column: Size, ticks: Int)
  | up_and_down(column: Size, rise: Int, cut: Int)  // in percent
  | halved(column: Size)
  | capped(column: Size, ticks: Int)
  | gap(column: Size, other: Size)
  | product(column: Size, other: Size)
  | quotient(column: Size, other: Size)
  | quarter_of_sum(column: Size, conditions: List<Condition>)
  | added(List<Addend>)
  | word(Size)
  | text_of(column: Size)

pub data Update { sets: List<(Size, Value)> = [], conditions: List<Condition> = [] }

fn is_text(column: Size) -> Bool { column >= label_column }

// Returns the ticks in the column's last decimal place.
fn step(places: Places, column: Size) -> Int { Int(10).pow(4 - places[column]) }

// ## As text

fn amount_text(ticks: Int, places: Size = 4) -> Text {
  whole = "{if ticks < 0 { "-" } else { "" }}{ticks.abs() / one}"
  if places == 0 { whole } else { "{whole}.{(ticks.abs() % one).zero_pad(4)[..places]}" }
}

pub fn cell_text(places: Places, column: Size, cell: Int) -> Text {
  if column == 0 { return "{cell}" }
  if is_text(column) { words[cell] } else { amount_text(cell, places[column]) }
}

fn literal(column: Size, cell: Int) -> Text {
  if column == 0 { return "{cell}" }
  if is_text(column) { "'{words[cell].replace("'", "''")}'" } else { amount_text(cell) }
}

fn literals(column: Size, cells: [Int]) -> Text {
  cells.map(cell => literal(column, cell)).join(", ")
}

fn Condition.source(self) -> Text {
  match self {
    :lines(low, high) => "line between {low} and {high}"
    :lines_outside(low, high) => "line not between {low} and {high}"
    :above(column, ticks) => "{names[column]} > {amount_text(ticks)}"
    :above_once_raised(column, ticks) => "{names[column]} + 50% > {amount_text(ticks)}"
    :either_low(column, other) => "({names[column]} < 1 or {names[other]} < 1)"
    :quotient_below_two(column, other) => "{names[column]} / {names[other]} < 2"
    :above_average(column) => "{names[column]} * 6 > sum({names[column]})"
    :equals(column, cell) => "{names[column]} = {literal(column, cell)}"
    :matches(column, other) => "{names[column]} = {names[other]}"
    :listed(column, cells) => "{names[column]} in ({literals(column, cells)})"
    :unlisted(column, cells) => "{names[column]} not in ({literals(column, cells)})"
    :opposite(inner) => "not ({inner.source()})"
  }
}

fn where_clause(conditions: [Condition]) -> Text {
  parts = conditions.map(condition => condition.source())
  if parts.is_empty() { "" } else { " where {parts.join(" and ")}" }
}

fn Addend.source(self) -> Text {
  "{@form.before}sum({names[@column]}{where_clause(@conditions)}){@form.after}"
}

fn Value.source(self) -> Text {
  match self {
    :fixed(ticks) => "({ticks} / {one})"
    :raised(column, ticks) => "{names[column]} + {amount_text(ticks)}"
    :up_and_down(column, rise, cut) => "{names[column]} + {rise}% - {cut}%"
    :halved(column) => "{names[column]} * 50%"
    :capped(column, ticks) => "min({names[column]}, {amount_text(ticks)})"
    :gap(column, other) => "{names[column]} - {names[other]}"
    :product(column, other) => "{names[column]} * max(min({names[other]}, 2), -2)"
    :quotient(column, other) => "min({names[column]}, 9) / {names[other]}"
    :quarter_of_sum(column, conditions) => "sum({names[column]}{where_clause(conditions)}) / 4"
    :added(addends) => addends.map(each => each.source()).join(" + ")
    :word(word) => literal(label_column, word)
    :text_of(column) => names[column]
  }
}

pub fn Update.source(self) -> Text {
  sets = @sets.map(((column, value)) => "{names[column]} = {value.source()}")
  "set {sets.join(", ")}{where_clause(@conditions)}"
}

pub fn csv_of(rows: Table, places: Places) -> Text {
  var text = "line,rate:{places[1]},days:{places[2]},total:{places[3]},dept,item\n"
  for row in rows {
    text.add(List.filled_by(row.size, column => cell_text(places, column, row[column])).join(","))
    text.add("\n")
  }

  text
}

// ## Running an update
// These functions return none for a division by zero.

fn Condition.holds(self, row: [Int], rows: Table) -> Bool? {
  match self {
    :lines(low, high) => low <= row[0] <= high
    :lines_outside(low, high) => row[0] < low or row[0] > high
    :above(column, ticks) => row[column] > ticks
    :above_once_raised(column, ticks) => 3 * row[column] > 2 * ticks
    :either_low(column, other) => row[column] < one or row[other] < one
    :quotient_below_two(_, other) if row[other] == 0 => none
    :quotient_below_two(column, other) => row[column] * row[other].sign() < 2 * row[other].abs()
    :above_average(column) => row[column] * 6 > rows.sum(other => other[column])
    :equals(column, cell) => row[column] == cell
    :matches(column, other) => row[column] == row[other]
    :listed(column, cells) => cells.has(row[column])
    :unlisted(column, cells) => not cells.has(row[column])
    :opposite(inner) => not (try inner.holds(row, rows))
  }
}

fn meets(conditions: [Condition], row: [Int], rows: Table) -> Bool? {
  if conditions.any(condition => condition.holds(row, rows) == false) { return false }
  if conditions.any(condition => condition.holds(row, rows) is none) { none } else { true }
}

fn term(column: Size, conditions: [Condition], row: [Int], rows: Table) -> Int? {
  if try meets(conditions, row, rows) { row[column] } else { 0 }
}

fn sum_of(column: Size, conditions: [Condition], rows: Table) -> Int? {
  var sum = 0
  for row in rows { sum += try term(column, conditions, row, rows) }
  sum
}

// Returns a / b, to the nearest multiple of `unit`.
fn divide(a: i128, b: i128, unit: Int) -> Int? {
  if b == 0 { return none }
  units = (2 * a.abs() + b.abs() * unit) / (2 * b.abs() * unit)
  Int(a.sign() * b.sign() * units * unit)
}

// Returns what's stored in a column whose last decimal place is worth `unit` ticks.
fn Value.stored(self, row: [Int], rows: Table, unit: Int) -> Int? {
  match self {
    :fixed(ticks) => divide(ticks, 1, unit)
    :raised(column, ticks) => divide(row[column] + ticks, 1, unit)
    :up_and_down(column, rise, cut) =>
      divide(i128(row[column]) * (100 + rise) * (100 - cut), 100 * 100, unit)
    :halved(column) => divide(row[column], 2, unit)
    :capped(column, ticks) => divide(min(row[column], ticks), 1, unit)
    :gap(column, other) => divide(row[column] - row[other], 1, unit)
    :product(column, other) =>
      divide(i128(row[column]) * row[other].clamp(-2 * one, 2 * one), one, unit)
    :quotient(column, other) => divide(i128(min(row[column], 9 * one)) * one, row[other], unit)
    :quarter_of_sum(column, conditions) => divide(try sum_of(column, conditions, rows), 4, unit)
    :added(addends) => {
      var total = 0
      for each in addends {
        total += each.form.factor * (try sum_of(each.column, each.conditions, rows))
      }

      divide(total, 1, unit)
    }
    :word(word) => word
    :text_of(column) => row[column]
  }
}

pub fn Update.selects(self, rows: Table, row: Size) -> Bool {
  meets(@conditions, rows[row], rows) == true
}

// The cell is in a column that its first value names, on a row that it selects, or its sum adds it.
pub fn Update.reads(self, rows: Table, row: Size, wanted: Size) -> Bool {
  match @sets[0].1 {
    :fixed(_) | :word(_) => false
    :raised(column, _)
      | :up_and_down(column, _, _)
      | :halved(column)
      | :capped(column, _)
      | :text_of(column) => column == wanted and @selects(rows, row)
    :gap(column, other) | :product(column, other) | :quotient(column, other) =>
      (column == wanted or other == wanted) and @selects(rows, row)
    :quarter_of_sum(column, conditions) =>
      column == wanted and meets(conditions, rows[row], rows) == true
    :added(addends) =>
      addends.any(each => each.column == wanted and meets(each.conditions, rows[row], rows) == true)
  }
}

pub fn Update.selected_count(self, rows: Table) -> Size {
  rows.count(row => meets(@conditions, row, rows) == true)
}

pub fn Update.applied_to(self, rows: Table, places: Places) -> Table? {
  // Sums come first, so one that fails stops the update even if no row is selected.
  for (_, value) in @sets {
    if value is :quarter_of_sum(column, conditions) { _ = try sum_of(column, conditions, rows) }
  }

  var after = copy rows
  for index, row in rows {
    if not (try meets(@conditions, row, rows)) { continue }
    for (column, value) in @sets {
      after[index][column] = try value.stored(row, rows, step(places, column))
    }
  }

  after
}

// ## Carriers
// These follow the rules in NOTES.md, on every cell of both pasts.

// `carriers[row][column]` is empty unless the cell differs.
pub data Pasts { real: Table, imagined: Table, carriers: List<List<List<Size>>> }

// Returns the pasts just after the changed update, which is the only carrier so far.
pub fn Pasts.new(number: Size, real: Table, imagined: Table) -> Pasts {
  carriers = List.filled_by(real.size, row => List.filled_by(names.size, column => {
    if real[row][column] == imagined[row][column] { List<Size>() } else { [number] }
  }))

  Pasts { real, imagined, carriers }
}

fn Pasts.selected(self, conditions: [Condition], row: Size) -> (Bool, Bool) {
  (
    meets(conditions, @real[row], @real) == true,
    meets(conditions, @imagined[row], @imagined) == true,
  )
}

fn Pasts.of_condition(self, condition: Condition, row: Size) -> List<Size> {
  match condition {
    :lines(_, _) | :lines_outside(_, _) => []
    :above(column, _)
      | :above_once_raised(column, _)
      | :equals(column, _)
      | :listed(column, _)
      | :unlisted(column, _) => @carriers[row][column]
    :either_low(column, other) | :quotient_below_two(column, other) | :matches(column, other) =>
      @carriers[row][column] + @carriers[row][other]
    :above_average(column) => @carriers[row][column] + @of_sum(column, [])
    :opposite(inner) => @of_condition(inner, row)
  }
}

// If just one past selects the row, that's due to the conditions that are false in the other.
pub fn Pasts.of_selection(self, conditions: [Condition], row: Size) -> List<Size> {
  (in_real, in_imagined) = @selected(conditions, row)
  if in_real == in_imagined { return [] }
  other = if in_real { @imagined } else { @real }
  conditions
    .filter(condition => condition.holds(other[row], other) == false)
    .flat_map(condition => @of_condition(condition, row))
}

fn Pasts.of_sum(self, column: Size, conditions: [Condition]) -> List<Size> {
  var found = List<Size>()
  if sum_of(column, conditions, @real) == sum_of(column, conditions, @imagined) { return found }
  for row, cells in @real {
    if term(column, conditions, cells, @real)
        != term(column, conditions, @imagined[row], @imagined) {
      found.append(@of_selection(conditions, row))
      if @selected(conditions, row).1 { found.extend(@carriers[row][column]) }
    }
  }

  found
}

pub fn Pasts.of_value(self, value: Value, row: Size) -> List<Size> {
  match value {
    :fixed(_) | :word(_) => []
    :raised(column, _)
      | :up_and_down(column, _, _)
      | :halved(column)
      | :capped(column, _)
      | :text_of(column) => @carriers[row][column]
    :gap(column, other) | :product(column, other) | :quotient(column, other) =>
      @carriers[row][column] + @carriers[row][other]
    :quarter_of_sum(column, conditions) => @of_sum(column, conditions)
    :added(addends) => addends.flat_map(each => @of_sum(each.column, each.conditions))
  }
}

// Runs a later update in both pasts. Returns none if it can't run.
pub fn Pasts.after(self, number: Size, update: Update, places: Places) -> Pasts? {
  var next = Pasts {
    real: try update.applied_to(@real, places),
    imagined: try update.applied_to(@imagined, places),
    carriers: @carriers,
  }

  for row in 0..@real.size {
    (in_real, in_imagined) = @selected(update.conditions, row)
    if not in_real and not in_imagined { continue }
    for (column, value) in update.sets {
      var found = List<Size>()
      if next.real[row][column] != next.imagined[row][column] {
        found.push(number)
        found.append(@of_selection(update.conditions, row))
        found.append(if in_imagined { @of_value(value, row) } else { @carriers[row][column] })
      }

      next.carriers[row][column] = Set.of(found).keys().sorted()
    }
  }

  next
}

// ## Random histories
// There are few amounts and texts, so that ties, zeros and changes that cancel out are common.

fn any_ticks(edit rng: Rng) -> Int { rng.below(8) * 4500 }
fn any_amount_column(edit rng: Rng) -> Size { 1 + rng.below(3) }
fn any_text_column(edit rng: Rng) -> Size { label_column + rng.below(2) }

fn any_cell(edit rng: Rng, height: Size, column: Size) -> Int {
  if column == 0 { return rng.below(height) }
  if is_text(column) { rng.below(words.size) } else { any_ticks(edit rng) }
}

// A third of the budgets are all in cents.
pub fn random_places(edit rng: Rng) -> Places {
  is_mixed = rng.below(3) > 0
  List.filled_by(names.size, _ => if is_mixed { rng.below(5) } else { 2 })
}

pub fn random_table(edit rng: Rng, height: Size, places: Places) -> Table {
  List.filled_by(height, row => List.filled_by(names.size, column => {
    if column == 0 { return row }
    unit = step(places, column)
    if is_text(column) { rng.below(3) } else { any_ticks(edit rng) / unit * unit }
  }))
}

fn random_condition(edit rng: Rng, height: Size, may_sum: Bool) -> Condition {
  (column, other) = (any_amount_column(edit rng), any_amount_column(edit rng))
  (low, text, tested) = (rng.below(height), any_text_column(edit rng), rng.below(names.size))
  cells = List.filled_by(1 + rng.below(4), _ => any_cell(edit rng, height, tested))
  match rng.below(if may_sum { 25 } else { 23 }) {
    0..=5 => :lines(low, low + rng.below(height))
    6..=8 => :above(column, any_ticks(edit rng))
    9 => :either_low(column, other)
    10 | 11 => :quotient_below_two(column, other)
    12 => :lines_outside(low, low + rng.below(height))
    13 => :equals(text, any_cell(edit rng, height, text))
    14 => :matches(label_column, label_column + 1)
    15 => :matches(column, other)
    16 => :listed(tested, cells)
    17 | 18 => :unlisted(tested, cells)
    19..=21 => :opposite(random_condition(edit rng, height, may_sum))
    22 => :above_once_raised(column, any_ticks(edit rng))
    else => :above_average(column)
  }
}

fn random_conditions(edit rng: Rng, height: Size, may_sum: Bool) -> List<Condition> {
  List.filled_by(rng.below(4), _ => random_condition(edit rng, height, may_sum))
}

fn random_value(edit rng: Rng, height: Size, target: Size) -> Value {
  if is_text(target) {
    if rng.below(3) == 0 { return :text_of(any_text_column(edit rng)) }
    return :word(rng.below(words.size))
  }

  (column, other) = (any_amount_column(edit rng), any_amount_column(edit rng))
  ticks = any_ticks(edit rng)
  match rng.below(14) {
    0 => :fixed(ticks)
    1..=3 => :raised(target, ticks)
    4 | 5 => :raised(column, ticks)
    6 => :halved(column)
    7 => :capped(column, ticks)
    8 => :gap(column, other)
    9 => :quotient(column, other)
    10 => :product(column, other)
    11 => :up_and_down(column, 5 * rng.below(9) - 10, 5 * rng.below(9) - 10)
    else => :quarter_of_sum(column, random_conditions(edit rng, height, false))
  }
}

pub fn random_update(edit rng: Rng, height: Size) -> Update {
  var targets: List<Size> = [1, 2, 3, any_text_column(edit rng)]
  rng.shuffle(edit targets)
  targets.truncate(1 + rng.below(3))
  Update {
    sets: targets.map(target => (target, random_value(edit rng, height, target))),
    conditions: random_conditions(edit rng, height, true),
  }
}

// Returns a condition that a standing formula may have.
fn random_text_condition(edit rng: Rng, height: Size) -> Condition {
  (low, text) = (rng.below(height), any_text_column(edit rng))
  match rng.below(9) {
    0..=2 => :lines(low, low + rng.below(1 + height / 2))
    3 => :lines_outside(low, low + rng.below(height))
    4..=6 => :equals(text, rng.below(4))
    7 => :matches(label_column, label_column + 1)
    else => :opposite(random_text_condition(edit rng, height))
  }
}

// Returns a subtotal, or something that's nearly one. It covers none of the few lines that it adds,
// and texts often decide which lines those are.
fn random_total(edit rng: Rng, height: Size) -> Update {
  (target, low) = (any_amount_column(edit rng), rng.below(height))
  high = low + rng.below(3)
  addends = List.filled_by(1 + rng.below(3), _ => Addend {
    column: if rng.below(6) == 0 { any_amount_column(edit rng) } else { target },
    conditions: narrowed(edit rng, height, :lines(low, high)),
    form: if rng.below(3) == 0 { Form.all[rng.below(Form.all.size)] } else { :plain },
  })

  Update {
    sets: [(target, :added(addends))],
    conditions: narrowed(edit rng, height, :lines_outside(low, high)),
  }
}

fn narrowed(edit rng: Rng, height: Size, lines: Condition) -> List<Condition> {
  if rng.below(2) == 0 { [lines] } else { [lines, random_text_condition(edit rng, height)] }
}

pub fn random_formula(edit rng: Rng, height: Size) -> Update {
  if rng.below(4) == 0 { return random_total(edit rng, height) }
  target = any_amount_column(edit rng)
  var value = random_value(edit rng, height, any_amount_column(edit rng))
  if value is :quarter_of_sum(_, _) or rng.below(4) == 0 {
    summed = List.filled_by(rng.below(3), _ => random_text_condition(edit rng, height))
    value = :quarter_of_sum(any_amount_column(edit rng), summed)
  }

  Update {
    sets: [(target, value)],
    conditions: List.filled_by(rng.below(3), _ => random_text_condition(edit rng, height)),
  }
}

// It sets one column, which is often a text, on a few rows, so that formulas seldom refuse it.
pub fn random_narrow_update(edit rng: Rng, height: Size) -> Update {
  target = 1 + rng.below(5)
  Update {
    sets: [(target, random_value(edit rng, height, target))],
    conditions: [random_condition(edit rng, height, true)],
  }
}

// Drops the update, or changes what it sets, or its conditions, or both, or just one of its values.
pub fn random_change(edit rng: Rng, height: Size, original: Update) -> Update {
  other = random_update(edit rng, height)
  match rng.below(5) {
    0 => Update {}
    1 => Update { ..original, sets: other.sets }
    2 => Update { ..original, conditions: other.conditions }
    3 => {
      var changed = copy original
      changed.sets[0].1 = random_value(edit rng, height, changed.sets[0].0)
      changed
    }
    else => other
  }
}
