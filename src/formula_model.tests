// The model's standing formulas, from the ticket's words. After every statement, it looks at every
// formula on every row, and remembers nothing but the figures.
import random { Rng }
import ./model { Pasts, Places, Table, Update }

// An update with nothing to set stands for a dropped statement.
pub type Statement = set(Update) | keep(Update) | release(Size)

pub data Formula { number: Size, update: Update }
pub data Budget { rows: Table, formulas: List<Formula> = [] }

pub fn Statement.source(self) -> Text {
  match self {
    :set(update) => update.source()
    :keep(update) => "keep {update.source().trim_prefix("set ")}"
    :release(number) => "release {number}"
  }
}

pub fn Statement.update(self) -> Update {
  if self is :set(update) { update } else { Update {} }
}

pub fn Statement.line_count(self, rows: Table) -> Size {
  match self {
    :set(update) | :keep(update) => update.selected_count(rows)
    :release(_) => 0
  }
}

pub fn Formula.keeps(self, rows: Table, row: Size, column: Size) -> Bool {
  @update.sets[0].0 == column and @update.selects(rows, row)
}

fn Formula.feeds(self, reader: Formula, rows: Table) -> Bool {
  any row in 0..rows.size {
    @update.selects(rows, row) and reader.update.reads(rows, row, @update.sets[0].0)
  }
}

fn Budget.has_loop(self) -> Bool {
  var feeds = @formulas.map(a => @formulas.map(b => a.feeds(b, @rows)))
  for through in 0..feeds.size {
    for a in 0..feeds.size {
      for b in 0..feeds.size {
        if feeds[a][through] and feeds[through][b] { feeds[a][b] = true }
      }
    }
  }

  any a in 0..feeds.size { feeds[a][a] }
}

pub fn Budget.can_release(self, statement: Statement) -> Bool {
  :release(number) = statement else return true
  @formulas.any(formula => formula.number == number)
}

// Returns none for any of the four refusals, or if the update can't run. Releasing what isn't
// standing does nothing.
pub fn Budget.after(self, number: Size, statement: Statement, places: Places) -> Budget? {
  own = statement.update()
  var next = Budget { rows: try own.applied_to(@rows, places), formulas: @formulas }
  if statement is :keep(update) { next.formulas.push(Formula { number, update }) }
  if statement is :release(ended) { next.formulas.retain(formula => formula.number != ended) }

  for row, cells in @rows {
    for column in 0..cells.size {
      is_set = own.sets.any(set => set.0 == column) and own.selects(@rows, row)
      keepers = next.formulas.count(formula => formula.keeps(next.rows, row, column))
      if keepers > if is_set { 0 } else { 1 } { return none }
    }
  }

  if next.has_loop() { return none }

  // Each pass settles at least one more formula. A fault only counts once they've all had a turn.
  for _ in next.formulas {
    for formula in next.formulas {
      next.rows = formula.update.applied_to(next.rows, places) else continue
    }
  }

  for formula in next.formulas { _ = try formula.update.applied_to(next.rows, places) }

  next
}

// ## Both pasts

// `cells` has the figures of the two budgets, with their carriers.
pub data Both { changed: Size, real: Budget, imagined: Budget, cells: Pasts }

// Returns the pasts just after the changed statement, or none if its replacement is refused.
pub fn fork(
  number: Size,
  before: Budget,
  original: Statement,
  replacement: Statement,
  places: Places,
) -> Both? {
  Both {
    changed: number,
    real: try before.after(number, original, places),
    imagined: try before.after(number, replacement, places),
    cells: Pasts(
      number,
      try original.update().applied_to(before.rows, places),
      try replacement.update().applied_to(before.rows, places),
    ),
  }.with_kept_cells()
}

// Runs a later statement in both pasts. Returns none if it's refused.
pub fn Both.after(self, number: Size, statement: Statement, places: Places) -> Both? {
  Both {
    changed: @changed,
    real: try @real.after(number, statement, places),
    imagined: try @imagined.after(number, statement, places),
    cells: try @cells.after(number, statement.update(), places),
  }.with_kept_cells()
}

fn Budget.keeper_of(self, row: Size, column: Size) -> read Formula? {
  @formulas.first_where(formula => formula.keeps(@rows, row, column))
}

// `now` has the figures once the formulas have run, and the carriers that have been found so far.
fn Both.carriers_of(self, row: Size, column: Size, now: Pasts) -> List<Size> {
  (real, imagined) = (@real.keeper_of(row, column), @imagined.keeper_of(row, column))
  if real is none and imagined is none { return @cells.carriers[row][column] }
  if now.real[row][column] == now.imagined[row][column] { return [] }

  var found = if imagined is some(formula) {
    now.of_value(formula.update.sets[0].1, row)
  } else {
    @cells.carriers[row][column]
  }

  found.push(@changed)
  for keeper in [real, imagined] {
    formula = keeper else continue
    found.push(formula.number)
    if @real.formulas.has(formula) and @imagined.formulas.has(formula) {
      found.append(now.of_selection(formula.update.conditions, row))
    }
  }

  Set.of(found).keys().sorted()
}

// Takes `cells` from just after the statement to after its formulas.
fn Both.with_kept_cells(self) -> Both {
  var now = Pasts { ..@cells, real: @real.rows, imagined: @imagined.rows }
  for _ in 0..=@imagined.formulas.size {
    now.carriers = List.filled_by(now.real.size, row => {
      List.filled_by(now.real[row].size, column => @carriers_of(row, column, now))
    })
  }

  Both { ..self, cells: now }
}

// ## Net changes

fn Budget.has_subtotal(self, row: Size, column: Size) -> Bool {
  formula = @keeper_of(row, column) else return false
  formula.update.sets[0].1 is :added(addends)
    and addends.all(each => each.column == column and each.form is :plain | :bracketed)
}

// Returns the line that an answer should have for each column of amounts that differs.
pub fn Both.net_changes(self, places: Places) -> List<Text> {
  var lines = List<Text>()
  for column in 1..model.label_column {
    var net = 0, counted = 0, left_out = 0
    for row, cells in @real.rows {
      change = @imagined.rows[row][column] - cells[column]
      if change == 0 { continue }
      if @real.has_subtotal(row, column) or @imagined.has_subtotal(row, column) {
        left_out += 1
      } else {
        counted += 1
        net += change
      }
    }

    if counted + left_out == 0 { continue }
    figure = "{if net > 0 { "+" } else { "" }}{model.cell_text(places, column, net)}"
    remark = match left_out {
      0 => ""
      1 => " (1 subtotal left out)"
      else => " ({left_out} subtotals left out)"
    }

    lines.push("Net change in {model.names[column]}: {figure}{remark}")
  }

  lines
}

// ## Random histories

pub fn random_statement(edit rng: Rng, height: Size, budget: Budget) -> Statement {
  match rng.below(12) {
    0..=4 => :keep(model.random_formula(edit rng, height))
    5 => :release(rng.choice(budget.formulas)?.number else 1)
    6..=8 => :set(model.random_narrow_update(edit rng, height))
    else => :set(model.random_update(edit rng, height))
  }
}

// Drops the statement, or changes part of it, or replaces it with one of any kind.
pub fn random_change(
  edit rng: Rng,
  height: Size,
  before: Budget,
  original: Statement,
) -> Statement {
  match (rng.below(4), original) {
    (0, _) => :set(Update {})
    (1 | 2, :set(update)) => :set(model.random_change(edit rng, height, update))
    (1, :keep(update)) =>
      :keep(Update { ..update, sets: model.random_formula(edit rng, height).sets })
    (2, :keep(update)) =>
      :keep(Update { ..model.random_formula(edit rng, height), sets: update.sets })
    else => random_statement(edit rng, height, before)
  }
}
