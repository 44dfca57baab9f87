import random { Rng }
import ./formula_model { Budget }
import ./full_replay
import ./model { Places, Table, Update }
import ./parser
import ./report
import ./samples
import ./statement { Statement }

// A difference as it's shown, so that the model needn't number texts as the engine does.
data ShownCell {
  row: Size,
  label: Text,
  column: Size,
  real: Text,
  imagined: Text,
  carriers: List<Size>,
}

type Outcome = differences(cells: List<ShownCell>, net_changes: List<Text>) | impossible_at(Size)

data Trial {
  places: Places,
  rows: Table,
  statements: List<formula_model.Statement>,
  number: Size,
  replacement: formula_model.Statement,
}

fn random_trial(edit rng: Rng, height: Size) -> Trial {
  places = model.random_places(edit rng)
  rows = model.random_table(edit rng, height, places)
  length = 1 + rng.below(16)
  var today = copy rows, updates = List<Update>()
  while updates.size < length {
    update = model.random_update(edit rng, height)
    today = update.applied_to(today, places) else continue
    updates.push(update)
  }

  number = 1 + rng.below(length)
  replacement = model.random_change(edit rng, height, updates[number - 1])
  statements = updates.map(update => formula_model.Statement.set(update))
  Trial { places, rows, statements, number, replacement: :set(replacement) }
}

// Most replacements that are refused at once are drawn again, so that most trials get further.
fn random_trial_with_formulas(edit rng: Rng, height: Size) -> Trial {
  places = model.random_places(edit rng)
  rows = model.random_table(edit rng, height, places)
  length = 1 + rng.below(20)
  var budgets: List<Budget> = [Budget { rows }], statements = List<formula_model.Statement>()
  while statements.size < length {
    today = copy budgets[statements.size]
    statement = formula_model.random_statement(edit rng, height, today)
    if not today.can_release(statement) { continue }
    budgets.push(today.after(statements.size + 1, statement, places) else continue)
    statements.push(statement)
  }

  var index = rng.below(length)
  if rng.below(5) == 0 {
    index = statements.find_where(each => each is :release(_)) else index
  }

  number = index + 1
  before = budgets[number - 1]
  loop {
    replacement = formula_model.random_change(edit rng, height, before, statements[number - 1])
    if before.after(number, replacement, places) is not none or rng.below(8) == 0 {
      return Trial { places, rows, statements, number, replacement }
    }
  }
}

fn Trial.real_after(self, number: Size) -> Budget {
  var budget = Budget { rows: @rows }
  for index, statement in @statements[..number] {
    budget = budget.after(index + 1, statement, @places)
      else panic("the real past has only statements that ran")
  }

  budget
}

fn Trial.by_model(self) -> Outcome {
  before = @real_after(@number - 1)
  if not before.can_release(@replacement) { return :impossible_at(@number) }
  var both = formula_model.fork(@number, before, @statements[@number - 1], @replacement, @places)
    else return :impossible_at(@number)
  for number in @number + 1..=@statements.size {
    both = both.after(number, @statements[number - 1], @places) else return :impossible_at(number)
  }

  pasts = both.cells
  (real, imagined) = (pasts.real, pasts.imagined)
  var found = List<ShownCell>()
  for row, cells in real {
    for column, cell in cells {
      if cell == imagined[row][column] { continue }
      found.push(ShownCell {
        row,
        label: model.cell_text(@places, model.label_column, cells[model.label_column]),
        column,
        real: model.cell_text(@places, column, cell),
        imagined: model.cell_text(@places, column, imagined[row][column]),
        carriers: pasts.carriers[row][column].sorted_by(number => (number != @number, number)),
      })
    }
  }

  :differences(found, both.net_changes(@places))
}

fn Trial.has_formulas(self) -> Bool {
  @replacement is :keep(_) or @statements.any(statement => statement is :keep(_))
}

fn Trial.by_engine(self, interval: history.Interval) -> Outcome {
  sources = @statements.map(statement => statement.source())
  recorded = samples.record(model.csv_of(@rows, @places), sources, interval)
  var past = copy recorded.past
  var question = Question { number: @number, replacement: Statement {} }
  if @replacement != :set(Update {}) {
    question.replacement = parser.parse(@replacement.source(), edit past.schema)
  }

  found = answer(past, question, number => recorded.checkpoints[number]) catch e {
    return :impossible_at(e.number)
  }

  expect found.selected == @replacement.line_count(@real_after(@number - 1).rows)
  expect full_replay.confirms(past, question, found.differences)
  for cell in found.differences {
    expect cell.carriers.first() == @number
    expect cell.carriers[1..].all(number => found.work[number].role is :affected)
    if @has_formulas() { continue }
    expect cell.carriers is [.., last]
      and (last == @number or @statements[last - 1].update().sets.any(set => set.0 == cell.column))
  }

  shown = found.differences.map(cell => ShownCell {
    row: cell.row,
    label: past.schema.texts.key_at(cell.label else panic("the model's budgets have texts")),
    column: cell.column,
    real: past.schema.cell_text(cell.column, cell.real),
    imagined: past.schema.cell_text(cell.column, cell.imagined),
    carriers: cell.carriers,
  })

  printed = report.answer(past, @number, none, found)
  :differences(
    shown,
    printed.lines().filter(line => line.starts_with("Net change")).map(line => copy line),
  )
}

test "the differences and their carriers are those of a full replay" (seed: u64) {
  var rng = random.new(seed)
  for height in [1, 3, 6, 6, 6, 6, 6, 70] {
    trial = random_trial(edit rng, height)
    expect trial.by_engine(1 + rng.below(12)) == trial.by_model()
  }
}

test "fixed trials agree too, and have every kind of outcome" {
  var rng = random.new(1), outcomes = List<Outcome>()
  for _ in 0..2000 {
    trial = random_trial(edit rng, 6)
    outcome = trial.by_model()
    expect trial.by_engine(1 + rng.below(12)) == outcome
    outcomes.push(outcome)
  }

  expect outcomes.count(outcome => outcome is :impossible_at(_)) > 50
  expect outcomes.count(outcome => outcome is :differences([], _)) > 50
  expect outcomes.count(outcome => outcome is :differences([_, ..], _)) > 1000
  expect outcomes.count(outcome => {
    outcome is :differences(cells, _) and cells.any(cell => cell.column >= model.label_column)
  }) > 300

  expect outcomes.count(outcome => {
    outcome is :differences(cells, _) and cells.any(cell => cell.carriers.size >= 4)
  }) > 100
}

test "with formulas too, the differences and carriers are those of a full replay" (seed: u64) {
  var rng = random.new(seed)
  for height in [1, 3, 6, 6, 6, 6, 70] {
    trial = random_trial_with_formulas(edit rng, height)
    expect trial.by_engine(1 + rng.below(12)) == trial.by_model()
  }
}

test "fixed trials with formulas agree too, and have every kind of outcome" {
  set_time_limit(120s)
  var rng = random.new(1), refused_later = 0, by_older_formula = 0, by_long_chain = 0
  var changed_keeps = 0, changed_releases = 0, with_subtotals = 0, with_costs_too = 0
  for _ in 0..6000 {
    trial = random_trial_with_formulas(edit rng, 6)
    outcome = trial.by_model()
    expect trial.by_engine(1 + rng.below(12)) == outcome
    if outcome is :impossible_at(number) and number > trial.number { refused_later += 1 }

    :differences(cells, net_changes) = outcome else continue
    remarked = net_changes.filter(line => line.ends_with("left out)"))
    if remarked.size > 0 { with_subtotals += 1 }
    if remarked.any(line => line.has('+') or line.has('-')) { with_costs_too += 1 }
    if cells.any(cell => cell.carriers.min() != trial.number) { by_older_formula += 1 }
    if cells.any(cell => cell.carriers.size >= 4) { by_long_chain += 1 }
    if cells.is_empty() { continue }
    if trial.statements[trial.number - 1] is :keep(_) { changed_keeps += 1 }
    if trial.statements[trial.number - 1] is :release(_) { changed_releases += 1 }
  }

  expect [refused_later, by_older_formula, by_long_chain, changed_keeps, changed_releases].all(
    count => count > 100
  )
  expect with_costs_too > 100 and with_subtotals - with_costs_too > 100
}
