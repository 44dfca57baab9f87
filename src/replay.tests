import random { Rng }
import ./model { Table, Update }
import ./opening
import ./parser

// A difference is its row, its column, and its cents in each past.
type Outcome = differences(List<(Size, Size, Int, Int)>) | impossible_at(Size)

data Trial { rows: Table, updates: List<Update>, number: Size, replacement: Update }

fn random_trial(edit rng: Rng, height: Size) -> Trial {
  rows = model.random_table(edit rng, height)
  length = 1 + rng.below(16)
  var today = copy rows, updates = List<Update>()
  while updates.size < length {
    update = model.random_update(edit rng, height)
    today = update.applied_to(today) else continue
    updates.push(update)
  }

  number = 1 + rng.below(length)
  replacement = model.random_change(edit rng, height, updates[number - 1])
  Trial { rows, updates, number, replacement }
}

fn Trial.by_model(self) -> Outcome {
  var real = copy @rows, imagined = copy @rows
  for index, update in @updates {
    other = if index + 1 == @number { @replacement } else { update }
    imagined = other.applied_to(imagined) else return :impossible_at(index + 1)
    real = update.applied_to(real) else panic("the real past has only updates that ran")
  }

  var found = List<(Size, Size, Int, Int)>()
  for row, cells in real {
    for column, cents in cells {
      if cents != imagined[row][column] { found.push((row, column, cents, imagined[row][column])) }
    }
  }

  :differences(found)
}

fn Trial.by_engine(self, interval: history.Interval) -> Outcome {
  budget = opening.read(model.csv_of(@rows))
  var past = History { schema: budget.schema, opening: budget.sheet, interval }
  var today = copy budget.sheet, checkpoints = Map.of_pairs([(0, budget.sheet)])
  for update in @updates {
    past.add(update.source(), edit today)
    if past.entries.size % interval == 0 { checkpoints[past.entries.size] = today }
  }

  var question = Question { number: @number, replacement: Statement {} }
  if @replacement.sets.size > 0 {
    question.replacement = parser.parse(@replacement.source(), edit past.schema)
  }

  found = answer(past, question, number => checkpoints[number]) catch e {
    return :impossible_at(e.number)
  }

  for cell in found.differences {
    expect cell.carriers.first() == @number
    expect cell.carriers[1..].all(number => found.work[number].role is :affected)
    expect cell.carriers is [.., last]
      and (last == @number or @updates[last - 1].sets.any(set => set.0 == cell.column))
  }

  :differences(found.differences.map(cell => (cell.row, cell.column, cell.real, cell.imagined)))
}

test "the differences are those of a full replay" (seed: u64) {
  var rng = random.new(seed)
  for height in [1, 3, 6, 6, 6, 6, 6, 70] {
    trial = random_trial(edit rng, height)
    expect trial.by_engine(1 + rng.below(12)) == trial.by_model()
  }
}

test "fixed trials agree too, and have every kind of outcome" {
  var rng = random.new(1), outcomes = List<Outcome>()
  for _ in 0..2000 {
    trial = random_trial(edit rng, 6)
    outcome = trial.by_model()
    expect trial.by_engine(1 + rng.below(12)) == outcome
    outcomes.push(outcome)
  }

  expect outcomes.count(outcome => outcome is :impossible_at(_)) > 50
  expect outcomes.count(outcome => outcome is :differences([])) > 50
  expect outcomes.count(outcome => outcome is :differences([_, ..])) > 1000
}
