import random
import system { FakeDisk }
import ./commands
import ./filter
import ./formula_model { Budget }
import ./model
import ./report { texts_in }
import ./spellings

with Fs, Disk, FileInfo, FileControl = FakeDisk.new()

const two_lines = "line,note,rate\n1,a,100\n2,b,200"
const kept = embed "../test/kept/film/"

fn record(folder: Path, sources: [Str]) {
  var batch = begin(folder)
  for source in sources { batch.add(source) }
  batch.commit()
}

// Its checkpoints are after statements 2 and 4.
fn create_film() {
  create("film", opening.read(two_lines), 2)
  record("film", ["set rate = rate + 1", "set note = 'new' where line = 2", "set rate = rate * 2"])
  record("film", ["set rate = sum(rate) where note = 'new'", "set rate = rate - 2"])
}

fn rates_after(number: Size) -> List<Int> { open("film").sheet_after(number).columns[2] }

test "every past state can be read back" {
  create_film()
  expect rates_after(0) == [100_00, 200_00]
  expect rates_after(3) == [202_00, 402_00]
  expect rates_after(5) == [200_00, 602_00]

  store = open("film")
  expect store.history.schema.cell_text(1, store.sheet_after(4).columns[1][1]) == "new"
  expect Log.line never called
}

// Each batch opens the budget again. One that's refused may have numbered new texts, and saved a
// checkpoint that's past the head.
test "drawn batches, some of them refused, read back as the model has them" (seed: u64) {
  var rng = random.new(seed)
  places = model.random_places(edit rng)
  var states: List<model.Table> = [model.random_table(edit rng, 4, places)]
  create("film", opening.read(model.csv_of(states[0], places)), 1 + rng.below(4))
  for _ in 0..8 {
    updates = List.filled_by(1 + rng.below(3), _ => model.random_update(edit rng, 4))
    var sources = updates.map(update => update.source()), extended = copy states
    if rng.below(3) == 0 { sources.push("set item = 'Never', rate = 1 / 0") }
    for update in updates {
      extended.push(update.applied_to(extended[extended.size - 1], places) else break)
    }

    if extended.size == states.size + sources.size {
      record("film", sources)
      states = extended
    } else {
      expect record("film", sources) fails filter.RowFault { .. }
    }
  }

  store = open("film")
  expect store.history.entries.size == states.size - 1
  for number, rows in states {
    for column, cells in store.sheet_after(number).columns {
      expect cells.map(cell => store.history.schema.cell_text(column, cell))
        == rows.map(row => model.cell_text(places, column, row[column]))
    }
  }

  expect Log.line never called
}

// Each statement opens the budget again, so its formulas go on from what the log says of them.
test "drawn formulas are kept, refused and read back as the model has them" (seed: u64) {
  var rng = random.new(seed)
  places = model.random_places(edit rng)
  var states: List<Budget> = [Budget { rows: model.random_table(edit rng, 5, places) }]
  create("film", opening.read(model.csv_of(states[0].rows, places)), 1 + rng.below(6))
  for _ in 0..24 {
    today = copy states[states.size - 1]
    statement = formula_model.random_statement(edit rng, 5, today)
    next = if today.can_release(statement) {
      today.after(states.size, statement, places)
    } else {
      none
    }

    is_recorded = {
      record("film", [statement.source()])
      true
    } catch _ {
      false
    }

    expect is_recorded == (next is not none)
    if next is some(budget) { states.push(budget) }
  }

  store = open("film")
  for number, budget in states {
    expect store.history.standing_after(number).keepers().map(each => each.number)
      == budget.formulas.map(each => each.number)
    for column, cells in store.sheet_after(number).columns {
      expect cells.map(cell => store.history.schema.cell_text(column, cell))
        == budget.rows.map(row => model.cell_text(places, column, row[column]))
    }
  }

  expect Log.line never called
}

test "a batch that's dropped leaves no trace" {
  create_film()
  expect record("film", ["set rate = 7", "set rate = 1 / 0"]) fails filter.RowFault { .. }
  expect open("film").history.entries.size == 5
  record("film", ["set rate = 8"])
  expect rates_after(6) == [8_00, 8_00]
}

test "a torn end of the log is ignored, and then replaced" {
  create_film()
  Fs.files["film/log"] = io.read("film/log") + [130, 1, 2]
  expect rates_after(5) == [200_00, 602_00]
  record("film", ["set rate = 8"])
  expect rates_after(6) == [8_00, 8_00]
}

test "damage to any byte is reported, and gives no wrong figure" {
  create_film()
  name = each("head", "log", "checkpoint-4")
  is_cut = each(false, true)
  whole = io.read("film/{name}")
  for at in 0..whole.size {
    var damaged = copy whole
    if is_cut { damaged.truncate(at) } else { damaged[at] ^= 1 }
    Fs.files["film/{name}"] = damaged
    match name {
      "head" => expect open("film") fails :damaged_head
      "log" if at >= whole.size - seal_size => expect rates_after(5) == [200_00, 602_00]
      "log" => expect open("film") fails :damaged_log
      else => expect rates_after(5) == [200_00, 602_00] and Log.line.calls.size == at + 1
    }
  }
}

test "missing checkpoints are bypassed, and repair makes the same files again" {
  create_film()
  names: List<Text> = ["checkpoint-2", "checkpoint-4"]
  saved = names.map(name => io.read("film/{name}"))
  lost = each(names[..1], names[1..], names[..])
  for name in lost { io.remove("film/{name}") }

  expect rates_after(3) == [202_00, 402_00] and rates_after(5) == [200_00, 602_00]
  expect open("film").repair() == Repairs { rebuilt: lost.size }
  expect names.map(name => io.read("film/{name}")) == saved
}

test "repair makes a lost or damaged head again, and leaves a good one alone" {
  create_film()
  head = io.read("film/head")
  expect not repair_head("film")
  if each(false, true) { io.remove("film/head") } else { io.save("film/head", "damaged") }
  expect repair_head("film") and io.read("film/head") == head
}

test "whichever change to the disk fails, a batch that's taken back leaves the log as it was" {
  create_film()
  (head, log) = (io.read("film/head"), io.read("film/log"))
  Fs.failing_changes = [each(0..30)]
  record("film", ["set rate = 8"]) catch _ {}
  Fs.failing_changes = []

  store = open("film")
  if store.history.entries.size == 5 and store.unsettled.is_empty() {
    expect io.read("film/log") == log
    io.remove("film/head")
    expect repair_head("film") and io.read("film/head") == head
  }
}

test "repair doesn't commit a batch that has no seal" {
  create_film()
  head = io.read("film/head")
  record("film", ["set rate = 8"])
  log = io.read("film/log")
  io.save("film/head", head)
  io.save("film/log", log[..log.size - each(1..=seal_size)])
  expect not repair_head("film") and open("film").history.entries.size == 5
}

test "if the user can't be told where statements were saved, they stay in the log" {
  create_film()
  head = io.read("film/head")
  record("film", ["set rate = 8"])
  log = io.read("film/log") + [0]
  io.save("film/head", head)
  io.save("film/log", log)

  Stderr.write.answer_next(:failed(:full))
  expect record("film", ["set rate = 9"]) fails NotSetAside { .. }
  expect io.read("film/log") == log and io.read("film/head") == head
}

test "a position can move either way, whichever checkpoints are missing" {
  create_film()
  store = open("film")
  sheets = List.filled_by(6, number => store.sheet_after(number))
  for number in [2, 4] {
    if each(false, true) { io.remove("film/checkpoint-{number}") }
  }

  var position = store.start()
  for number in [each(0..=5), each(0..=5)] {
    store.seek(edit position, number)
    expect position.sheet == sheets[number]
  }
}

test "a budget whose log is lost takes no more updates" {
  create_film()
  head = io.read("film/head")
  io.remove("film/log")
  expect open("film") fails io.Error { reason: :missing, .. }
  expect record("film", ["set rate = 8"]) fails :damaged_log
  expect io.read("film/head") == head
}

test "another history's checkpoint isn't used" {
  create_film()
  create("other", opening.read(two_lines), 2)
  record("other", ["set rate = 1", "set rate = 2"])
  io.copy_file("other/checkpoint-2", "film/checkpoint-2")
  expect rates_after(2) == [101_00, 201_00]
}

test "a history is never replaced, even if its head is lost" {
  create_film()
  expect create("film", opening.read(two_lines), 2) fails :occupied
  io.remove("film/head")
  expect create("film", opening.read(two_lines), 2) fails :occupied
}

test "a log that an earlier version's interrupted init left is taken over" {
  Fs.files["film/log"] = bytes.encode(FirstRecord { opening: opening.read(two_lines), interval: 2 })
  create_film()
  expect rates_after(5) == [200_00, 602_00]
}

// Creates a budget whose statements are in this dialect. Returns its head from before them.
fn create_in(dialect: Dialect, sources: [Text]) -> List<u8> {
  var budget = opening.read(two_lines)
  var log = bytes.encode(FirstRecord { opening: budget, interval: 50 })
  create("film", budget, 50)
  first_head = io.read("film/head")
  for source in sources {
    survey = parser.read_in(dialect, source, edit budget.schema).statement.run(edit budget.sheet)
    log.extend(bytes.encode(StatementRecord { source, survey, dialect }))
  }

  io.save("film/log", log)
  save_head("film", Head { log_size: log.size, log_checksum: crc.crc64(0, log) })
  first_head
}

test "in any dialect, what's listed or set aside means today what was recorded" (seed: u64) {
  var rng = random.new(seed)
  for dialect in Dialect.all {
    // They select no line, so they can run whatever their expressions are.
    var sources = List<Text>(), expected = List<Text>()
    for template in [
      "set rate = F where line = 0",
      "set note = 'é rate + 5% #', rate=F  where line = 0 and F>F  # rate + 5%",
      "set rate = 1 where line = 0 and F between 1 and F",
      "set rate = 1 where line = 0 and 1 in (F,F)",
    ] {
      drawn = spellings.random_run(edit rng, 2)
      sources.push(template.replace("F", drawn.typed))
      expected.push(
        template.replace(
          "F",
          if dialect is :plain_percentages { drawn.restated } else { drawn.typed },
        )
      )
    }

    first_head = create_in(dialect, sources)
    var past = open("film").history
    listed = texts_in(commands.log("film", commands.Listing { standing: false }))
    for index, text in listed {
      expect parser.parse(text, edit past.schema) == past.entries[index].statement
    }

    expect listed == expected

    io.save("film/head", first_head)
    Stderr.write.answer_next(:done)
    record("film", ["set note = 'next'"])
    expect io.read_text("film/set-aside-1") == expected.join("\n") + "\n"
    io.remove_tree("film")
  }
}

// See scenes/older_budgets.tests for why this budget is kept.
test "a kept budget's surveys and checkpoints are what its statements give today" {
  for (name, contents) in kept { Fs.files["film/{name}"] = contents }
  store = open("film")
  expect store.history.entries.size == 7

  var sheet = copy store.history.opening
  for index, entry in store.history.entries {
    expect entry.statement.run(edit sheet) == entry.survey
    if index % 2 == 1 { expect store.saved_checkpoint(index + 1) == sheet }
  }
}
