// Each command returns what to print, or fails with something that can be shown to the user.
import cli
import io
import scan { ParseError }
import ./filter { RowFault }
import ./footprint { Conflict }
import ./full_replay
import ./history { History, Interval }
import ./opening
import ./parser
import ./question { Question }
import ./replay { ImpossiblePast }
import ./report
import ./rule { NotStanding }
import ./statement { Statement }
import ./store
import ./wording

// The command wasn't carried out because of what it was given.
pub data Refusal { message: Text }

// The disk failed at a point where the batch may have been recorded.
pub data UncertainCommit { cause: io.Error }

// Some checkpoints couldn't be replaced, and each has been named in a warning.
pub data PartialRepair { message: Text }

fn describe_mistake(mistake: ParseError) -> Text {
  "{mistake.message}, at character {mistake.column}"
}

fn describe_fault(past: History, failure: RowFault) -> Text {
  "{failure.fault.message} on line {past.line_number(failure.row)}"
}

fn describe_conflict(past: History, conflict: Conflict) -> Text {
  named = "formula {conflict.number}"
  what = match conflict.trouble {
    :set_by_hand => "it sets a cell that {named} keeps"
    :kept_twice(other) => "formula {other} and {named} would keep the same cell"
    :feeds_itself => "{named} would feed itself"
    :fault(fault) => "in {named}, {fault.message}"
  }

  "{what} on line {past.line_number(conflict.row)}"
}

fn describe_stray(release: NotStanding) -> Text { "formula {release.number} isn't standing" }

fn no_such_statement(past: History, number: Int) -> Refusal {
  Refusal { message: "there's no statement {number}, as the log has {past.entries.size}" }
}

pub fn init(folder: Path, csv_text: Str, interval: Interval) -> Text {
  budget = opening.read(csv_text) catch e { fail Refusal { message: e.message } }
  store.create(folder, budget, interval)

  columns = budget.schema.columns[1..].map(column => match column.kind {
    :number(_) => copy column.name
    :text => "{column.name} (text)"
  })

  "Created a budget of {budget.sheet.height().with_noun("line", "lines")}: {columns.join(", ")}\n"
}

pub fn apply(folder: Path, typed: [Text]) -> Text {
  // Nothing is confirmed until it's committed.
  claim if succeeds { store.Batch.commit returned _ }

  sources = wording.sources_in(typed)
  if sources.is_empty() { fail Refusal { message: "there are no statements to apply" } }

  var batch = store.begin(folder)
  earlier = batch.store.history.entries.size
  for source in sources {
    batch.add(source) catch e {
      reason = match e {
        ParseError(mistake) => describe_mistake(mistake)
        RowFault(failure) => describe_fault(batch.store.history, failure)
        Conflict(conflict) => describe_conflict(batch.store.history, conflict)
        NotStanding(release) => describe_stray(release)
        io.Error(failure) => fail failure
      }

      fail Refusal { message: "nothing was recorded: {reason}: {source}" }
    }
  }

  confirmation = report.statements_after(batch.store.history, earlier)
  batch.commit() catch io.Error(cause) { fail UncertainCommit { cause } }
  confirmation
}

pub data Show {
  after: Size?,  // as it was after this statement
  csv: Bool,     // print CSV for a spreadsheet
  export: Bool,  // print CSV that init reads back
} where not (csv and export), "give either --csv or --export, but not both"

pub Show is cli.Cli

pub fn show(folder: Path, options: Show) -> Text {
  claim never uses files except [files.read]

  budget = store.open(folder)
  number = options.after else budget.history.entries.size
  if number > budget.history.entries.size { fail no_such_statement(budget.history, number) }
  sheet = budget.sheet_after(number)
  if not options.export {
    return report.budget(budget.history.schema, sheet, if options.csv { :csv } else { :table })
  }

  opening.export(budget.history.schema, sheet) catch cell {
    fail Refusal {
      message: "nothing was exported, as init would trim the {cell.column} on line {cell.line}",
    }
  }
}

pub data Listing {
  standing: Bool,  // list only the formulas that still stand
}

pub Listing is cli.Cli

pub fn log(folder: Path, options: Listing) -> Text {
  claim never uses files except [files.read]

  budget = store.open(folder)
  past = budget.history
  if not options.standing { return report.statements_after(past, 0) }
  report.statements(past, past.standing_after(past.entries.size).keepers().map(each => each.number))
}

pub fn repair(folder: Path) -> Text {
  has_new_head = store.repair_head(folder)
  repairs = store.open(folder).repair()
  rebuilt = repairs.rebuilt.with_noun("checkpoint", "checkpoints")
  if repairs.not_replaced > 0 {
    done = if has_new_head { "the head and {rebuilt}" } else { rebuilt }
    fail PartialRepair {
      message: "rebuilt {done}, but {repairs.not_replaced} couldn't be replaced",
    }
  }

  head = if has_new_head { "Rebuilt the head.\n" } else { "" }
  "{head}Rebuilt {rebuilt}.\n"
}

pub data WhatIf {
  was: Text?,     // the statement to imagine in its place
  dropped: Bool,  // imagine that it had never been made
  explain: Bool,  // also list what was replayed, and why
  verify: Bool,   // check the differences against a full replay
  csv: Bool,      // print only the differences, as CSV
}
  where (was is none) == dropped, "give either --was or --dropped",
    not (explain and csv), "--explain can't be printed as CSV"

pub WhatIf is cli.Cli { was as "--was STATEMENT" }

pub fn what_if(folder: Path, number: Size, options: WhatIf) -> Text {
  // Asking a question never alters the real budget or its history.
  claim never uses files except [files.read]

  // A replacement is read as `apply` would read it, however old the statement that it replaces.
  claim before replay.answer(_, asked, _) {
    if options.was is some(typed) {
      parser.parse(typed.trim(), _) returned _
        and last parser.read_in(parser.current_dialect, typed.trim(), _) returned reading
        and asked.replacement == reading.statement
    }
  }

  budget = store.open(folder)
  if not (1 <= number <= budget.history.entries.size) {
    fail no_such_statement(budget.history, number)
  }

  var past = copy budget.history  // The replacement may add texts to this copy's schema.
  var question = Question { number, replacement: Statement {} }
  replacement = options.was.map(typed => wording.source_in(typed))
  if replacement is some(source) {
    question.replacement = parser.parse(source, edit past.schema) catch mistake {
      fail Refusal { message: "{describe_mistake(mistake)}: {source}" }
    }
  }

  var position = budget.start()
  found = replay.answer(past, question, at => {
    budget.seek(edit position, at)
    copy position.sheet
  }) catch ImpossiblePast(failure) {
    reason = match failure.cause {
      :fault(fault) => describe_fault(past, fault)
      :conflict(conflict) => describe_conflict(past, conflict)
      :stray_release(release) => describe_stray(release)
    }

    fail Refusal { message: "in that past, statement {failure.number} couldn't have run: {reason}" }
  }

  if options.verify and not full_replay.confirms(past, question, found.differences) {
    panic("the differences don't match a full replay")
  }

  if options.csv { return report.differences(past, found.differences, :csv) }
  var text = report.answer(past, number, replacement, found)
  if options.verify { text.add("A full replay gives the same differences.\n") }
  if options.explain { text.add("\n{report.explanation(past, found)}") }
  text
}
