// Answers a what-if question by replaying its slice on two private sheets, one for each past.
import ./carriers { Carriers }
import ./filter { RowFault }
import ./history { Entry, History }
import ./impact { Impact }
import ./question { Question }
import ./region { Region }
import ./sheet { Pasts, Sheet }
import ./slice { Step }
import ./statement { Survey }

// A cell that would be different today. `label` is the cell that names its row, if there is one,
// and `carriers` are the numbers of the statements that carried the difference, in order.
pub data Difference {
  row: Size,
  label: Int?,
  column: Size,
  real: Int,
  imagined: Int,
  carriers: List<Size>,
}

pub type Role = changed | affected | supplier

// Why a statement was replayed, and which cells it was replayed for.
pub data Work { role: Role, cells: Region }

pub data Answer {
  selected: Size,                 // how many rows the replacement selects
  differences: List<Difference>,  // in order of row and column
  work: Map<Size, Work>,          // by statement number
}

// Statement `number` couldn't have run in the changed past.
pub data ImpossiblePast { number: Size, cause: RowFault }

// `checkpoint` returns the real sheet after a statement whose number is a multiple of the interval.
pub fn answer<E>(
  past: History,
  question: Question,
  checkpoint: fn(Size) -> Sheet fails E,
) -> Answer {
  require 1 <= question.number <= past.entries.size

  number = question.number
  original = past.entries[number - 1]
  var work = Map<Size, Work>(), replacement = Entry { ..original, statement: question.replacement }
  if not question.replacement.surveys_like(original.statement) {
    inputs = Region.of(question.replacement.surveyed_columns(), past.opening.all_rows())
    sheet = recover(past, number - 1, inputs, edit work, checkpoint)
    replacement.survey = question.replacement.survey(sheet) catch cause {
      fail ImpossiblePast { number, cause }
    }
  }

  first_reach = impact.first_reach(original, replacement)
  traced = slice.trace_from(past, question, first_reach)
  later = slice.downstream(past, traced, cells_to_report(past, traced.reach))

  // The replacement could fail on any cell that it changes, even one that's overwritten later.
  var needed = copy later.inputs
  needed.add_all(first_reach)
  var pasts = fork(past, number, replacement, needed, edit work, checkpoint)
  var carried = Carriers(number, first_reach, pasts)
  for step in later.steps {
    if not step.is_skipped() {
      replay_step(past.entries[step.number - 1], step, edit pasts, edit carried) catch cause {
        fail ImpossiblePast { number: step.number, cause }
      }

      note(edit work, step, if step.impact is none { :supplier } else { :affected })
    }

    if not step.loads.is_empty() { load(checkpoint(step.number), step.loads, edit pasts) }
  }

  Answer {
    selected: replacement.survey.selection.rows.count(),
    differences: differences(pasts, traced.reach, carried, past.schema.label_column()),
    work,
  }
}

fn cells_to_report(past: History, reach: Region) -> Region {
  var cells = copy reach
  if past.schema.label_column() is some(column) { cells.add([column], reach.rows()) }
  cells
}

fn note(edit work: Map<Size, Work>, step: Step, role: Role) {
  work.get_or_insert(step.number, Work { role, cells: Region() }).cells.add_all(step.cells)
}

// Sets those of the cells that the statement really set, to what it really set them to.
fn redo(entry: Entry, cells: Region, edit real: Sheet) {
  written = cells.shared_with(entry.targets())
  entry.statement.write(edit real, written, entry.survey.totals) catch _ {
    panic("a logged statement ran on these cells before")
  }
}

// Returns a sheet in which the needed cells are as they really were after statement `number`.
fn recover<E>(
  past: History,
  number: Size,
  needed: Region,
  edit work: Map<Size, Work>,
  checkpoint: fn(Size) -> Sheet fails E,
) -> Sheet {
  var sheet = checkpoint(past.checkpoint_for(number))
  for step in slice.upstream(past, number, needed).steps {
    if step.is_skipped() { continue }
    redo(past.entries[step.number - 1], step.cells, edit sheet)
    note(edit work, step, :supplier)
  }

  sheet
}

// Returns the two pasts just after the changed statement.
fn fork<E>(
  past: History,
  number: Size,
  replacement: Entry,
  needed: Region,
  edit work: Map<Size, Work>,
  checkpoint: fn(Size) -> Sheet fails E,
) -> Pasts {
  original = past.entries[number - 1]
  var inputs = copy needed, replacement_inputs = copy needed
  real_step = slice.step_back(number, original, none, edit inputs)
  imagined_step = slice.step_back(number, replacement, none, edit replacement_inputs)
  inputs.add_all(replacement_inputs)

  before = recover(past, number - 1, inputs, edit work, checkpoint)
  var pasts = Pasts { real: before, imagined: before }
  redo(original, real_step.cells, edit pasts.real)
  replacement.statement.write(
    edit pasts.imagined,
    imagined_step.cells,
    replacement.survey.totals,
  ) catch cause {
    fail ImpossiblePast { number, cause }
  }

  note(edit work, real_step, :changed)
  note(edit work, imagined_step, :changed)
  pasts
}

fn replay_step(entry: Entry, step: Step, edit pasts: Pasts, edit carried: Carriers) {
  var survey = copy entry.survey
  if step.impact is some(found) {
    correct_survey(edit survey, entry, found, pasts)
    carried.follow(step.number, entry, found, survey, pasts)
  }

  cells = step.cells.shared_with(entry.statement.targets(survey.selection.rows))
  entry.statement.write(edit pasts.imagined, cells, survey.totals)
  redo(entry, step.cells, edit pasts.real)
}

// Turns the logged survey into one of the changed past, reading just the rows that could differ.
fn correct_survey(edit survey: Survey, entry: Entry, found: Impact, pasts: Pasts) {
  for index, sum in entry.statement.sums {
    sum.filter.retest(edit survey.summed[index], pasts.imagined, found.sums[index].retested, [])
    for row in found.sums[index].terms.iter() {
      survey.totals[index] += sum.term(pasts.imagined, survey.summed[index], row)
        - sum.term(pasts.real, entry.survey.summed[index], row)
    }
  }

  entry.statement.filter.retest(
    edit survey.selection,
    pasts.imagined,
    found.retested,
    survey.totals,
  )
}

fn load(checkpoint: Sheet, cells: Region, edit pasts: Pasts) {
  for column, saved in checkpoint.columns {
    for row in cells.rows_in([column]).iter() {
      pasts.real.set(column, row, saved[row])
      pasts.imagined.set(column, row, saved[row])
    }
  }
}

fn differences(
  pasts: Pasts,
  reach: Region,
  carried: Carriers,
  label_column: Size?,
) -> List<Difference> {
  var found = List<Difference>()
  for row in reach.rows().iter() {
    for column in 0..pasts.real.columns.size {
      if not reach.has(column, row) or not pasts.differ_at(column, row) { continue }
      found.push(Difference {
        row,
        label: label_column.map(labels => pasts.real.columns[labels][row]),
        column,
        real: pasts.real.columns[column][row],
        imagined: pasts.imagined.columns[column][row],
        carriers: carried.of_cell(column, row),
      })
    }
  }

  found
}
