// Answers a what-if question by replaying its slice on two private sheets, one for each past.
part proofs/replay

import bitset { BitSet }
import ./carriers { Carriers }
import ./filter { Filter, RowFault, Selection }
import ./formula
import ./history { Entry, History }
import ./impact { Impact, SumImpact }
import ./question { Question }
import ./region { Region }
import ./semantics
import ./sheet { Pasts, Sheet }
import ./slice { Step, Trace }
import ./statement { Statement, Sum, Survey }

// A cell that would be different today. `label` is the cell that names its row, if there is one,
// and `carriers` are the numbers of the statements that carried the difference, in order.
pub data Difference {
  row: Size,
  label: Int?,
  column: Size,
  real: Int,
  imagined: Int,
  carriers: List<Size>,
}

pub type Role = changed | affected | supplier

// Why a statement was replayed, and which cells it was replayed for.
pub data Work { role: Role, cells: Region }

pub data Answer {
  selected: Size,                 // how many rows the replacement selects
  differences: List<Difference>,  // in order of row and column
  work: Map<Size, Work>,          // by statement number
}

// Statement `number` couldn't have run in the changed past.
pub data ImpossiblePast { number: Size, cause: RowFault }

// A full replay of the changed past gets as far as that statement, which fails on that row.
pub spec fn ImpossiblePast.is_true(self, past: History, question: Question) -> Bool {
  question.number <= @number <= past.entries.size
    and question.runs_until(past, @number - 1)
    and semantics.fails_on(
      question.statement_at(past, @number),
      question.imagined_after(past, @number - 1),
      @cause.row,
    )
}

// `checkpoint` returns the real sheet after a statement whose number is a multiple of the interval.
pub fn answer<E>(
  past: History,
  question: Question,
  checkpoint: fn(Size) -> Sheet fails E,
) -> Answer {
  require 1 <= question.number <= past.entries.size
  spec last = past.entries.size

  // The differences are exactly those of a full replay, in which every statement can run.
  claim if succeeds and is_reliable(past) {
    question.runs_until(past, last)
      and lists_exactly(
        result.differences,
        question.pasts_after(past, last),
        past.schema.label_column(),
      )
  }

  // A later statement is skipped only if the change can't affect it.
  claim if succeeds and is_reliable(past) { has_all_affected(result.work, past, question, last) }

  // A past is called impossible only at the first statement that a full replay couldn't run.
  claim if fails ImpossiblePast(failure) {
    if is_reliable(past) { failure.is_true(past, question) }
  }

  number = question.number
  original = past.entries[number - 1]
  var work = Map<Size, Work>()
  survey = survey_replacement(past, question, edit work, checkpoint)
  replacement = Entry { ..original, statement: question.replacement, survey }

  first_reach = impact.first_reach(original, replacement)
  spec whole = past.real_after(number - 1)
  proof if is_reliable(past) {
    impact.first_reach_has_every_difference(original, replacement, first_reach, whole)
  }

  prove if is_reliable(past) {
    question.pasts_after(past, number).differ_only_in(first_reach)
  }

  traced = slice.trace_from(past, question, first_reach)
  to_report = cells_to_report(past, traced.reach)
  spec wanted = to_report
  later = slice.downstream(past, traced, to_report)

  // The replacement could fail on any cell that it changes, even one that's overwritten later.
  var needed = copy later.inputs
  needed.add_all(first_reach)
  var pasts = fork(past, question, replacement, needed, edit work, checkpoint)
  proof if is_reliable(past) {
    kept_cells_cannot_fail(original, replacement, first_reach, needed, whole)
  }

  var carried = Carriers(number, first_reach, pasts)
  spec var inputs = later.inputs
  for done, step in later.steps {
    invariant slice.is_chain(past, number + done, inputs, later.steps[done..], wanted)
    invariant if is_reliable(past) { traced.is_right_until(past, question, last) }
    invariant if is_reliable(past) {
      is_replayed_until(number + done, past, question, pasts, inputs, work)
    }

    entry = past.entries[step.number - 1]
    spec known = Known { whole: question.pasts_after(past, number + done), inputs }
    prove step.number == number + done + 1 and step.is_enough(entry, inputs)
    proof if is_reliable(past) { step_is_ready(past, question, traced, step, pasts, known) }
    if not step.is_skipped() {
      replay_step(entry, step, edit pasts, edit carried, proof_only(known)) catch cause {
        fail ImpossiblePast { number: step.number, cause }
      }

      note(edit work, step, if step.impact is none { :supplier } else { :affected })
    } else {
      proof if is_reliable(past) { skipping_changes_nothing(entry, step, pasts, known) }
    }

    prove if is_reliable(past) { known.is_advanced_by(entry, step, pasts) }
    spec after = question.pasts_after(past, step.number)
    prove identical(after, semantics.pasts_after(entry.statement, known.whole))
    if not step.loads.is_empty() {
      load(read_checkpoint(step.number, checkpoint), step.loads, edit pasts)
    }

    prove if is_reliable(past) { pasts.agree_on(after, step.needed) }
    spec inputs = step.needed
  }

  prove if is_reliable(past) { pasts.agree_on(question.pasts_after(past, last), wanted) }
  Answer {
    selected: replacement.survey.selection.rows.count(),
    differences: differences(pasts, traced.reach, carried, past.schema.label_column()),
    work,
  }
}

// The difference has this cell of both sheets, and the real label of its row.
spec fn Difference.is_in(self, pasts: Pasts, label_column: Size?) -> Bool {
  @real == pasts.real.cell(@column, @row)
    and @imagined == pasts.imagined.cell(@column, @row)
    and @real != @imagined
    and if label_column is some(labels) {
      @label == pasts.real.cell(labels, @row)
    } else {
      @label is none
    }
}

spec fn names(listed: [Difference], column: Int, row: Int) -> Bool {
  any cell in listed { cell.column == column and cell.row == row }
}

spec fn Difference.is_before(self, column: Int, row: Int) -> Bool {
  @row < row or (@row == row and @column < column)
}

// They're in order of row and column, so no cell is listed twice.
spec fn is_in_order(listed: [Difference]) -> Bool {
  every next in 1..listed.size {
    listed[next - 1].is_before(listed[next].column, listed[next].row)
  }
}

// The list has every cell that differs, with its value in each past, and nothing else.
spec fn lists_exactly(listed: [Difference], pasts: Pasts, label_column: Size?) -> Bool {
  is_in_order(listed)
    and (every cell in listed { cell.is_in(pasts, label_column) })
    and every row in 0..pasts.real.row_count(), column: Size {
      pasts.real.cell(column, row) == pasts.imagined.cell(column, row) or names(listed, column, row)
    }
}

// After the changed statement and as far as `last`, each one was replayed or is unaffected.
spec fn has_all_affected(
  work: Map<Size, Work>,
  past: History,
  question: Question,
  last: Size,
) -> Bool {
  every number in question.number + 1..=last {
    work.has(number)
      or semantics.is_unaffected(
        question.statement_at(past, number),
        question.pasts_after(past, number - 1),
      )
  }
}

spec fn is_replayed_until(
  number: Size,
  past: History,
  question: Question,
  pasts: Pasts,
  cells: Region,
  work: Map<Size, Work>,
) -> Bool {
  pasts.agree_on(question.pasts_after(past, number), cells)
    and question.runs_until(past, number)
    and has_all_affected(work, past, question, number)
}

fn cells_to_report(past: History, reach: Region) -> Region {
  claim every column: Size, row: Int {
    if reach.has(column, row) {
      result.has(column, row)
        and if past.schema.label_column() is some(labels) { result.has(labels, row) }
    }
  }

  var cells = copy reach
  if past.schema.label_column() is some(column) { cells.add([column], reach.rows()) }
  cells
}

fn note(edit work: Map<Size, Work>, step: Step, role: Role) {
  claim every number: Size {
    work.has(number) == ((old work).has(number) or number == step.number)
  }

  work.get_or_insert(step.number, Work { role, cells: Region() }).cells.add_all(step.cells)
}

// Every checkpoint is read through here, so that claims can name what it returned.
fn read_checkpoint<E>(number: Size, checkpoint: fn(Size) -> Sheet fails E) -> Sheet {
  checkpoint(number)
}

// What the claims below assume of the files: the log's surveys, and the checkpoints that have been
// read, are those of a full replay.
spec fn is_reliable(past: History) -> Bool {
  past.is_faithful()
    and every read_checkpoint(number, _) returned saved { saved == past.real_after(number) }
}

// The statement has a value for each of these cells that it sets.
spec fn can_set(update: Statement, cells: Region, whole: Sheet) -> Bool {
  every assignment in update.assignments, row: Int {
    if cells.has(assignment.column, row) {
      not semantics.value_fails_on(update, assignment, whole, row)
    }
  }
}

// Each needed cell is one of `cells` if the statement sets it, and otherwise one of the inputs.
spec fn provides(
  update: Statement,
  whole: Sheet,
  inputs: Region,
  cells: Region,
  needed: Region,
) -> Bool {
  every row in 0..whole.row_count(), column: Size {
    if needed.has(column, row) {
      if update.sets(column) and semantics.selects(update, whole, row) {
        cells.has(column, row)
      } else {
        inputs.has(column, row)
      }
    }
  }
}

// A sheet as a full replay has it before some statement, and the cells that a partial one has up to
// date before that statement, and needs after it.
spec data Goal { whole: Sheet, inputs: Region, needed: Region }

// Setting these cells of the partial sheet, by this survey, is enough to meet it.
spec fn Goal.is_met_by(
  self,
  update: Statement,
  survey: Survey,
  cells: Region,
  sheet: Sheet,
) -> Bool {
  semantics.is_outcome(survey, update, @whole)
    and sheet.agrees_on(@whole, @inputs)
    and update.is_supplied(cells, @inputs)
    and provides(update, @whole, @inputs, cells, @needed)
}

// Sets those of the cells that the statement sets, by this survey.
fn write_part(
  update: Statement,
  survey: Survey,
  cells: Region,
  edit sheet: Sheet,
  goal: ProofOnly<Goal>,
) {
  claim if goal.is_met_by(update, survey, cells, old sheet) and succeeds {
    sheet.agrees_on(semantics.sheet_after(update, goal.whole), goal.needed)
      and can_set(update, cells, goal.whole)
  }

  claim if fails RowFault(fault) {
    if goal.is_met_by(update, survey, cells, old sheet) {
      semantics.fails_on(update, goal.whole, fault.row)
    }
  }

  proof if goal.is_met_by(update, survey, cells, sheet) {
    supplied_values_are_right(update, cells, goal.inputs, sheet, goal.whole, survey.totals)
  }

  update.write(edit sheet, cells.shared_with(update.targets(survey.selection.rows)), survey.totals)
}

// Sets those of the cells that the statement really set, to what it really set them to.
fn redo(entry: Entry, cells: Region, edit real: Sheet, goal: ProofOnly<Goal>) {
  claim if goal.is_met_by(entry.statement, entry.survey, cells, old real) {
    real.agrees_on(semantics.sheet_after(entry.statement, goal.whole), goal.needed)
  }

  write_part(entry.statement, entry.survey, cells, edit real, goal) catch _ {
    panic("a logged statement ran on these cells before")
  }
}

// Returns a sheet in which the needed cells are as they really were after statement `number`.
fn recover<E>(
  past: History,
  number: Size,
  needed: Region,
  edit work: Map<Size, Work>,
  checkpoint: fn(Size) -> Sheet fails E,
) -> Sheet {
  claim if succeeds and is_reliable(past) { result.agrees_on(past.real_after(number), needed) }

  start = past.checkpoint_for(number)
  var sheet = read_checkpoint(start, checkpoint)
  chosen = slice.upstream(past, number, needed)
  spec reliable = is_reliable(past)
  spec var inputs = chosen.inputs
  for done, step in chosen.steps {
    invariant slice.is_chain(past, start + done, inputs, chosen.steps[done..], needed)
    invariant if reliable { sheet.agrees_on(past.real_after(start + done), inputs) }

    spec goal = Goal { whole: past.real_after(start + done), inputs, needed: step.needed }
    entry = past.entries[step.number - 1]
    prove step.number == start + done + 1 and step.is_enough(entry, inputs)
    prove if reliable {
      goal.is_met_by(entry.statement, entry.survey, step.cells, sheet)
    }

    spec inputs = step.needed
    if step.is_skipped() { continue }
    redo(entry, step.cells, edit sheet, proof_only(goal))
    note(edit work, step, :supplier)
  }

  sheet
}

// Returns what the replacement would have found.
fn survey_replacement<E>(
  past: History,
  question: Question,
  edit work: Map<Size, Work>,
  checkpoint: fn(Size) -> Sheet fails E,
) -> Survey {
  claim if succeeds and is_reliable(past) {
    semantics.is_outcome(result, question.replacement, past.real_after(question.number - 1))
  }

  claim if fails ImpossiblePast(failure) {
    if is_reliable(past) { failure.is_true(past, question) }
  }

  Question { number, replacement } = question
  original = past.entries[number - 1]
  if replacement.surveys_like(original.statement) { return original.survey }

  inputs = Region.of(replacement.surveyed_columns(), past.opening.all_rows())
  sheet = recover(past, number - 1, inputs, edit work, checkpoint)
  proof if is_reliable(past) {
    same_inputs_give_same_survey(replacement, sheet, past.real_after(number - 1))
  }

  replacement.survey(sheet) catch cause { fail ImpossiblePast { number, cause } }
}

// Returns the two pasts just after the changed statement.
fn fork<E>(
  past: History,
  question: Question,
  replacement: Entry,
  needed: Region,
  edit work: Map<Size, Work>,
  checkpoint: fn(Size) -> Sheet fails E,
) -> Pasts {
  proved require identical(replacement.statement, question.replacement)
  spec whole = past.real_after(question.number - 1)
  spec is_surveyed = semantics.is_outcome(replacement.survey, question.replacement, whole)
  claim if succeeds and is_reliable(past) and is_surveyed {
    result.agree_on(question.pasts_after(past, question.number), needed)
      and can_set(question.replacement, needed, whole)
  }

  claim if fails ImpossiblePast(failure) {
    if is_reliable(past) and is_surveyed { failure.is_true(past, question) }
  }

  number = question.number
  original = past.entries[number - 1]
  var inputs = copy needed, replacement_inputs = copy needed
  real_step = slice.step_back(number, original, none, edit inputs)
  imagined_step = slice.step_back(number, replacement, none, edit replacement_inputs)
  inputs.add_all(replacement_inputs)

  before = recover(past, number - 1, inputs, edit work, checkpoint)
  var pasts = Pasts { real: before, imagined: before }
  spec goal = Goal { whole, inputs, needed }
  prove if is_reliable(past) and is_surveyed {
    goal.is_met_by(original.statement, original.survey, real_step.cells, pasts.real)
      and goal.is_met_by(
        replacement.statement, replacement.survey, imagined_step.cells, pasts.imagined,
      )
  }

  redo(original, real_step.cells, edit pasts.real, proof_only(goal))
  write_part(
    replacement.statement,
    replacement.survey,
    imagined_step.cells,
    edit pasts.imagined,
    proof_only(goal),
  ) catch cause {
    fail ImpossiblePast { number, cause }
  }

  note(edit work, real_step, :changed)
  note(edit work, imagined_step, :changed)
  pasts
}

// The pasts as a full replay has them before some statement, and the cells that the partial ones
// have up to date.
spec data Known { whole: Pasts, inputs: Region }

// The statement's survey and the trace's verdict on it are right, and its step has its inputs.
spec fn Known.is_ready_for(self, entry: Entry, step: Step, pasts: Pasts) -> Bool {
  @whole.imagined.has_shape_of(@whole.real)
    and pasts.agree_on(@whole, @inputs)
    and entry.is_true_of(@whole.real)
    and impact.foresees(step.impact, entry.statement, @whole)
    and step.is_enough(entry, @inputs)
}

// The changed past can run the statement. Afterward, each needed cell that isn't to be loaded is up
// to date in both pasts.
spec fn Known.is_advanced_by(self, entry: Entry, step: Step, after: Pasts) -> Bool {
  semantics.can_run(entry.statement, @whole.imagined)
    and after.agree_on(
      semantics.pasts_after(entry.statement, @whole),
      step.needed.without(step.loads),
    )
}

fn replay_step(
  entry: Entry,
  step: Step,
  edit pasts: Pasts,
  edit carried: Carriers,
  known: ProofOnly<Known>,
) {
  spec is_ready = known.is_ready_for(entry, step, old pasts)
  claim if is_ready and succeeds { known.is_advanced_by(entry, step, pasts) }
  claim if fails RowFault(fault) {
    if is_ready {
      semantics.fails_on(entry.statement, known.whole.imagined, fault.row)
    }
  }

  var survey = copy entry.survey
  if step.impact is some(found) {
    correct_survey(edit survey, entry, found, pasts, known)
    carried.follow(step.number, entry, found, survey, pasts)
  }

  spec needed = step.needed.without(step.loads)
  spec real = Goal { whole: known.whole.real, inputs: known.inputs, needed }
  spec imagined = Goal { ..real, whole: known.whole.imagined }
  prove if is_ready {
    semantics.is_outcome(survey, entry.statement, known.whole.imagined)
  }

  proof if is_ready {
    step_meets_both_goals(entry, step, survey, pasts, known, needed)
  }

  write_part(entry.statement, survey, step.cells, edit pasts.imagined, proof_only(imagined))
  redo(entry, step.cells, edit pasts.real, proof_only(real))
  proof if is_ready {
    other_cells_cannot_fail(entry, step, survey, old pasts, known)
  }
}

// The logged selection is the sum's in the real past, the impact covers what's different in the
// changed one, and the cells that it names are up to date.
spec fn Known.can_correct_sum(
  self,
  sum: Sum,
  logged: Selection,
  found: SumImpact,
  pasts: Pasts,
) -> Bool {
  @whole.imagined.has_shape_of(@whole.real)
    and pasts.agree_on(@whole, @inputs)
    and found.covers(sum, @whole)
    and found.is_within(@whole.real.row_count())
    and slice.has_sum_inputs(@inputs, sum, found)
    and is_selection_of(logged, sum, @whole.real)
}

// It has the rows that the sum's filter admits, and that filter has no fault.
spec fn is_selection_of(selection: Selection, sum: Sum, sheet: Sheet) -> Bool {
  every row in 0..sheet.row_count() {
    selection.rows.has(row) == sum.filter.admits(sheet, row, [])
      and not sum.filter.fails_on(sheet, row, [])
  }
}

// Turns a sum's logged selection into that of the changed past, and returns how much more its total
// is there.
fn correct_sum(
  sum: Sum,
  logged: Selection,
  edit selection: Selection,
  found: SumImpact,
  pasts: Pasts,
  known: ProofOnly<Known>,
) -> i128 {
  spec whole = known.whole
  spec is_ready =
    known.can_correct_sum(sum, logged, found, pasts) and identical(old selection, logged)
  claim if is_ready and succeeds {
    is_selection_of(selection, sum, whole.imagined)
      and result == semantics.total_of(sum, whole.imagined) - semantics.total_of(sum, whole.real)
  }

  claim if fails RowFault(fault) {
    if is_ready {
      fault.row < whole.real.row_count() and sum.filter.fails_on(whole.imagined, fault.row, [])
    }
  }

  proof if is_ready {
    retests_are_right(sum.filter, found.retested, known.inputs, pasts.imagined, whole.imagined, [])
  }

  sum.filter.retest(edit selection, pasts.imagined, found.retested, [])
  prove if is_ready { is_selection_of(selection, sum, whole.imagined) }

  rows = found.terms.list()
  var change: i128 = 0
  for done, row in rows {
    invariant if is_ready { change == rows[..done].sum(each => gain(sum, whole, each)) }

    term = sum.term(pasts.imagined, selection, row) - sum.term(pasts.real, logged, row)
    prove if is_ready { term == gain(sum, whole, row) }
    change += term
  }

  proof if is_ready {
    only_listed_rows_gain(sum, whole, rows, whole.real.row_count())
  }

  change
}

spec fn Known.can_correct(self, entry: Entry, found: Impact, pasts: Pasts) -> Bool {
  @whole.imagined.has_shape_of(@whole.real)
    and pasts.agree_on(@whole, @inputs)
    and entry.is_true_of(@whole.real)
    and found.covers(entry.statement, @whole)
    and found.is_within(@whole.real.row_count())
    and slice.has_survey_inputs(@inputs, entry.statement, found)
}

// Turns the logged survey into one of the changed past, reading just the rows that could differ.
fn correct_survey(
  edit survey: Survey,
  entry: Entry,
  found: Impact,
  pasts: Pasts,
  known: ProofOnly<Known>,
) {
  spec imagined = known.whole.imagined
  spec is_ready = known.can_correct(entry, found, pasts) and identical(old survey, entry.survey)
  claim if is_ready and succeeds { semantics.is_outcome(survey, entry.statement, imagined) }
  claim if fails RowFault(fault) {
    if is_ready { semantics.fails_on(entry.statement, imagined, fault.row) }
  }

  for index, sum in entry.statement.sums {
    invariant if is_ready { is_corrected_until(index, survey, entry, imagined) }

    logged = entry.survey.summed[index]
    proof if is_ready { sum_can_be_corrected(entry, found, pasts, known, index) }
    survey.totals[index] += correct_sum(
      sum,
      logged,
      edit survey.summed[index],
      found.sums[index],
      pasts,
      known,
    )
  }

  filter = entry.statement.filter
  prove if is_ready {
    survey.totals == semantics.totals_of(entry.statement, imagined)
  }

  proof if is_ready {
    retests_are_right(filter, found.retested, known.inputs, pasts.imagined, imagined, survey.totals)
  }

  filter.retest(edit survey.selection, pasts.imagined, found.retested, survey.totals)
}

fn load(checkpoint: Sheet, cells: Region, edit pasts: Pasts) {
  claim pasts.real.has_cells_of(checkpoint, cells, (old pasts).real)
  claim pasts.imagined.has_cells_of(checkpoint, cells, (old pasts).imagined)

  pasts.real.take_cells(checkpoint, cells)
  pasts.imagined.take_cells(checkpoint, cells)
}

fn differences(
  pasts: Pasts,
  reach: Region,
  carried: Carriers,
  label_column: Size?,
) -> List<Difference> {
  claim is_in_order(result)
  claim every cell in result {
    reach.has(cell.column, cell.row) and cell.is_in(pasts, label_column)
  }

  claim every column in 0..pasts.real.columns.size, row: Int {
    if reach.has(column, row) and pasts.real.cell(column, row) != pasts.imagined.cell(column, row) {
      names(result, column, row)
    }
  }

  var found = List<Difference>()
  rows = reach.rows().list()
  for done, row in rows {
    invariant is_in_order(found)
    invariant every cell in found { done > 0 and cell.row <= rows[done - 1] }
    invariant every cell in found {
      reach.has(cell.column, cell.row) and cell.is_in(pasts, label_column)
    }

    invariant every earlier in rows[..done], column in 0..pasts.real.columns.size {
      if reach.has(column, earlier)
          and pasts.real.cell(column, earlier) != pasts.imagined.cell(column, earlier) {
        names(found, column, earlier)
      }
    }

    for column in 0..pasts.real.columns.size {
      invariant is_in_order(found)
      invariant every cell in found { cell.is_before(column, row) }
      invariant every cell in found {
        reach.has(cell.column, cell.row) and cell.is_in(pasts, label_column)
      }

      invariant every earlier in rows[..done], other in 0..pasts.real.columns.size {
        if reach.has(other, earlier)
            and pasts.real.cell(other, earlier) != pasts.imagined.cell(other, earlier) {
          names(found, other, earlier)
        }
      }

      invariant every other in 0..column {
        if reach.has(other, row)
            and pasts.real.cell(other, row) != pasts.imagined.cell(other, row) {
          names(found, other, row)
        }
      }

      if not reach.has(column, row) or not pasts.differ_at(column, row) { continue }
      found.push(Difference {
        row,
        label: label_column.map(labels => pasts.real.columns[labels][row]),
        column,
        real: pasts.real.columns[column][row],
        imagined: pasts.imagined.columns[column][row],
        carriers: carried.of_cell(column, row),
      })
    }
  }

  found
}
