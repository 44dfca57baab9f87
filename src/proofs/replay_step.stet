// The terms and lemmas behind the claims of replay_step.stet.
part of replay

// ## Writing some cells

// A sheet as a full replay has it before some statement, and the cells that a partial one has up to
// date before that statement, and needs after it.
spec data Goal { whole: Sheet, inputs: Region, needed: Region }

// Setting these cells of the partial sheet, by this survey, is enough to meet it.
spec fn Goal.is_met_by(
  self,
  update: Statement,
  survey: Survey,
  cells: Region,
  sheet: Sheet,
) -> Bool {
  semantics.is_outcome(survey, update, @whole)
    and sheet.agrees_on(@whole, @inputs)
    and update.is_supplied(cells, @inputs)
    and provides(update, @whole, @inputs, cells, @needed)
}

// Each needed cell is one of `cells` if the statement sets it, and otherwise one of the inputs.
spec fn provides(
  update: Statement,
  whole: Sheet,
  inputs: Region,
  cells: Region,
  needed: Region,
) -> Bool {
  every row in 0..whole.row_count(), column: Size {
    if needed.has(column, row) {
      if update.sets(column) and semantics.selects(update, whole, row) {
        cells.has(column, row)
      } else {
        inputs.has(column, row)
      }
    }
  }
}

// The statement has a value for each of these cells that it sets.
spec fn can_set(update: Statement, cells: Region, whole: Sheet) -> Bool {
  every assignment in update.assignments, row: Int {
    if cells.has(assignment.column, row) {
      not semantics.value_fails_on(update, assignment, whole, row)
    }
  }
}

proof fn supplied_values_are_right(
  update: Statement,
  cells: Region,
  inputs: Region,
  sheet: Sheet,
  whole: Sheet,
  totals: [i128],
) {
  require update.is_supplied(cells, inputs), sheet.agrees_on(whole, inputs)
  claim every assignment in update.assignments, row in 0..whole.row_count() {
    if cells.has(assignment.column, row) {
      semantics.units_of(assignment, sheet, row, totals)
        == semantics.units_of(assignment, whole, row, totals)
    }
  } by {
    expression.same_inputs_give_same_value(assignment.expression, row, sheet, totals, whole, totals)
  }
}

// ## One step in both pasts

// The pasts as a full replay has them before some statement, and the cells that the partial ones
// have up to date.
spec data Known { whole: Pasts, inputs: Region }

// The statement's survey and the trace's verdict on it are right, and its step has its inputs.
spec fn Known.is_ready_for(self, entry: Entry, step: Step, pasts: Pasts) -> Bool {
  @whole.imagined.has_shape_of(@whole.real)
    and pasts.agree_on(@whole, @inputs)
    and entry.is_true_of(@whole.real)
    and impact.foresees(step.impact, entry.statement, @whole)
    and step.is_enough(entry, @inputs)
}

// The changed past can run the statement. Afterward, each needed cell is up
// to date in both pasts.
spec fn Known.is_advanced_by(self, entry: Entry, step: Step, after: Pasts) -> Bool {
  semantics.can_run(entry.statement, @whole.imagined)
    and after.agree_on(semantics.pasts_after(entry.statement, @whole), step.needed)
}

proof fn step_meets_both_goals(
  entry: Entry,
  step: Step,
  imagined: Survey,
  pasts: Pasts,
  known: Known,
  needed: Region,
) {
  require known.is_ready_for(entry, step, pasts)
  require semantics.is_outcome(imagined, entry.statement, known.whole.imagined)
  require every column: Size, row: Int {
    if needed.has(column, row) { step.needed.has(column, row) }
  }

  claim provides(entry.statement, known.whole.real, known.inputs, step.cells, needed)
  claim provides(entry.statement, known.whole.imagined, known.inputs, step.cells, needed)
}

// A cell that the step leaves out is set as it really was, and that didn't fail.
proof fn other_cells_cannot_fail(
  entry: Entry,
  step: Step,
  imagined: Survey,
  pasts: Pasts,
  known: Known,
) {
  require known.is_ready_for(entry, step, pasts)
  require semantics.is_outcome(imagined, entry.statement, known.whole.imagined)
  require can_set(entry.statement, step.cells, known.whole.imagined)
  claim semantics.can_run(entry.statement, known.whole.imagined)
}

// ## Correcting a survey

spec fn Known.can_correct(self, entry: Entry, found: Impact, pasts: Pasts) -> Bool {
  @whole.imagined.has_shape_of(@whole.real)
    and pasts.agree_on(@whole, @inputs)
    and entry.is_true_of(@whole.real)
    and found.covers(entry.statement, @whole)
    and found.is_within(@whole.real.row_count())
    and slice.has_survey_inputs(@inputs, entry.statement, found)
}

// The logged selection is the sum's in the real past, the impact covers what's different in the
// changed one, and the cells that it names are up to date.
spec fn Known.can_correct_sum(
  self,
  sum: Sum,
  logged: Selection,
  found: SumImpact,
  pasts: Pasts,
) -> Bool {
  @whole.imagined.has_shape_of(@whole.real)
    and pasts.agree_on(@whole, @inputs)
    and found.covers(sum, @whole)
    and found.is_within(@whole.real.row_count())
    and slice.has_sum_inputs(@inputs, sum, found)
    and is_selection_of(logged, sum, @whole.real)
}

// It has the rows that the sum's filter admits, and that filter has no fault.
spec fn is_selection_of(selection: Selection, sum: Sum, sheet: Sheet) -> Bool {
  every row in 0..sheet.row_count() {
    selection.rows.has(row) == sum.filter.admits(sheet, row, [])
      and not sum.filter.fails_on(sheet, row, [])
  }
}

// The sums before `next` have their totals in the changed past. The rest of the survey is as
// logged.
spec fn is_corrected_until(next: Int, survey: Survey, entry: Entry, imagined: Sheet) -> Bool {
  identical(survey.selection, entry.survey.selection)
    and survey.totals.size == entry.statement.sums.size == entry.survey.totals.size
    and survey.summed.size == entry.statement.sums.size == entry.survey.summed.size
    and every index, sum in entry.statement.sums {
      if index < next {
        survey.totals[index] == semantics.total_of(sum, imagined)
          and is_selection_of(survey.summed[index], sum, imagined)
      } else {
        survey.totals[index] == entry.survey.totals[index]
          and identical(survey.summed[index], entry.survey.summed[index])
      }
    }
}

proof fn sum_can_be_corrected(
  entry: Entry,
  found: Impact,
  pasts: Pasts,
  known: Known,
  index: Size,
) {
  require known.can_correct(entry, found, pasts), index < entry.statement.sums.size
  claim known.can_correct_sum(
    entry.statement.sums[index],
    entry.survey.summed[index],
    found.sums[index],
    pasts,
  )
}

proof fn retests_are_right(
  filter: Filter,
  rows: BitSet,
  inputs: Region,
  sheet: Sheet,
  whole: Sheet,
  totals: [i128],
) {
  require sheet.agrees_on(whole, inputs)
  require every column: Size, row: Int {
    if rows.has(row) and filter.reads_column(column) { inputs.has(column, row) }
  }

  claim every row in 0..whole.row_count() {
    if rows.has(row) {
      filter.admits(sheet, row, totals) == filter.admits(whole, row, totals)
        and filter.fails_on(sheet, row, totals) == filter.fails_on(whole, row, totals)
    }
  } by {
    same_inputs_give_same_test(filter, row, sheet, whole, totals)
  }
}

// How much more the row adds to the sum in the changed past.
spec fn gain(sum: Sum, whole: Pasts, row: Int) -> Int {
  sum.share(whole.imagined, row) - sum.share(whole.real, row)
}

proof fn only_listed_rows_gain(sum: Sum, whole: Pasts, rows: [Size], row_count: Size) {
  require every row in rows { row < row_count }
  require every j in 0..rows.size, i in 0..j { rows[i] < rows[j] }
  require every row in 0..row_count { rows.has(row) or gain(sum, whole, row) == 0 }
  claim rows.sum(row => gain(sum, whole, row))
    == range_list(0, row_count).sum(row => sum.share(whole.imagined, row))
      - range_list(0, row_count).sum(row => sum.share(whole.real, row))
  decreases row_count

  if row_count > 0 {
    if rows.last() == row_count - 1 {
      only_listed_rows_gain(sum, whole, rows[..rows.size - 1], row_count - 1)
    } else {
      only_listed_rows_gain(sum, whole, rows, row_count - 1)
    }
  }
}
