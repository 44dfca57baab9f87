// The lemmas behind the claims of replay.stet.
part of replay

proof fn supplied_values_are_right(
  update: Statement,
  cells: Region,
  inputs: Region,
  sheet: Sheet,
  whole: Sheet,
  totals: [i128],
) {
  require update.is_supplied(cells, inputs), sheet.agrees_on(whole, inputs)
  claim every assignment in update.assignments, row in 0..whole.row_count() {
    if cells.has(assignment.column, row) {
      semantics.units_of(assignment, sheet, row, totals)
        == semantics.units_of(assignment, whole, row, totals)
    }
  } by {
    formula.same_inputs_give_same_value(assignment.formula, row, sheet, totals, whole, totals)
  }
}

proof fn same_inputs_give_same_test(filter: Filter, row: Int, a: Sheet, b: Sheet, totals: [i128]) {
  require every column: Size {
    if filter.reads_column(column) { a.cell(column, row) == b.cell(column, row) }
  }

  claim filter.admits(a, row, totals) == filter.admits(b, row, totals)
  claim filter.fails_on(a, row, totals) == filter.fails_on(b, row, totals)

  prove every condition in filter.conditions {
    condition.meaning(a, row, totals) == condition.meaning(b, row, totals)
  } by {
    formula.same_inputs_give_same_value(condition, row, a, totals, b, totals)
  }
}

// The sheets agree on every row of the columns that the statement's survey reads.
spec fn look_alike(update: Statement, a: Sheet, b: Sheet) -> Bool {
  a.row_count() == b.row_count() and every row in 0..b.row_count(), column: Size {
    if update.surveys_column(column) { a.cell(column, row) == b.cell(column, row) }
  }
}

proof fn same_inputs_give_same_sum(update: Statement, index: Size, a: Sheet, b: Sheet) {
  require look_alike(update, a, b), index < update.sums.size
  claim semantics.total_of(update.sums[index], a) == semantics.total_of(update.sums[index], b)
  claim every row in 0..b.row_count() {
    update.sums[index].filter.fails_on(a, row, []) == update.sums[index].filter.fails_on(b, row, [])
  }

  sum = update.sums[index]
  prove every row in 0..b.row_count() {
    sum.share(a, row) == sum.share(b, row)
      and sum.filter.fails_on(a, row, []) == sum.filter.fails_on(b, row, [])
  } by {
    same_inputs_give_same_test(sum.filter, row, a, b, [])
  }
}

proof fn same_inputs_give_same_survey(update: Statement, a: Sheet, b: Sheet) {
  require look_alike(update, a, b)
  claim semantics.totals_of(update, a) == semantics.totals_of(update, b)
  claim every row in 0..b.row_count() {
    semantics.selects(update, a, row) == semantics.selects(update, b, row)
      and semantics.survey_fails_on(update, a, row) == semantics.survey_fails_on(update, b, row)
  }

  prove every index, sum in update.sums {
    semantics.total_of(sum, a) == semantics.total_of(sum, b) and every row in 0..b.row_count() {
      sum.filter.fails_on(a, row, []) == sum.filter.fails_on(b, row, [])
    }
  } by {
    same_inputs_give_same_sum(update, index, a, b)
  }

  totals = semantics.totals_of(update, b)
  prove semantics.totals_of(update, a) == totals
  prove every row in 0..b.row_count() {
    update.filter.admits(a, row, totals) == update.filter.admits(b, row, totals)
      and update.filter.fails_on(a, row, totals) == update.filter.fails_on(b, row, totals)
  } by {
    same_inputs_give_same_test(update.filter, row, a, b, totals)
  }
}

proof fn retests_are_right(
  filter: Filter,
  rows: BitSet,
  inputs: Region,
  sheet: Sheet,
  whole: Sheet,
  totals: [i128],
) {
  require sheet.agrees_on(whole, inputs)
  require every column: Size, row: Int {
    if rows.has(row) and filter.reads_column(column) { inputs.has(column, row) }
  }

  claim every row in 0..whole.row_count() {
    if rows.has(row) {
      filter.admits(sheet, row, totals) == filter.admits(whole, row, totals)
        and filter.fails_on(sheet, row, totals) == filter.fails_on(whole, row, totals)
    }
  } by {
    same_inputs_give_same_test(filter, row, sheet, whole, totals)
  }
}

// How much more the row adds to the sum in the changed past.
spec fn gain(sum: Sum, whole: Pasts, row: Int) -> Int {
  sum.share(whole.imagined, row) - sum.share(whole.real, row)
}

proof fn only_listed_rows_gain(sum: Sum, whole: Pasts, rows: [Size], row_count: Size) {
  require every row in rows { row < row_count }
  require every j in 0..rows.size, i in 0..j { rows[i] < rows[j] }
  require every row in 0..row_count { rows.has(row) or gain(sum, whole, row) == 0 }
  claim rows.sum(row => gain(sum, whole, row))
    == range_list(0, row_count).sum(row => sum.share(whole.imagined, row))
      - range_list(0, row_count).sum(row => sum.share(whole.real, row))
  decreases row_count

  if row_count > 0 {
    if rows.last() == row_count - 1 {
      only_listed_rows_gain(sum, whole, rows[..rows.size - 1], row_count - 1)
    } else {
      only_listed_rows_gain(sum, whole, rows, row_count - 1)
    }
  }
}

// The sums before `next` have their totals in the changed past. The rest of the survey is as
// logged.
spec fn is_corrected_until(next: Int, survey: Survey, entry: Entry, imagined: Sheet) -> Bool {
  identical(survey.selection, entry.survey.selection)
    and survey.totals.size == entry.statement.sums.size == entry.survey.totals.size
    and survey.summed.size == entry.statement.sums.size == entry.survey.summed.size
    and every index, sum in entry.statement.sums {
      if index < next {
        survey.totals[index] == semantics.total_of(sum, imagined)
          and is_selection_of(survey.summed[index], sum, imagined)
      } else {
        survey.totals[index] == entry.survey.totals[index]
          and identical(survey.summed[index], entry.survey.summed[index])
      }
    }
}

proof fn sum_can_be_corrected(
  entry: Entry,
  found: Impact,
  pasts: Pasts,
  known: Known,
  index: Size,
) {
  require known.can_correct(entry, found, pasts), index < entry.statement.sums.size
  claim known.can_correct_sum(
    entry.statement.sums[index],
    entry.survey.summed[index],
    found.sums[index],
    pasts,
  )
}

proof fn step_meets_both_goals(
  entry: Entry,
  step: Step,
  imagined: Survey,
  pasts: Pasts,
  known: Known,
  needed: Region,
) {
  require known.is_ready_for(entry, step, pasts)
  require semantics.is_outcome(imagined, entry.statement, known.whole.imagined)
  require every column: Size, row: Int {
    if needed.has(column, row) {
      step.needed.has(column, row) and not step.loads.has(column, row)
    }
  }

  claim provides(entry.statement, known.whole.real, known.inputs, step.cells, needed)
  claim provides(entry.statement, known.whole.imagined, known.inputs, step.cells, needed)
}

// A cell that the step leaves out is set as it really was, and that didn't fail.
proof fn other_cells_cannot_fail(
  entry: Entry,
  step: Step,
  imagined: Survey,
  pasts: Pasts,
  known: Known,
) {
  require known.is_ready_for(entry, step, pasts)
  require semantics.is_outcome(imagined, entry.statement, known.whole.imagined)
  require can_set(entry.statement, step.cells, known.whole.imagined)
  claim semantics.can_run(entry.statement, known.whole.imagined)
}

// Outside the first reach, the replacement sets a cell as the original did, and that didn't fail.
proof fn kept_cells_cannot_fail(
  original: Entry,
  replacement: Entry,
  reach: Region,
  cells: Region,
  whole: Sheet,
) {
  require original.is_true_of(whole)
  require semantics.is_outcome(replacement.survey, replacement.statement, whole)
  require impact.starts_as(reach, original, replacement), cells.includes(reach)
  require can_set(replacement.statement, cells, whole)
  claim semantics.can_run(replacement.statement, whole)

  prove every assignment in replacement.statement.assignments, row in 0..whole.row_count() {
    not semantics.value_fails_on(replacement.statement, assignment, whole, row)
  } by {
    if not reach.has(assignment.column, row) and replacement.survey.selection.rows.has(row) {
      prove impact.is_set_alike(original, replacement, assignment.column, row)
      prove original.statement.assignments.has(assignment)
        and impact.has_in_common(assignment, original, replacement)
      impact.common_assignment_agrees(assignment, original, replacement, whole, row)
      prove not semantics.value_fails_on(original.statement, assignment, whole, row)
    }
  }
}

proof fn step_is_ready(
  past: History,
  question: Question,
  traced: Trace,
  step: Step,
  pasts: Pasts,
  known: Known,
) {
  require past.is_faithful(), question.number < step.number <= past.entries.size
  require traced.is_right_until(past, question, past.entries.size), step.follows(traced)
  require identical(known.whole, question.pasts_after(past, step.number - 1))
  require pasts.agree_on(known.whole, known.inputs)
  require step.is_enough(past.entries[step.number - 1], known.inputs)
  claim known.is_ready_for(past.entries[step.number - 1], step, pasts)
  claim every row in 0..past.opening.row_count(), column: Size {
    if step.loads.has(column, row) {
      past.real_after(step.number).cell(column, row)
        == question.imagined_after(past, step.number).cell(column, row)
    }
  }

  prove traced.is_right_about(past, question, step.number)
}

proof fn skipping_changes_nothing(entry: Entry, step: Step, pasts: Pasts, known: Known) {
  require known.is_ready_for(entry, step, pasts), step.is_skipped()
  claim known.is_advanced_by(entry, step, pasts)
}
