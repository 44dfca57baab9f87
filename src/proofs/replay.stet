// The lemmas behind the claims of replay.stet.
part of replay

proof fn supplied_values_are_right(
  update: Statement,
  cells: Region,
  inputs: Region,
  sheet: Sheet,
  whole: Sheet,
  totals: [i128],
) {
  require update.is_supplied(cells, inputs), sheet.agrees_on(whole, inputs)
  claim every assignment in update.assignments, row in 0..whole.row_count() {
    if cells.has(assignment.column, row) {
      semantics.units_of(assignment, sheet, row, totals)
        == semantics.units_of(assignment, whole, row, totals)
    }
  } by {
    formula.same_inputs_give_same_value(assignment.formula, row, sheet, totals, whole, totals)
  }
}

proof fn same_inputs_give_same_test(filter: Filter, row: Int, a: Sheet, b: Sheet, totals: [i128]) {
  require every column: Size {
    if filter.reads_column(column) { a.cell(column, row) == b.cell(column, row) }
  }

  claim filter.admits(a, row, totals) == filter.admits(b, row, totals)
  claim filter.fails_on(a, row, totals) == filter.fails_on(b, row, totals)

  prove every condition in filter.conditions {
    condition.meaning(a, row, totals) == condition.meaning(b, row, totals)
  } by {
    formula.same_inputs_give_same_value(condition, row, a, totals, b, totals)
  }
}

// The sheets agree on every row of the columns that the statement's survey reads.
spec fn look_alike(update: Statement, a: Sheet, b: Sheet) -> Bool {
  a.row_count() == b.row_count() and every row in 0..b.row_count(), column: Size {
    if update.surveys_column(column) { a.cell(column, row) == b.cell(column, row) }
  }
}

proof fn same_inputs_give_same_sum(update: Statement, index: Size, a: Sheet, b: Sheet) {
  require look_alike(update, a, b), index < update.sums.size
  claim semantics.total_of(update.sums[index], a) == semantics.total_of(update.sums[index], b)
  claim every row in 0..b.row_count() {
    update.sums[index].filter.fails_on(a, row, []) == update.sums[index].filter.fails_on(b, row, [])
  }

  sum = update.sums[index]
  prove every row in 0..b.row_count() {
    sum.share(a, row) == sum.share(b, row)
      and sum.filter.fails_on(a, row, []) == sum.filter.fails_on(b, row, [])
  } by {
    same_inputs_give_same_test(sum.filter, row, a, b, [])
  }
}

proof fn same_inputs_give_same_survey(update: Statement, a: Sheet, b: Sheet) {
  require look_alike(update, a, b)
  claim semantics.totals_of(update, a) == semantics.totals_of(update, b)
  claim every row in 0..b.row_count() {
    semantics.selects(update, a, row) == semantics.selects(update, b, row)
      and semantics.survey_fails_on(update, a, row) == semantics.survey_fails_on(update, b, row)
  }

  prove every index, sum in update.sums {
    semantics.total_of(sum, a) == semantics.total_of(sum, b) and every row in 0..b.row_count() {
      sum.filter.fails_on(a, row, []) == sum.filter.fails_on(b, row, [])
    }
  } by {
    same_inputs_give_same_sum(update, index, a, b)
  }

  totals = semantics.totals_of(update, b)
  prove semantics.totals_of(update, a) == totals
  prove every row in 0..b.row_count() {
    update.filter.admits(a, row, totals) == update.filter.admits(b, row, totals)
      and update.filter.fails_on(a, row, totals) == update.filter.fails_on(b, row, totals)
  } by {
    same_inputs_give_same_test(update.filter, row, a, b, totals)
  }
}
