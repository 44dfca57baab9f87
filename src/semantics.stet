// What a statement means: the sheet that it leaves, and the rows on which it can't run. Nothing
// here is ever run. It's what the claims about running, tracing and replaying are measured against.
import ./filter { Filter }
import ./sheet { Pasts, Sheet }
import ./statement { Assignment, Statement, Sum, Survey }

pub spec fn total_of(sum: Sum, sheet: Sheet) -> Int {
  claim i128.min_value() <= result <= i128.max_value()

  proof sum_bounds(
    range_list(0, sheet.row_count()),
    row => sum.share(sheet, row),
    Int.min_value(),
    Int.max_value(),
  )

  range_list(0, sheet.row_count()).sum(row => sum.share(sheet, row))
}

pub spec fn totals_of(update: Statement, sheet: Sheet) -> [i128] {
  opaque

  claim result.size == update.sums.size
  claim every index, sum in update.sums { result[index] == total_of(sum, sheet) }

  update.sums.map(sum => i128(total_of(sum, sheet)))
}

pub spec fn selects(update: Statement, sheet: Sheet, row: Int) -> Bool {
  0 <= row < sheet.row_count() and update.filter.admits(sheet, row, totals_of(update, sheet))
}

// The units that it would store on this row, or none if there's a fault or they don't fit.
pub spec fn units_of(assignment: Assignment, sheet: Sheet, row: Int, totals: [i128]) -> Int? {
  :number(number) = assignment.expression.meaning(sheet, row, totals) else return none
  number.rounded(assignment.scale)
}

pub spec fn cell_after(update: Statement, sheet: Sheet, column: Int, row: Int) -> Int {
  claim Int.min_value() <= result <= Int.max_value()

  if sheet.has_cell(column, row)
      and selects(update, sheet, row)
      and update.assignments.first_where(each => each.column == column) is some(assignment)
      and units_of(assignment, sheet, row, totals_of(update, sheet)) is some(units) {
    units
  } else {
    sheet.cell(column, row)
  }
}

pub spec fn sheet_after(update: Statement, sheet: Sheet) -> Sheet {
  opaque

  claim result.has_shape_of(sheet)
  claim every column: Size, row: Size {
    result.cell(column, row) == cell_after(update, sheet, column, row)
  }

  Sheet {
    columns: range_list(0, sheet.columns.size).map(column => {
      range_list(0, sheet.columns[column].size).map(row => cell_after(update, sheet, column, row))
    }),
  }
}

// A sum's filter or the statement's own has a fault on this row.
pub spec fn survey_fails_on(update: Statement, sheet: Sheet, row: Int) -> Bool {
  update.filter.fails_on(sheet, row, totals_of(update, sheet))
    or any sum in update.sums { sum.filter.fails_on(sheet, row, []) }
}

// It selects the row, and has no value to store in this cell.
pub spec fn value_fails_on(
  update: Statement,
  assignment: Assignment,
  sheet: Sheet,
  row: Int,
) -> Bool {
  selects(update, sheet, row) and units_of(assignment, sheet, row, totals_of(update, sheet)) is none
}

pub spec fn fails_on(update: Statement, sheet: Sheet, row: Int) -> Bool {
  0 <= row < sheet.row_count()
    and (survey_fails_on(update, sheet, row)
      or any assignment in update.assignments { value_fails_on(update, assignment, sheet, row) })
}

pub spec fn can_run(update: Statement, sheet: Sheet) -> Bool {
  every row in 0..sheet.row_count() { not fails_on(update, sheet, row) }
}

// No filter of the statement has a fault, and the survey has its totals and its selected rows.
pub spec fn is_outcome(survey: Survey, update: Statement, sheet: Sheet) -> Bool {
  survey.totals == totals_of(update, sheet)
    and (every row: Int {
      survey.selection.rows.has(row) == selects(update, sheet, row)
    })
    and every row in 0..sheet.row_count() { not survey_fails_on(update, sheet, row) }
}

// ## The same statement in two pasts

pub spec fn pasts_after(update: Statement, before: Pasts) -> Pasts {
  Pasts { real: sheet_after(update, before.real), imagined: sheet_after(update, before.imagined) }
}

// The filter selects the row in both pasts, or rules it out in both, or fails on it in both.
pub spec fn tests_alike(
  filter: Filter,
  before: Pasts,
  row: Int,
  real: [i128],
  imagined: [i128],
) -> Bool {
  filter.admits(before.real, row, real) == filter.admits(before.imagined, row, imagined)
    and filter.fails_on(before.real, row, real) == filter.fails_on(before.imagined, row, imagined)
}

pub spec fn selects_alike(update: Statement, before: Pasts, row: Int) -> Bool {
  tests_alike(
    update.filter,
    before,
    row,
    totals_of(update, before.real),
    totals_of(update, before.imagined),
  )
}

// Both pasts leave this cell alone, or both store the same in it.
pub spec fn sets_alike(update: Statement, assignment: Assignment, before: Pasts, row: Int) -> Bool {
  selects_alike(update, before, row)
    and if selects(update, before.real, row) {
      units_of(assignment, before.real, row, totals_of(update, before.real))
        == units_of(assignment, before.imagined, row, totals_of(update, before.imagined))
    }
}

// It has the same totals in both pasts, selects the same rows and stores the same values in them.
// It can also run in the changed past.
pub spec fn is_unaffected(update: Statement, before: Pasts) -> Bool {
  can_run(update, before.imagined)
    and totals_of(update, before.real) == totals_of(update, before.imagined)
    and every row in 0..before.real.row_count() {
      selects_alike(update, before, row)
        and every assignment in update.assignments { sets_alike(update, assignment, before, row) }
    }
}
