// The steps of `no_difference_escapes`.
part of impact

// The totals are the same for each sum that the trace says is unaffected.
spec fn totals_agree(sums: [SumImpact], real: [i128], imagined: [i128]) -> Bool {
  every index, sum in sums {
    if sum.is_empty() { real.get(index) == imagined.get(index) }
  }
}

proof fn sheltered_formula_agrees(
  expression: Formula,
  row: Int,
  reach: Region,
  sums: [SumImpact],
  pasts: Pasts,
  real: [i128],
  imagined: [i128],
) {
  require row_agrees_outside(reach, pasts, row), totals_agree(sums, real, imagined)
  claim if is_sheltered(expression, row, reach, sums) {
    expression.meaning(pasts.real, row, real) == expression.meaning(pasts.imagined, row, imagined)
  }

  if is_sheltered(expression, row, reach, sums) {
    formula.same_inputs_give_same_value(expression, row, pasts.real, real, pasts.imagined, imagined)
  }
}

proof fn settled_filter_agrees(
  filter: Filter,
  selection: Selection,
  row: Int,
  reach: Region,
  sums: [SumImpact],
  pasts: Pasts,
  real: [i128],
  imagined: [i128],
) {
  require row_agrees_outside(reach, pasts, row), totals_agree(sums, real, imagined)
  require selection.records(filter, pasts.real, row, real)
  claim if is_settled(filter, selection, row, reach, sums) {
    filter.admits(pasts.imagined, row, imagined) == selection.rows.has(row)
  }

  prove every condition in filter.conditions {
    if is_sheltered(condition, row, reach, sums) {
      condition.meaning(pasts.real, row, real) == condition.meaning(pasts.imagined, row, imagined)
    }
  } by {
    sheltered_formula_agrees(condition, row, reach, sums, pasts, real, imagined)
  }
}

proof fn steady_sum_agrees(
  sum: Sum,
  selection: Selection,
  reach: Region,
  pasts: Pasts,
  row_count: Int,
) {
  require every row in 0..row_count {
    row_agrees_outside(reach, pasts, row)
      and selection.records(sum.filter, pasts.real, row, [])
      and is_steady_term(sum, selection, row, reach)
  }

  claim range_list(0, row_count).sum(row => sum.share(pasts.real, row))
    == range_list(0, row_count).sum(row => sum.share(pasts.imagined, row))

  prove every row in 0..row_count {
    sum.share(pasts.real, row) == sum.share(pasts.imagined, row)
  } by {
    settled_filter_agrees(sum.filter, selection, row, reach, [], pasts, [], [])
  }
}

// Both pasts have been surveyed, they differ only inside the reach, and `found` is its impact.
spec fn is_traced(
  entry: Entry,
  imagined: Survey,
  reach: Region,
  found: Impact,
  before: Pasts,
) -> Bool {
  entry.survey.is_of(entry.statement, before.real)
    and imagined.is_of(entry.statement, before.imagined)
    and 0 < before.real.row_count()
    and before.real.row_count() == before.imagined.row_count()
    and every row in 0..before.real.row_count() {
      row_agrees_outside(reach, before, row) and found.covers_row(entry, reach, row)
    }
}

proof fn unaffected_sums_agree(
  entry: Entry,
  imagined: Survey,
  reach: Region,
  found: Impact,
  before: Pasts,
) {
  require is_traced(entry, imagined, reach, found, before)
  claim totals_agree(found.sums, entry.survey.totals, imagined.totals)

  prove every index in 0..found.sums.size {
    if found.sums[index].is_empty() { entry.survey.totals[index] == imagined.totals[index] }
  } by {
    if found.sums[index].is_empty() {
      steady_sum_agrees(
        entry.statement.sums[index],
        entry.survey.summed[index],
        reach,
        before,
        before.real.row_count(),
      )
    }
  }
}

proof fn row_stays_inside(
  entry: Entry,
  imagined: Survey,
  reach: Region,
  found: Impact,
  before: Pasts,
  after: Pasts,
  row: Size,
) {
  require is_traced(entry, imagined, reach, found, before)
  require entry.statement.leads(before.real, entry.survey, after.real)
  require entry.statement.leads(before.imagined, imagined, after.imagined)
  require row < before.real.row_count()
  claim every column: Size {
    reaches(reach, entry, found, column, row)
      or after.real.cell(column, row) == after.imagined.cell(column, row)
  }

  unaffected_sums_agree(entry, imagined, reach, found, before)
  real = entry.survey
  settled_filter_agrees(
    entry.statement.filter, real.selection, row, reach, found.sums, before, real.totals,
    imagined.totals,
  )
  prove every assignment in entry.statement.assignments {
    if is_sheltered(assignment.formula, row, reach, found.sums) {
      assignment.formula.meaning(before.real, row, real.totals)
        == assignment.formula.meaning(before.imagined, row, imagined.totals)
    }
  } by {
    sheltered_formula_agrees(
      assignment.formula, row, reach, found.sums, before, real.totals, imagined.totals,
    )
  }
}
