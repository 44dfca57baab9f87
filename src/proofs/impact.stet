// The steps of the proofs at the end of impact.stet.
part of impact

// The totals are the same for each sum that the trace says is unaffected.
spec fn totals_agree(sums: [SumImpact], real: [i128], imagined: [i128]) -> Bool {
  every index, sum in sums {
    if sum.is_empty() { real.get(index) == imagined.get(index) }
  }
}

proof fn sheltered_expression_agrees(
  expression: Expression,
  row: Int,
  reach: Region,
  sums: [SumImpact],
  pasts: Pasts,
  real: [i128],
  imagined: [i128],
) {
  require row_agrees_outside(reach, pasts, row), totals_agree(sums, real, imagined)
  claim if is_sheltered(expression, row, reach, sums) {
    expression.meaning(pasts.real, row, real) == expression.meaning(pasts.imagined, row, imagined)
  }

  if is_sheltered(expression, row, reach, sums) {
    same_inputs_give_same_value(expression, row, pasts.real, real, pasts.imagined, imagined)
  }
}

proof fn settled_filter_agrees(
  filter: Filter,
  selection: Selection,
  row: Int,
  reach: Region,
  sums: [SumImpact],
  pasts: Pasts,
  real: [i128],
  imagined: [i128],
) {
  require row_agrees_outside(reach, pasts, row), totals_agree(sums, real, imagined)
  require selection.records(filter, pasts.real, row, real)
  claim if is_settled(filter, selection, row, reach, sums) {
    semantics.tests_alike(filter, pasts, row, real, imagined)
  }

  prove every condition in filter.conditions {
    if is_sheltered(condition, row, reach, sums) {
      condition.meaning(pasts.real, row, real) == condition.meaning(pasts.imagined, row, imagined)
    }
  } by {
    sheltered_expression_agrees(condition, row, reach, sums, pasts, real, imagined)
  }
}

proof fn steady_sum_agrees(
  sum: Sum,
  selection: Selection,
  reach: Region,
  pasts: Pasts,
  row_count: Int,
) {
  require every row in 0..row_count {
    row_agrees_outside(reach, pasts, row)
      and selection.records(sum.filter, pasts.real, row, [])
      and is_steady_term(sum, selection, row, reach)
  }

  claim range_list(0, row_count).sum(row => sum.share(pasts.real, row))
    == range_list(0, row_count).sum(row => sum.share(pasts.imagined, row))

  prove every row in 0..row_count {
    sum.share(pasts.real, row) == sum.share(pasts.imagined, row)
  } by {
    settled_filter_agrees(sum.filter, selection, row, reach, [], pasts, [], [])
  }
}

// The pasts differ only inside the reach, and `found` is its impact on the logged statement.
spec fn is_traced(entry: Entry, reach: Region, found: Impact, before: Pasts) -> Bool {
  entry.survey.is_of(entry.statement, before.real)
    and found.sums.size == entry.statement.sums.size
    and before.real.row_count() == before.imagined.row_count()
    and every row in 0..before.real.row_count() {
      row_agrees_outside(reach, before, row) and found.covers_row(entry, reach, row)
    }
}

proof fn unaffected_sums_agree(entry: Entry, reach: Region, found: Impact, before: Pasts) {
  require is_traced(entry, reach, found, before)
  claim totals_agree(
    found.sums,
    entry.survey.totals,
    semantics.totals_of(entry.statement, before.imagined),
  )

  prove every index in 0..found.sums.size {
    if found.sums[index].is_empty() {
      entry.survey.totals[index] == semantics.total_of(entry.statement.sums[index], before.imagined)
    }
  } by {
    if found.sums[index].is_empty() {
      steady_sum_agrees(
        entry.statement.sums[index],
        entry.survey.summed[index],
        reach,
        before,
        before.real.row_count(),
      )
    }
  }
}

proof fn row_is_covered(entry: Entry, reach: Region, found: Impact, before: Pasts, row: Size) {
  require is_traced(entry, reach, found, before), row < before.real.row_count()
  claim found.retested.has(row) or semantics.selects_alike(entry.statement, before, row)
  claim every assignment in entry.statement.assignments {
    found.cells.has(assignment.column, row)
      or semantics.sets_alike(entry.statement, assignment, before, row)
  }

  unaffected_sums_agree(entry, reach, found, before)
  real = entry.survey
  imagined = semantics.totals_of(entry.statement, before.imagined)
  prove real.totals == semantics.totals_of(entry.statement, before.real)
  settled_filter_agrees(
    entry.statement.filter, real.selection, row, reach, found.sums, before, real.totals, imagined,
  )
  prove every assignment in entry.statement.assignments {
    if is_sheltered(assignment.expression, row, reach, found.sums) {
      assignment.expression.meaning(before.real, row, real.totals)
        == assignment.expression.meaning(before.imagined, row, imagined)
    }
  } by {
    sheltered_expression_agrees(
      assignment.expression, row, reach, found.sums, before, real.totals, imagined,
    )
  }
}

proof fn sum_is_covered(entry: Entry, reach: Region, found: Impact, before: Pasts, index: Size) {
  require is_traced(entry, reach, found, before), index < found.sums.size
  claim found.sums[index].covers(entry.statement.sums[index], before)

  sum = entry.statement.sums[index]
  prove every row in 0..before.real.row_count() {
    (found.sums[index].retested.has(row) or semantics.tests_alike(sum.filter, before, row, [], []))
      and (found.sums[index].terms.has(row)
        or sum.share(before.real, row) == sum.share(before.imagined, row))
  } by {
    settled_filter_agrees(sum.filter, entry.survey.summed[index], row, reach, [], before, [], [])
  }
}

proof fn impact_covers(entry: Entry, reach: Region, found: Impact, before: Pasts) {
  require is_traced(entry, reach, found, before)
  claim found.covers(entry.statement, before)

  update = entry.statement
  prove every index, sum in update.sums { found.sums[index].covers(sum, before) } by {
    sum_is_covered(entry, reach, found, before, index)
  }

  prove every row in 0..before.real.row_count() {
    (found.retested.has(row) or semantics.selects_alike(update, before, row))
      and every assignment in update.assignments {
        found.cells.has(assignment.column, row)
          or semantics.sets_alike(update, assignment, before, row)
      }
  } by {
    row_is_covered(entry, reach, found, before, row)
  }
}

pub proof fn common_assignment_agrees(
  assignment: Assignment,
  original: Entry,
  replacement: Entry,
  before: Sheet,
  row: Int,
) {
  require has_in_common(assignment, original, replacement)
  claim semantics.units_of(assignment, before, row, original.survey.totals)
    == semantics.units_of(assignment, before, row, replacement.survey.totals)

  same_inputs_give_same_value(
    assignment.expression, row, before, original.survey.totals, before, replacement.survey.totals,
  )
}

proof fn common_cell_agrees(
  original: Entry,
  replacement: Entry,
  before: Sheet,
  column: Size,
  row: Size,
) {
  require semantics.is_outcome(original.survey, original.statement, before)
  require semantics.is_outcome(replacement.survey, replacement.statement, before)
  require is_set_alike(original, replacement, column, row)
  claim semantics.cell_after(original.statement, before, column, row)
    == semantics.cell_after(replacement.statement, before, column, row)

  if original.wrote(column, row)
      and original.statement.assignments.first_where(each => each.column == column)
        is some(common) {
    common_assignment_agrees(common, original, replacement, before, row)
  }
}
