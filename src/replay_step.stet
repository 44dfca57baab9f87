// Replays one statement for some of its cells. A `goal` or `known` is only for the proofs, and says
// what a full replay has at that point.
part of replay

// Sets those of the cells that the statement sets, by this survey.
fn write_part(
  update: Statement,
  survey: Survey,
  cells: Region,
  edit sheet: Sheet,
  goal: ProofOnly<Goal>,
) {
  claim if goal.is_met_by(update, survey, cells, old sheet) and succeeds {
    sheet.agrees_on(semantics.sheet_after(update, goal.whole), goal.needed)
      and can_set(update, cells, goal.whole)
  }

  claim if fails RowFault(fault) {
    if goal.is_met_by(update, survey, cells, old sheet) {
      semantics.fails_on(update, goal.whole, fault.row)
    }
  }

  proof if goal.is_met_by(update, survey, cells, sheet) {
    supplied_values_are_right(update, cells, goal.inputs, sheet, goal.whole, survey.totals)
  }

  update.write(edit sheet, cells.shared_with(update.targets(survey.selection.rows)), survey.totals)
}

// Sets those of the cells that the statement really set, to what it really set them to.
fn redo(entry: Entry, cells: Region, edit real: Sheet, goal: ProofOnly<Goal>) {
  claim if goal.is_met_by(entry.statement, entry.survey, cells, old real) {
    real.agrees_on(semantics.sheet_after(entry.statement, goal.whole), goal.needed)
  }

  write_part(entry.statement, entry.survey, cells, edit real, goal) catch _ {
    panic("a logged statement ran on these cells before")
  }
}

// Returns its survey of the changed past.
fn replay_step(
  entry: Entry,
  step: Step,
  edit pasts: Pasts,
  edit carried: Carriers,
  known: ProofOnly<Known>,
) -> Survey {
  spec is_ready = known.is_ready_for(entry, step, old pasts)
  claim if is_ready and succeeds {
    known.is_advanced_by(entry, step, pasts)
      and semantics.is_outcome(result, entry.statement, known.whole.imagined)
  }

  claim if fails RowFault(fault) {
    if is_ready {
      semantics.fails_on(entry.statement, known.whole.imagined, fault.row)
    }
  }

  var survey = copy entry.survey
  if step.impact is some(found) {
    correct_survey(edit survey, entry, found, pasts, known)
    carried.follow(step.number, entry, found, survey, pasts)
  }

  spec needed = step.needed
  spec real = Goal { whole: known.whole.real, inputs: known.inputs, needed }
  spec imagined = Goal { ..real, whole: known.whole.imagined }

  proof if is_ready {
    step_meets_both_goals(entry, step, survey, pasts, known, needed)
  }

  write_part(entry.statement, survey, step.cells, edit pasts.imagined, proof_only(imagined))
  redo(entry, step.cells, edit pasts.real, proof_only(real))
  proof if is_ready {
    other_cells_cannot_fail(entry, step, survey, old pasts, known)
  }

  survey
}

// Turns the logged survey into one of the changed past, reading just the rows that could differ.
fn correct_survey(
  edit survey: Survey,
  entry: Entry,
  found: Impact,
  pasts: Pasts,
  known: ProofOnly<Known>,
) {
  spec imagined = known.whole.imagined
  spec is_ready = known.can_correct(entry, found, pasts) and identical(old survey, entry.survey)
  claim if is_ready and succeeds { semantics.is_outcome(survey, entry.statement, imagined) }
  claim if fails RowFault(fault) {
    if is_ready { semantics.fails_on(entry.statement, imagined, fault.row) }
  }

  for index, sum in entry.statement.sums {
    invariant if is_ready { is_corrected_until(index, survey, entry, imagined) }

    logged = entry.survey.summed[index]
    proof if is_ready { sum_can_be_corrected(entry, found, pasts, known, index) }
    survey.totals[index] += correct_sum(
      sum,
      logged,
      edit survey.summed[index],
      found.sums[index],
      pasts,
      known,
    )
  }

  filter = entry.statement.filter
  prove if is_ready {
    survey.totals == semantics.totals_of(entry.statement, imagined)
  }

  proof if is_ready {
    retests_are_right(filter, found.retested, known.inputs, pasts.imagined, imagined, survey.totals)
  }

  filter.retest(edit survey.selection, pasts.imagined, found.retested, survey.totals)
}

// Turns a sum's logged selection into that of the changed past, and returns how much more its total
// is there.
fn correct_sum(
  sum: Sum,
  logged: Selection,
  edit selection: Selection,
  found: SumImpact,
  pasts: Pasts,
  known: ProofOnly<Known>,
) -> i128 {
  spec whole = known.whole
  spec is_ready =
    known.can_correct_sum(sum, logged, found, pasts) and identical(old selection, logged)
  claim if is_ready and succeeds {
    is_selection_of(selection, sum, whole.imagined)
      and result == semantics.total_of(sum, whole.imagined) - semantics.total_of(sum, whole.real)
  }

  claim if fails RowFault(fault) {
    if is_ready {
      fault.row < whole.real.row_count() and sum.filter.fails_on(whole.imagined, fault.row, [])
    }
  }

  proof if is_ready {
    retests_are_right(sum.filter, found.retested, known.inputs, pasts.imagined, whole.imagined, [])
  }

  sum.filter.retest(edit selection, pasts.imagined, found.retested, [])
  prove if is_ready { is_selection_of(selection, sum, whole.imagined) }

  rows = found.terms.list()
  var change: i128 = 0
  for done, row in rows {
    invariant if is_ready { change == rows[..done].sum(each => gain(sum, whole, each)) }

    term = sum.term(pasts.imagined, selection, row) - sum.term(pasts.real, logged, row)
    prove if is_ready { term == gain(sum, whole, row) }
    change += term
  }

  proof if is_ready {
    only_listed_rows_gain(sum, whole, rows, whole.real.row_count())
  }

  change
}
