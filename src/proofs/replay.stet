// The terms and lemmas behind the claims of replay.stet.
part of replay

spec fn is_replayed_until(
  number: Size,
  past: History,
  question: Question,
  pasts: Pasts,
  cells: Region,
  work: Map<Size, Work>,
) -> Bool {
  pasts.agree_on(question.pasts_after(past, number), cells)
    and question.runs_until(past, number)
    and has_all_affected(work, past, question, number)
}

// The sheets agree on every row of the columns that the statement's survey reads.
spec fn look_alike(update: Statement, a: Sheet, b: Sheet) -> Bool {
  a.row_count() == b.row_count() and every row in 0..b.row_count(), column: Size {
    if update.surveys_column(column) { a.cell(column, row) == b.cell(column, row) }
  }
}

proof fn same_inputs_give_same_sum(update: Statement, index: Size, a: Sheet, b: Sheet) {
  require look_alike(update, a, b), index < update.sums.size
  claim semantics.total_of(update.sums[index], a) == semantics.total_of(update.sums[index], b)
  claim every row in 0..b.row_count() {
    update.sums[index].filter.fails_on(a, row, []) == update.sums[index].filter.fails_on(b, row, [])
  }

  sum = update.sums[index]
  prove every row in 0..b.row_count() {
    sum.share(a, row) == sum.share(b, row)
      and sum.filter.fails_on(a, row, []) == sum.filter.fails_on(b, row, [])
  } by {
    same_inputs_give_same_test(sum.filter, row, a, b, [])
  }
}

proof fn same_inputs_give_same_survey(update: Statement, a: Sheet, b: Sheet) {
  require look_alike(update, a, b)
  claim semantics.totals_of(update, a) == semantics.totals_of(update, b)
  claim every row in 0..b.row_count() {
    semantics.selects(update, a, row) == semantics.selects(update, b, row)
      and semantics.survey_fails_on(update, a, row) == semantics.survey_fails_on(update, b, row)
  }

  prove every index, sum in update.sums {
    semantics.total_of(sum, a) == semantics.total_of(sum, b) and every row in 0..b.row_count() {
      sum.filter.fails_on(a, row, []) == sum.filter.fails_on(b, row, [])
    }
  } by {
    same_inputs_give_same_sum(update, index, a, b)
  }

  totals = semantics.totals_of(update, b)
  prove every row in 0..b.row_count() {
    update.filter.admits(a, row, totals) == update.filter.admits(b, row, totals)
      and update.filter.fails_on(a, row, totals) == update.filter.fails_on(b, row, totals)
  } by {
    same_inputs_give_same_test(update.filter, row, a, b, totals)
  }
}

// Outside the first reach, the replacement sets a cell as the original did, and that didn't fail.
proof fn kept_cells_cannot_fail(
  original: Entry,
  replacement: Entry,
  reach: Region,
  cells: Region,
  whole: Sheet,
) {
  require original.is_true_of(whole)
  require semantics.is_outcome(replacement.survey, replacement.statement, whole)
  require impact.starts_as(reach, original, replacement), cells.includes(reach)
  require can_set(replacement.statement, cells, whole)
  claim semantics.can_run(replacement.statement, whole)

  prove every assignment in replacement.statement.assignments, row in 0..whole.row_count() {
    not semantics.value_fails_on(replacement.statement, assignment, whole, row)
  } by {
    if not reach.has(assignment.column, row) and replacement.survey.selection.rows.has(row) {
      prove impact.is_set_alike(original, replacement, assignment.column, row)
      impact.common_assignment_agrees(assignment, original, replacement, whole, row)
    }
  }
}

proof fn step_is_ready(
  past: History,
  question: Question,
  traced: Trace,
  stage: Stage,
  pasts: Pasts,
  known: Known,
) {
  require past.is_faithful(), question.number < stage.step.number <= past.entries.size
  require traced.is_right_until(past, question, past.entries.size), stage.follows(traced)
  require identical(known.whole, question.pasts_after(past, stage.step.number - 1))
  require pasts.agree_on(known.whole, known.inputs)
  require stage.step.is_enough(past.entries[stage.step.number - 1], known.inputs)
  claim known.is_ready_for(past.entries[stage.step.number - 1], stage.step, pasts)
  claim every row in 0..past.opening.row_count(), column: Size {
    if stage.loads.has(column, row) {
      past.real_after(stage.step.number).cell(column, row)
        == question.imagined_after(past, stage.step.number).cell(column, row)
    }
  }

  prove traced.is_right_about(past, question, stage.step.number)
}

proof fn skipping_changes_nothing(entry: Entry, step: Step, pasts: Pasts, known: Known) {
  require known.is_ready_for(entry, step, pasts), step.is_skipped()
  claim known.is_advanced_by(entry, step, pasts)
}
