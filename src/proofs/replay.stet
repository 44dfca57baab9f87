// The terms and lemmas behind the claims of replay.stet.
part of replay

// It has the formulas that stand after this statement of the changed past, with their rows.
spec fn Replay.has_formulas_after(self, number: Size, past: History, question: Question) -> Bool {
  footprint.are_on(
    @formulas,
    question.keepers_after(past, number),
    question.imagined_after(past, number),
  )
}

// The changed past runs as far as statement `number`, and these cells are up to date after it.
spec fn Replay.is_at(self, number: Size, past: History, question: Question, cells: Region) -> Bool {
  opaque

  @pasts.agree_on(question.pasts_after(past, number), cells)
    and @has_formulas_after(number, past, question)
    and are_tested_on(@formulas, question.imagined_after(past, number))
    and question.runs_until(past, number)
    and has_all_affected(@work, past, question, number)
    and has_all_affected_formulas(@work, past, question, number)
}

// The trace, and the cells that are up to date before some stage.
spec data Plan { traced: Trace, inputs: Region }

spec fn Plan.leads_to(
  self,
  stage: Stage,
  past: History,
  question: Question,
  state: Replay,
) -> Bool {
  number = stage.step.number
  past.is_faithful()
    and 1 <= question.number < number <= past.entries.size
    and @traced.is_right_until(past, question, past.entries.size)
    and stage.follows(@traced)
    and stage.is_enough(past.entries[number - 1], @inputs)
    and state.is_at(number - 1, past, question, @inputs)
}

// The sheets agree on every row of the columns that the statement's survey reads.
spec fn look_alike(update: Statement, a: Sheet, b: Sheet) -> Bool {
  a.row_count() == b.row_count() and every row in 0..b.row_count(), column: Size {
    if update.surveys_column(column) { a.cell(column, row) == b.cell(column, row) }
  }
}

proof fn same_inputs_give_same_sum(update: Statement, index: Size, a: Sheet, b: Sheet) {
  require look_alike(update, a, b), index < update.sums.size
  claim semantics.total_of(update.sums[index], a) == semantics.total_of(update.sums[index], b)
  claim every row in 0..b.row_count() {
    update.sums[index].filter.fails_on(a, row, []) == update.sums[index].filter.fails_on(b, row, [])
  }

  sum = update.sums[index]
  prove every row in 0..b.row_count() {
    sum.share(a, row) == sum.share(b, row)
      and sum.filter.fails_on(a, row, []) == sum.filter.fails_on(b, row, [])
  } by {
    same_inputs_give_same_test(sum.filter, row, a, b, [])
  }
}

proof fn same_inputs_give_same_survey(update: Statement, a: Sheet, b: Sheet) {
  require look_alike(update, a, b)
  claim semantics.totals_of(update, a) == semantics.totals_of(update, b)
  claim every row in 0..b.row_count() {
    semantics.selects(update, a, row) == semantics.selects(update, b, row)
      and semantics.survey_fails_on(update, a, row) == semantics.survey_fails_on(update, b, row)
  }

  prove every index, sum in update.sums {
    semantics.total_of(sum, a) == semantics.total_of(sum, b) and every row in 0..b.row_count() {
      sum.filter.fails_on(a, row, []) == sum.filter.fails_on(b, row, [])
    }
  } by {
    same_inputs_give_same_sum(update, index, a, b)
  }

  totals = semantics.totals_of(update, b)
  prove every row in 0..b.row_count() {
    update.filter.admits(a, row, totals) == update.filter.admits(b, row, totals)
      and update.filter.fails_on(a, row, totals) == update.filter.fails_on(b, row, totals)
  } by {
    same_inputs_give_same_test(update.filter, row, a, b, totals)
  }
}

// Outside the first reach, the replacement sets a cell as the original did, and that didn't fail.
proof fn unchanged_cells_cannot_fail(
  original: Entry,
  replacement: Entry,
  reach: Region,
  cells: Region,
  whole: Sheet,
) {
  require original.is_true_of(whole)
  require semantics.is_outcome(replacement.survey, replacement.statement, whole)
  require impact.starts_as(reach, original, replacement), cells.includes(reach)
  require can_set(replacement.statement, cells, whole)
  claim semantics.can_run(replacement.statement, whole)

  prove every assignment in replacement.statement.assignments, row in 0..whole.row_count() {
    not semantics.value_fails_on(replacement.statement, assignment, whole, row)
  } by {
    if not reach.has(assignment.column, row) and replacement.survey.selection.rows.has(row) {
      prove impact.is_set_alike(original, replacement, assignment.column, row)
      impact.common_assignment_agrees(assignment, original, replacement, whole, row)
    }
  }
}

proof fn same_texts_select_alike(made: Rule, sheet: Sheet, whole: Sheet) {
  require sheet.row_count() == whole.row_count()
  require every column in made.tested, row in 0..whole.row_count() {
    sheet.cell(column, row) == whole.cell(column, row)
  }

  claim keeping.selects_alike(made, sheet, whole)

  prove every row in 0..sheet.row_count() { keeping.tests_alike(made, sheet, whole, row) } by {
    keeping.rule_tests_alike(made, sheet, whole, row)
  }
}

// A `keep` sets nothing, so its conditions are tested on the sheet as it was.
proof fn failed_test_refuses_keep(
  past: History,
  question: Question,
  made: Frozen<Rule>,
  conflict: Conflict,
  sheet: Sheet,
) {
  require 1 <= question.number <= past.entries.size, question.replacement.change == :keep(made)

  spec keeper = Keeper { number: question.number, rule: made }

  require upkeep.is_failed_test(conflict, keeper, sheet)
  require keeping.selects_alike(made.value, sheet, past.real_after(question.number - 1))

  claim conflict.is_true_of(question.move_at(past, question.number))

  move = question.move_at(past, question.number)
  keeping.rule_tests_alike(made.value, move.before, move.base(), conflict.row)
}

proof fn first_formulas_are_ready(
  past: History,
  question: Question,
  traced: Trace,
  asked: Demand,
  survey: Survey,
  state: Replay,
  inputs: Region,
) {
  spec (number, moves) = (question.number, question.moves_at(past, question.number))

  require past.is_faithful(), 1 <= number <= past.entries.size
  require traced.is_right_until(past, question, past.entries.size)
  require identical(asked.outlook, traced.outlooks.get(number))
  require asked.is_enough(past.entries[number - 1].standing, inputs)
  require semantics.is_outcome(survey, question.replacement, past.real_after(number - 1))
  require state.pasts.agree_on(moves.bases(), inputs), state.formulas.is_empty()

  claim Upto { moves, inputs }.is_ready(
    past.entries[number - 1].standing,
    question.replacement,
    survey,
    asked,
    state,
  )
  claim identical(moves.after(), question.pasts_after(past, number))
}

proof fn step_is_ready(past: History, question: Question, plan: Plan, stage: Stage, state: Replay) {
  require plan.leads_to(stage, past, question, state)

  spec number = stage.step.number
  spec (entry, moves) = (past.entries[number - 1], question.moves_at(past, number))
  spec known = Known { whole: question.pasts_after(past, number - 1), inputs: plan.inputs }
  claim known.is_ready_for(entry, stage.step, state.pasts)
  claim entry.standing.is_true_of(moves.real)
    and outlook.foresees(stage.demand.outlook, entry.standing, moves)
  claim identical(moves.bases(), semantics.pasts_after(entry.statement, known.whole))
  claim identical(moves.after(), question.pasts_after(past, number))

  prove plan.traced.is_right_about(past, question, number)
}

proof fn skipping_changes_nothing(entry: Entry, step: Step, pasts: Pasts, known: Known) {
  require known.is_ready_for(entry, step, pasts), step.is_skipped()
  claim known.is_advanced_by(entry, step, pasts)
  claim semantics.is_outcome(entry.survey, entry.statement, known.whole.imagined)
}

// Both pasts have these cells of the real sheet, and all else is as it was `before`.
spec fn Replay.has_loaded(self, cells: Region, real: Sheet, before: Replay) -> Bool {
  identical(self, Replay { ..before, pasts: @pasts })
    and @pasts.real.has_cells_of(real, cells, before.pasts.real)
    and @pasts.imagined.has_cells_of(real, cells, before.pasts.imagined)
}

proof fn loads_complete_stage(
  past: History,
  question: Question,
  traced: Trace,
  stage: Stage,
  before: Replay,
  state: Replay,
) {
  spec (number, real) = (stage.step.number, past.real_after(stage.step.number))

  require question.number < number <= past.entries.size
  require traced.is_right_until(past, question, past.entries.size), stage.follows(traced)
  require before.is_at(number, past, question, stage.demand.wanted)
  require every column: Size, row: Int {
    if stage.needed.has(column, row) {
      stage.loads.has(column, row) or stage.demand.wanted.has(column, row)
    }
  }

  require state.has_loaded(stage.loads, real, before)

  claim state.is_at(number, past, question, stage.needed)

  prove traced.is_right_about(past, question, number)
  prove every row in 0..real.row_count(), column: Size {
    if stage.loads.has(column, row) {
      real.cell(column, row) == question.imagined_after(past, number).cell(column, row)
    }
  }
}

proof fn more_work_has_them_too(
  work: Map<Size, Work>,
  more: Map<Size, Work>,
  past: History,
  question: Question,
  last: Size,
) {
  require has_all_affected_formulas(work, past, question, last)
  require every number: Size {
    if work.has(number) { more.has(number) }
  }

  claim has_all_affected_formulas(more, past, question, last)
}

proof fn first_stage_is_done(
  past: History,
  question: Question,
  upto: Upto,
  asked: Demand,
  state: Replay,
  inputs: Region,
) {
  require 1 <= question.number <= past.entries.size,
    identical(upto.moves, question.moves_at(past, question.number))
  require upto.is_reached(asked, state),
    has_affected_formulas(state.work, upto.moves),
    asked.wanted.includes(inputs)
  require semantics.can_run(question.replacement, past.real_after(question.number - 1))
  claim state.is_at(question.number, past, question, inputs)
}

// Listing the reach of the partial pasts lists every difference between the whole ones.
proof fn listing_is_exact(
  listed: [Difference],
  reach: Region,
  labels: Size?,
  inputs: Region,
  pasts: Pasts,
  whole: Pasts,
) {
  require pasts.agree_on(whole, inputs), whole.differ_only_in(reach), difference.is_in_order(listed)
  require every column: Size, row: Int {
    if reach.has(column, row) {
      inputs.has(column, row) and if labels is some(label) { inputs.has(label, row) }
    }
  }

  require every cell in listed {
    reach.has(cell.column, cell.row) and cell.is_in(pasts, labels)
  }

  require every column in 0..pasts.real.columns.size, row: Int {
    if reach.has(column, row) { difference.accounts_for(listed, pasts, column, row) }
  }

  claim difference.lists_exactly(listed, whole, labels)
}
