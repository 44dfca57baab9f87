// The terms and lemmas behind the claims of tracing.stet.
part of tracing

// It has nothing yet for statement `number`, or for a later one.
spec fn Trace.ends_before(self, number: Int) -> Bool {
  every later: Size {
    if later >= number {
      not (@impacts.has(later) or @outlooks.has(later) or @reach_at_checkpoints.has(later))
    }
  }
}

// The changed past sets no cell but these and those that the entry really set.
spec fn has_changed_cells(
  changed: Region,
  entry: Entry,
  update: Statement,
  before: sheet.Sheet,
) -> Bool {
  changed.is_within(before.row_count()) and every column: Size, row: Int {
    if update.sets(column) and semantics.selects(update, before, row) {
      changed.has(column, row) or entry.wrote(column, row)
    }
  }
}

// The changed past has got as far as statement `number`, and the trace is past that statement's own
// cells.
spec fn Trace.is_before_formulas(
  self,
  past: History,
  question: Question,
  number: Size,
  keepers: [Keeper],
  changed: Region,
) -> Bool {
  moves = question.moves_at(past, number)
  past.is_faithful()
    and 1 <= question.number <= number <= past.entries.size
    and question.runs_until(past, number - 1)
    and keepers == question.keepers_after(past, number)
    and moves.bases().differ_only_in(@reach)
    and has_changed_cells(
      changed,
      past.entries[number - 1],
      moves.imagined.update,
      moves.imagined.before,
    )
    and every scope in @scopes { scope.is_on(moves.imagined.before) }
}

proof fn impact_has_changed_cells(entry: Entry, found: Impact, before: Pasts) {
  require entry.is_true_of(before.real), before.imagined.has_shape_of(before.real)
  require found.covers(entry.statement, before), found.is_within(before.real.row_count())
  claim has_changed_cells(found.cells, entry, entry.statement, before.imagined)
}

spec fn is_written_by(written: Region, past: History, number: Size, changed: Region) -> Bool {
  written.includes(changed)
    and past.entries.get(number - 1) is some(entry)
    and (every column: Size, row: Int {
      if entry.wrote(column, row) { written.has(column, row) }
    })
    and if past.is_faithful() and changed.is_within(past.opening.row_count()) {
      written.is_within(past.opening.row_count())
    }
}

proof fn turn_is_ready(
  traced: Trace,
  past: History,
  question: Question,
  turn: Turn,
  changed: Region,
  all_rows: BitSet,
) {
  require traced.is_before_formulas(past, question, turn.number, turn.keepers, changed)
  require is_written_by(turn.written, past, turn.number, changed),
    impact.spans(all_rows, past.opening.row_count())
  require identical(turn.real, past.logged_standing(turn.number))

  spec moves = question.moves_at(past, turn.number)
  claim turn.is_ready(traced.scopes, traced.reach, all_rows, moves)

  moves_lead_on(past, question, turn.number)
  nothing_is_stale(past, question, turn.number - 1)
  prove footprint.differ_only_in(turn.written, moves.imagined.base(), moves.imagined.before)
  prove every keeper in turn.keepers {
    keeper.number == turn.number or keeping.is_kept_up(keeper.rule.value, moves.imagined.before)
  }
}

proof fn earlier_verdicts_stand(
  before: Trace,
  traced: Trace,
  past: History,
  question: Question,
  number: Size,
) {
  require number > 0, before.is_right_until(past, question, number - 1)
  require every other in 0..number {
    identical(traced.impacts.get(other), before.impacts.get(other))
      and identical(traced.outlooks.get(other), before.outlooks.get(other))
      and identical(traced.reach_at_checkpoints.get(other), before.reach_at_checkpoints.get(other))
  }

  claim every other in question.number..number { traced.is_right_about(past, question, other) }
}

spec fn is_sure_of(scope: Scope, coverage: Coverage) -> Bool {
  scope.knows(coverage) and scope.is_sure()
}

proof fn first_scopes_are_right(past: History, question: Question, start: Start, scopes: [Scope]) {
  require past.is_faithful(),
    1 <= question.number <= past.entries.size,
    start.is_right(past, question)

  spec formulas = past.logged_standing(question.number - 1).formulas

  require every position, scope in scopes {
    if position < formulas.size {
      is_sure_of(scope, formulas[position])
    } else {
      start.made is some(made) and is_sure_of(scope, made)
    }
  }

  spec whole = past.real_after(question.number - 1)
  claim every scope in scopes { scope.is_on(whole) }

  prove every position, scope in scopes { scope.is_on(whole) } by {
    if position < formulas.size { outlook.sure_scope_is_on(scope, formulas[position], whole) }
  }
}
