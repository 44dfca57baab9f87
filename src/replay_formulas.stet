// Replays the formulas that stand after one statement, for some of their cells. A `move`, `whole`
// or `upto` is only for the proofs, and says what a full replay has at that point.
part of replay

// Sets those of the demanded cells that were really kept, to what they really came to.
fn redo_formulas(
  real: Standing,
  asked: Demand,
  edit sheet: Sheet,
  move: ProofOnly<Move>,
  inputs: ProofOnly<Region>,
) {
  spec is_ready = can_redo(real, asked, inputs, old sheet, move)
  claim if is_ready { sheet.agrees_on(move.after(), asked.wanted) }

  spec aim = Aim { move, wanted: asked.wanted }
  proof if is_ready { real_past_lacks_only_cells(real, asked, inputs, sheet, move) }
  if asked.cells.is_empty() { return }

  footprints = real.footprints()
  tallies =
    real.totals.map(totals => totals.map(total => Tally { rest: total, rows: BitSet.new() }))
  proof if is_ready {
    logged_totals_are_enough(real, asked, footprints, tallies, sheet, move)
  }

  refresh.work_out(
    footprints,
    real.order,
    asked.cells,
    tallies,
    edit sheet,
    proof_only(aim),
  ) catch _ {
    panic("the logged formulas ran on these cells before")
  }
}

// Puts right, on the rows in `among`, what a filter selects in the changed past.
fn reselect(
  edit rows: BitSet,
  among: BitSet,
  guess: Guess,
  filter: Filter,
  sheet: Sheet,
  whole: ProofOnly<Sheet>,
) {
  spec is_ready = can_test(guess, filter, sheet, whole)
  claim if is_ready and succeeds and is_tested_outside(among, old rows, filter, whole) {
    is_tested(rows, filter, whole)
  }

  claim if fails RowFault(fault) {
    if is_ready {
      fault.row < whole.row_count() and filter.fails_on(whole, fault.row, [])
    }
  }

  var doubts = copy guess.doubts, known = copy guess.known.rows
  doubts.retain_all(among)
  known.retain_all(among)
  known.remove_all(doubts)
  rows.remove_all(among)
  rows.add_all(known)
  rows.add_all(filter.select(sheet, doubts, []).rows)
}

// `among` has every row on which the formula may be out of date.
fn reselect_all(
  edit found: Footprint,
  among: BitSet,
  scope: Scope,
  sheet: Sheet,
  whole: ProofOnly<Sheet>,
) {
  spec is_ready =
    can_test_all(scope, sheet, whole) and is_right_outside(among, old found, scope, whole)
  claim found.keeper == (old found).keeper
  claim if is_ready and succeeds { is_tested_on(found, whole) }
  claim if fails RowFault(fault) {
    if is_ready {
      keeping.test_fails_on(scope.keeper.rule.value, whole, fault.row)
    }
  }

  rule = scope.keeper.rule
  for index, sum in rule.sums {
    reselect(edit found.summed[index], among, scope.summed[index], sum.filter, sheet, whole)
  }

  reselect(edit found.covered, among, scope.covered, rule.filter, sheet, whole)
}

// Finds what a formula keeps and reads in the changed past. If `earlier` has that for the statement
// before, only the rows whose texts have been written since need another look.
fn resolve(
  scope: Scope,
  earlier: [Footprint],
  written: Region,
  sheet: Sheet,
  move: ProofOnly<Move>,
) -> Footprint {
  spec is_ready = can_resolve(earlier, written, move) and can_test_all(scope, sheet, move.base())
  claim if succeeds {
    result.keeper == scope.keeper and if is_ready { is_tested_on(result, move.base()) }
  }

  claim if fails Conflict(conflict) {
    if is_ready { upkeep.is_failed_test(conflict, scope.keeper, move.base()) }
  }

  known = earlier.first_where(each => each.keeper == scope.keeper)
  var found = if known is some(before) { before } else { scope.footprint() }
  among = if known is none { sheet.all_rows() } else { written.rows_in(scope.keeper.rule.tested) }
  proof if is_ready and known is not none {
    unwritten_rows_stay_tested(found, scope, among, written, move)
  }

  prove if is_ready { is_right_outside(among, found, scope, move.base()) }
  if among.is_empty() { return found }

  reselect_all(edit found, among, scope, sheet, proof_only(move.base())) catch RowFault(failure) {
    fail footprint.fault_in(scope.keeper, failure)
  }

  found
}

// A twin's logged total stands for each term that the change hasn't reached. `sheet` is the real
// past's.
fn tally_for(
  scope: Scope,
  index: Size,
  summed: BitSet,
  reach: Region,
  real: Standing,
  sheet: Sheet,
  whole: ProofOnly<Pasts>,
) -> Tally {
  claim if can_tally(scope, index, summed, reach, real, sheet, whole) {
    is_tally_for(result, scope, index, summed, reach, whole.imagined)
  }

  sum = scope.keeper.rule.sums[index]
  spec is_ready = can_tally(scope, index, summed, reach, real, sheet, whole)
  proof if is_ready {
    refresh.selected_rows_make_total(sum, summed, whole.imagined)
  }

  position = scope.twin else return Tally { rest: 0, rows: summed }

  var rows = demand.terms(scope, index, reach)
  var real_rows = copy rows
  rows.retain_all(summed)
  real_rows.retain_all(real.formulas[position].summed[index].rows)
  proof if is_ready {
    other_terms_are_logged(scope, index, summed, reach, real, sheet, whole, real_rows, rows)
  }

  Tally { rest: real.totals[position][index] - refresh.add_up(sheet, sum.column, real_rows), rows }
}

// Returns a tally for each of the formula's sums, unless it has none of the cells to work out.
fn tallies_for(
  scope: Scope,
  found: Footprint,
  asked: Demand,
  reach: Region,
  real: Standing,
  sheet: Sheet,
  moves: ProofOnly<Moves>,
) -> List<Tally> {
  spec is_ready = can_tally_all(scope, found, asked, reach, real, sheet, moves)
  claim if is_ready {
    Aim { move: moves.imagined, wanted: asked.wanted }.supplies_all(found, result, asked.cells)
  }

  if not asked.cells.has_any(found.column(), found.covered) { return [] }
  proof if is_ready {
    each_sum_can_be_tallied(scope, found, asked, reach, real, sheet, moves)
  }

  whole: ProofOnly<Pasts> = proof_only(moves.after())
  tallies = List.filled_by(found.summed.size, index => {
    tally_for(scope, index, found.summed[index], reach, real, sheet, whole)
  })

  proof if is_ready {
    tallies_are_enough(scope, found, asked, reach, real, sheet, moves, tallies)
  }

  tallies
}

// Finds the changed past's formulas, and returns their order. `set_cells` are those that the
// statement set there.
fn Replay.arrange(
  edit self,
  view: Outlook,
  set_cells: Region,
  move: ProofOnly<Move>,
) -> List<Size> {
  spec is_ready = can_arrange(old self, view, set_cells, move)
  claim identical(self, Replay { ..old self, formulas: @formulas })
  claim if is_ready and succeeds { are_arranged(@formulas, result, move) }
  claim if fails Conflict(conflict) {
    if is_ready { conflict.is_true_of(move) }
  }

  var found = List<Footprint>()
  for position, scope in view.scopes {
    invariant found.size == position

    found.push(resolve(scope, @formulas, view.written, @pasts.imagined, move))
  }

  @formulas = found
  proof if is_ready { tested_footprints_are_of(move, @formulas, set_cells) }
  order = footprint.arrange(@formulas, set_cells) catch conflict {
    proof if is_ready {
      footprint.refusal_is_right(conflict, @formulas, set_cells, move)
    }

    fail conflict
  }

  proof if is_ready { footprint.order_is_right(@formulas, set_cells, order, move) }
  order
}

// Brings the demanded cells up to date in both pasts, once the changed one's formulas have this
// `order`.
fn Replay.work_out(
  edit self,
  real: Standing,
  view: Outlook,
  asked: Demand,
  order: [Size],
  upto: ProofOnly<Upto>,
) {
  spec moves = upto.moves
  spec is_ready = upto.can_work_out(real, view, asked, order, old self)
  claim identical(@work, old @work) and identical(@formulas, old @formulas)
  claim if is_ready and succeeds { upto.is_reached(asked, self) }
  claim if fails Conflict(conflict) {
    if is_ready { conflict.is_true_of(moves.imagined) }
  }

  counterparts = Counterparts {
    real,
    view,
    imagined: @formulas,
    cells: asked.cells.shared_with(view.reach),
  }

  @carried.follow_real_formulas(counterparts, @pasts)
  redo_formulas(real, asked, edit @pasts.real, proof_only(moves.real), proof_only(upto.inputs))

  proof if is_ready {
    each_formula_can_be_tallied(upto, real, view, asked, order, old self, @pasts.real)
  }

  both: ProofOnly<Moves> = proof_only(moves)
  tallies = List.filled_by(@formulas.size, position => {
    tallies_for(
      view.scopes[position],
      @formulas[position],
      asked,
      view.reach,
      real,
      @pasts.real,
      both,
    )
  })

  spec aim = Aim { move: moves.imagined, wanted: asked.wanted }
  proof if is_ready {
    changed_past_lacks_only_cells(upto, real, view, asked, order, old self)
  }

  refresh.work_out(@formulas, order, asked.cells, tallies, edit @pasts.imagined, proof_only(aim))
  proof if is_ready {
    other_kept_cells_are_fresh(upto, real, view, asked, order, old self, @pasts.imagined)
  }

  @carried.follow_imagined_formulas(counterparts, order, @pasts)
}

// Replays the formulas after a statement, which in the changed past was `update`, with this survey.
fn Replay.keep_up(
  edit self,
  real: Standing,
  update: Statement,
  survey: Survey,
  asked: Demand,
  upto: ProofOnly<Upto>,
) {
  spec is_ready = upto.is_ready(real, update, survey, asked, old self)
  claim every number: Size {
    if (old @work).has(number) { @work.has(number) }
  }

  claim if is_ready and succeeds { upto.is_reached(asked, self) }
  claim if is_ready and succeeds { has_affected_formulas(@work, upto.moves) }
  claim if fails Conflict(conflict) {
    if is_ready { conflict.is_true_of(upto.moves.imagined) }
  }

  view = asked.outlook else {
    @formulas = []
    return
  }

  set_cells = update.targets(survey.selection.rows)
  proof if is_ready {
    doubts_can_be_tested(upto, real, update, survey, asked, self, view.value, set_cells)
  }

  order = @arrange(view.value, set_cells, proof_only(upto.moves.imagined))
  @work_out(real, view.value, asked, order, upto)
  note_formulas(edit @work, real, asked)
  proof if is_ready {
    noted_formulas_are_enough(upto, real, view.value, asked, order, @work)
  }
}

fn note_formula(edit work: Map<Size, Work>, found: Footprint, asked: Demand) {
  claim every number: Size {
    if (old work).has(number) { work.has(number) }
  }

  claim is_noted(work, found.keeper, found.covered, asked.cells)

  rows = found.rows_keeping(asked.cells)
  if rows.is_empty() { return }
  is_affected = asked.outlook is some(view) and view.reach.has_any(found.column(), rows)
  role: Role = if is_affected { :affected } else { :supplier }
  note(edit work, found.keeper.number, Region.of([found.column()], rows), role)
}

// Notes the cells that each formula, of either past, was replayed for.
fn note_formulas(edit work: Map<Size, Work>, real: Standing, asked: Demand) {
  claim every number: Size {
    if (old work).has(number) { work.has(number) }
  }

  claim are_real_noted(work, real.formulas, asked.cells)
  claim if asked.outlook is some(view) { are_scopes_noted(work, view.scopes, asked.cells) }

  if asked.cells.is_empty() { return }
  for done, each in real.formulas {
    invariant are_real_noted(work, real.formulas[..done], asked.cells)

    note_formula(edit work, each.footprint(), asked)
  }

  view = asked.outlook else return
  for done, scope in view.scopes {
    invariant are_scopes_noted(work, view.scopes[..done], asked.cells)

    note_formula(edit work, scope.footprint(), asked)
  }
}
