// The terms and lemmas behind the claims of replay_formulas.stet.
part of replay

// ## The real past

spec fn can_redo(real: Standing, asked: Demand, inputs: Region, sheet: Sheet, move: Move) -> Bool {
  real.is_true_of(move)
    and asked.is_enough(real, inputs)
    and sheet.agrees_on(move.base(), inputs)
    and if asked.outlook is some(view) { view.stirred.includes(real.stirred) }
}

proof fn real_past_lacks_only_cells(
  real: Standing,
  asked: Demand,
  inputs: Region,
  sheet: Sheet,
  move: Move,
) {
  require can_redo(real, asked, inputs, sheet, move)
  claim Aim { move, wanted: asked.wanted }.lacks_only(asked.cells, sheet)

  upkeep.logged_cells_are_kept(real, move)
  keeping.settled_solves(move.keepers, move.base(), real.order)
}

spec fn are_logged(tallies: [Tally], totals: [i128]) -> Bool {
  tallies.size == totals.size and every index, tally in tallies {
    tally.rest == totals[index] and every row: Int { not tally.rows.has(row) }
  }
}

proof fn logged_totals_are_enough(
  real: Standing,
  asked: Demand,
  footprints: [Footprint],
  tallies: [List<Tally>],
  sheet: Sheet,
  move: Move,
) {
  spec aim = Aim { move, wanted: asked.wanted }

  require real.is_true_of(move), aim.lacks_only(asked.cells, sheet)
  require every each in real.formulas { demand.supplies_real(asked.wanted, asked.cells, each) }
  require upkeep.are_found_for(move, real.formulas, footprints), tallies.size == real.totals.size
  require every position, totals in real.totals { are_logged(tallies[position], totals) }

  claim aim.is_ready(footprints, real.order, asked.cells, tallies, sheet)

  upkeep.footprints_are_on_base(real.formulas, footprints, move)
}

// ## The rows that the changed past's formulas cover

// The rows have the filter's answer for this one, on which it has no fault.
spec fn is_tested_at(row: Int, rows: BitSet, filter: Filter, sheet: Sheet) -> Bool {
  rows.has(row) == keeping.admits(filter, sheet, row)
    and not (0 <= row < sheet.row_count() and filter.fails_on(sheet, row, []))
}

spec fn is_tested(rows: BitSet, filter: Filter, sheet: Sheet) -> Bool {
  every row: Int { is_tested_at(row, rows, filter, sheet) }
}

spec fn is_tested_outside(among: BitSet, rows: BitSet, filter: Filter, sheet: Sheet) -> Bool {
  every row: Int { among.has(row) or is_tested_at(row, rows, filter, sheet) }
}

spec fn is_tested_on(each: Footprint, sheet: Sheet) -> Bool {
  is_tested(each.covered, each.keeper.rule.filter, sheet)
    and every index, sum in each.keeper.rule.sums {
      is_tested(each.summed[index], sum.filter, sheet)
    }
}

spec fn are_tested_on(footprints: [Footprint], sheet: Sheet) -> Bool {
  every each in footprints { is_tested_on(each, sheet) }
}

spec fn is_right_outside(among: BitSet, each: Footprint, scope: Scope, sheet: Sheet) -> Bool {
  each.keeper == scope.keeper
    and is_tested_outside(among, each.covered, each.keeper.rule.filter, sheet)
    and every index, sum in each.keeper.rule.sums {
      is_tested_outside(among, each.summed[index], sum.filter, sheet)
    }
}

// The guess is right, and the partial sheet settles its doubts as the whole one does.
spec fn can_test(guess: Guess, filter: Filter, sheet: Sheet, whole: Sheet) -> Bool {
  guess.is_right(filter, whole) and every row: Int {
    if guess.doubts.has(row) { keeping.tests_row_alike(filter, sheet, whole, row) }
  }
}

spec fn can_test_all(scope: Scope, sheet: Sheet, whole: Sheet) -> Bool {
  sheet.row_count() == whole.row_count()
    and can_test(scope.covered, scope.keeper.rule.filter, sheet, whole)
    and every index, sum in scope.keeper.rule.sums {
      can_test(scope.summed[index], sum.filter, sheet, whole)
    }
}

spec fn can_resolve(earlier: [Footprint], written: Region, move: Move) -> Bool {
  are_tested_on(earlier, move.before)
    and footprint.differ_only_in(written, move.base(), move.before)
}

proof fn unwritten_rows_stay_tested(
  each: Footprint,
  scope: Scope,
  among: BitSet,
  written: Region,
  move: Move,
) {
  require each.keeper == scope.keeper, is_tested_on(each, move.before)
  require footprint.differ_only_in(written, move.base(), move.before)
  require every column in each.keeper.rule.tested, row: Int {
    if written.has(column, row) { among.has(row) }
  }

  claim is_right_outside(among, each, scope, move.base())

  prove every row in 0..move.before.row_count() {
    if not among.has(row) {
      keeping.tests_alike(each.keeper.rule.value, move.before, move.base(), row)
    }
  } by {
    keeping.rule_tests_alike(each.keeper.rule.value, move.before, move.base(), row)
  }
}

spec fn can_arrange(state: Replay, view: Outlook, set_cells: Region, move: Move) -> Bool {
  can_resolve(state.formulas, view.written, move)
    and (every column: Size, row: Int { set_cells.has(column, row) == move.sets(column, row) })
    and view.scopes.size == move.keepers.size
    and every position, scope in view.scopes {
      scope.keeper == move.keepers[position]
        and can_test_all(scope, state.pasts.imagined, move.base())
    }
}

spec fn are_arranged(footprints: [Footprint], order: [Size], move: Move) -> Bool {
  footprint.are_on(footprints, move.keepers, move.base())
    and are_tested_on(footprints, move.base())
    and keeping.is_arranged(move.keepers, move.base(), order)
    and move.is_clear()
    and move.has_order()
}

proof fn tested_footprints_are_of(move: Move, footprints: [Footprint], set_cells: Region) {
  require footprints.size == move.keepers.size
  require every position, each in footprints {
    each.keeper == move.keepers[position] and is_tested_on(each, move.base())
  }

  require every column: Size, row: Int { set_cells.has(column, row) == move.sets(column, row) }
  claim footprint.are_of(footprints, set_cells, move)
}

// ## The changed past's totals

// The twin's logged selection and total are the sum's on the real sheet.
spec fn is_logged_sum(
  real: Standing,
  position: Size,
  index: Size,
  guess: Guess,
  sum: Sum,
  sheet: Sheet,
) -> Bool {
  real.formulas.get(position)?.summed.get(index) is some(logged)
    and real.totals.get(position)?.get(index) is some(total)
    and identical(logged, guess.known)
    and footprint.is_selected(logged.rows, sum.filter, sheet)
    and total == semantics.total_of(sum, sheet)
}

spec fn can_tally(
  scope: Scope,
  index: Size,
  summed: BitSet,
  reach: Region,
  real: Standing,
  sheet: Sheet,
  whole: Pasts,
) -> Bool {
  sum = scope.keeper.rule.sums.get(index) else return false
  whole.differ_only_in(reach)
    and sheet.row_count() == whole.real.row_count()
    and footprint.is_selected(summed, sum.filter, whole.imagined)
    and scope.summed[index].is_right(sum.filter, whole.imagined)
    and (every row in 0..whole.real.row_count() {
      if demand.is_term(scope, index, reach, row) {
        sheet.cell(sum.column, row) == whole.real.cell(sum.column, row)
      }
    })
    and if scope.twin is some(position) {
      is_logged_sum(real, position, index, scope.summed[index], sum, whole.real)
    }
}

spec fn is_tally_for(
  tally: Tally,
  scope: Scope,
  index: Size,
  summed: BitSet,
  reach: Region,
  whole: Sheet,
) -> Bool {
  scope.keeper.rule.sums.get(index) is some(sum)
    and tally.finds(sum, summed, whole)
    and every row: Int {
      if tally.rows.has(row) { demand.is_term(scope, index, reach, row) }
    }
}

spec fn share_in(rows: BitSet, sheet: Sheet, column: Size, row: Int) -> Int {
  if rows.has(row) { sheet.cell(column, row) } else { 0 }
}

proof fn same_rests_add_up(
  sum: Sum,
  whole: Pasts,
  sheet: Sheet,
  real_rows: BitSet,
  rows: BitSet,
  count: Size,
) {
  require every row in 0..count {
    sum.share(whole.real, row) - share_in(real_rows, sheet, sum.column, row)
      == sum.share(whole.imagined, row) - share_in(rows, whole.imagined, sum.column, row)
  }

  claim range_list(0, count).sum(row => sum.share(whole.real, row))
      - range_list(0, count)
        .sum(row => if real_rows.has(row) { sheet.cell(sum.column, row) } else { 0 })
    == range_list(0, count).sum(row => sum.share(whole.imagined, row))
      - range_list(0, count)
        .sum(row => if rows.has(row) { whole.imagined.cell(sum.column, row) } else { 0 })
  decreases count

  if count > 0 {
    same_rests_add_up(sum, whole, sheet, real_rows, rows, count - 1)
  }
}

proof fn other_terms_are_logged(
  scope: Scope,
  index: Size,
  summed: BitSet,
  reach: Region,
  real: Standing,
  sheet: Sheet,
  whole: Pasts,
  real_rows: BitSet,
  rows: BitSet,
) {
  require can_tally(scope, index, summed, reach, real, sheet, whole), scope.twin is not none
  require every row: Int {
    rows.has(row) == (demand.is_term(scope, index, reach, row) and summed.has(row))
      and real_rows.has(row)
        == (demand.is_term(scope, index, reach, row) and scope.summed[index].known.rows.has(row))
  }

  spec sum = scope.keeper.rule.sums[index]
  claim semantics.total_of(sum, whole.real) - refresh.part_of(sheet, sum.column, real_rows)
    == semantics.total_of(sum, whole.imagined) - refresh.part_of(whole.imagined, sum.column, rows)

  same_rests_add_up(sum, whole, sheet, real_rows, rows, whole.real.row_count())
}

spec fn can_tally_all(
  scope: Scope,
  found: Footprint,
  asked: Demand,
  reach: Region,
  real: Standing,
  sheet: Sheet,
  moves: Moves,
) -> Bool {
  found.keeper == scope.keeper
    and found.is_on(moves.imagined.after())
    and scope.is_on(moves.imagined.after())
    and scope.has_twin_in(real)
    and real.is_true_of(moves.real)
    and moves.after().differ_only_in(reach)
    and sheet.agrees_on(moves.real.after(), asked.wanted)
    and demand.supplies_scope(asked.wanted, asked.cells, scope, reach)
}

proof fn each_sum_can_be_tallied(
  scope: Scope,
  found: Footprint,
  asked: Demand,
  reach: Region,
  real: Standing,
  sheet: Sheet,
  moves: Moves,
) {
  require can_tally_all(scope, found, asked, reach, real, sheet, moves)
  require any row: Int {
    found.covered.has(row) and asked.cells.has(found.keeper.rule.assignment.column, row)
  }

  claim every index, summed in found.summed {
    can_tally(scope, index, summed, reach, real, sheet, moves.after())
  }

  prove every row: Int {
    if found.covered.has(row) { scope.covered.has(row) }
  }

  prove every index, summed in found.summed {
    can_tally(scope, index, summed, reach, real, sheet, moves.after())
  } by {
    sum = scope.keeper.rule.sums[index]
    prove every row: Int {
      if demand.is_term(scope, index, reach, row) { asked.wanted.has(sum.column, row) }
    }

    if scope.twin is some(position) { prove real.formulas[position].is_on(moves.real.after()) }
  }
}

proof fn tallies_are_enough(
  scope: Scope,
  found: Footprint,
  asked: Demand,
  reach: Region,
  real: Standing,
  sheet: Sheet,
  moves: Moves,
  tallies: [Tally],
) {
  require can_tally_all(scope, found, asked, reach, real, sheet, moves),
    tallies.size == found.summed.size
  require every index, tally in tallies {
    is_tally_for(tally, scope, index, found.summed[index], reach, moves.imagined.after())
  }

  spec aim = Aim { move: moves.imagined, wanted: asked.wanted }
  claim aim.supplies_all(found, tallies, asked.cells)
}

// ## Both pasts

// A statement in a full replay of both pasts, and the cells that the partial ones have up to date
// once it has set its own.
spec data Upto { moves: Moves, inputs: Region }

spec fn Upto.has_inputs(self, real: Standing, asked: Demand, state: Replay) -> Bool {
  real.is_true_of(@moves.real)
    and asked.is_enough(real, @inputs)
    and state.pasts.agree_on(@moves.bases(), @inputs)
}

spec fn Upto.is_ready(
  self,
  real: Standing,
  update: Statement,
  survey: Survey,
  asked: Demand,
  state: Replay,
) -> Bool {
  @has_inputs(real, asked, state)
    and outlook.foresees(asked.outlook, real, @moves)
    and identical(update, @moves.imagined.update)
    and semantics.is_outcome(survey, update, @moves.imagined.before)
    and are_tested_on(state.formulas, @moves.imagined.before)
}

spec fn Upto.can_work_out(
  self,
  real: Standing,
  view: Outlook,
  asked: Demand,
  order: [Size],
  state: Replay,
) -> Bool {
  @has_inputs(real, asked, state)
    and asked.outlook is some(same)
    and identical(same.value, view)
    and view.is_right(real, @moves)
    and are_arranged(state.formulas, order, @moves.imagined)
}

// The changed past's formulas allow the statement, and the wanted cells are up to date in both
// pasts.
spec fn Upto.is_reached(self, asked: Demand, state: Replay) -> Bool {
  @moves.imagined.can_settle()
    and state.pasts.agree_on(@moves.after(), asked.wanted)
    and footprint.are_on(state.formulas, @moves.imagined.keepers, @moves.imagined.after())
    and are_tested_on(state.formulas, @moves.imagined.after())
}

proof fn doubt_can_be_tested(
  guess: Guess,
  filter: Filter,
  inputs: Region,
  sheet: Sheet,
  whole: Sheet,
) {
  require guess.is_right(filter, whole),
    demand.has_tested(inputs, guess, filter),
    sheet.agrees_on(whole, inputs)
  claim can_test(guess, filter, sheet, whole)

  prove every row: Int {
    if guess.doubts.has(row) { keeping.tests_row_alike(filter, sheet, whole, row) }
  } by {
    same_inputs_give_same_test(filter, row, sheet, whole, [])
  }
}

proof fn doubts_can_be_tested(
  upto: Upto,
  real: Standing,
  update: Statement,
  survey: Survey,
  asked: Demand,
  state: Replay,
  view: Outlook,
  set_cells: Region,
) {
  require upto.is_ready(real, update, survey, asked, state),
    asked.outlook is some(same) and identical(same.value, view)
  require every column: Size, row: Int {
    set_cells.has(column, row) == (update.sets(column) and survey.selection.rows.has(row))
  }

  claim can_arrange(state, view, set_cells, upto.moves.imagined)

  (sheet, base) = (state.pasts.imagined, upto.moves.imagined.base())
  prove every scope in view.scopes { can_test_all(scope, sheet, base) } by {
    doubt_can_be_tested(scope.covered, scope.keeper.rule.filter, upto.inputs, sheet, base)
  }
}

proof fn each_formula_can_be_tallied(
  upto: Upto,
  real: Standing,
  view: Outlook,
  asked: Demand,
  order: [Size],
  state: Replay,
  sheet: Sheet,
) {
  require upto.can_work_out(real, view, asked, order, state),
    sheet.agrees_on(upto.moves.real.after(), asked.wanted)
  claim view.scopes.size == state.formulas.size and every position, each in state.formulas {
    can_tally_all(view.scopes[position], each, asked, view.reach, real, sheet, upto.moves)
  }

  move = upto.moves.imagined
  outlook.outlook_holds(view, real, upto.moves, order)
  keeping.settled_solves(move.keepers, move.base(), order)
  prove every position, each in state.formulas {
    can_tally_all(view.scopes[position], each, asked, view.reach, real, sheet, upto.moves)
  } by {
    footprint.same_tests_keep_footprint(each, move.base(), move.after())
  }
}

proof fn changed_past_lacks_only_cells(
  upto: Upto,
  real: Standing,
  view: Outlook,
  asked: Demand,
  order: [Size],
  state: Replay,
) {
  require upto.can_work_out(real, view, asked, order, state)
  claim Aim { move: upto.moves.imagined, wanted: asked.wanted }.lacks_only(
    asked.cells, state.pasts.imagined,
  )

  move = upto.moves.imagined
  keeping.settled_solves(move.keepers, move.base(), order)
  keeping.known_cells_carry_over(move.keepers, move.base(), order, move.before, view.stirred)
  prove footprint.differ_only_in(view.stirred, move.after(), move.base())
}

proof fn same_tests_keep_tested(each: Footprint, a: Sheet, b: Sheet) {
  require is_tested_on(each, a), keeping.selects_alike(each.keeper.rule.value, a, b)
  claim is_tested_on(each, b)
}

// A kept cell that wasn't worked out is as it was before the statement, or as it really is.
proof fn other_kept_cells_are_fresh(
  upto: Upto,
  real: Standing,
  view: Outlook,
  asked: Demand,
  order: [Size],
  state: Replay,
  sheet: Sheet,
) {
  spec move = upto.moves.imagined

  require upto.can_work_out(real, view, asked, order, state),
    Aim { move, wanted: asked.wanted }.is_met(asked.cells, sheet)

  claim move.can_settle()
    and are_tested_on(state.formulas, move.after())
    and sheet.agrees_on(move.after(), asked.wanted)

  keeping.settled_solves(move.keepers, move.base(), order)
  keeping.known_cells_carry_over(move.keepers, move.base(), order, move.before, view.stirred)
  keeping.known_cells_carry_over(
    move.keepers,
    move.base(),
    order,
    upto.moves.real.after(),
    view.reach,
  )
  prove every keeper in move.keepers { keeping.is_kept_up(keeper.rule.value, move.after()) }

  prove every position, each in state.formulas { is_tested_on(each, move.after()) } by {
    prove each.keeper == move.keepers[position]
    same_tests_keep_tested(each, move.base(), move.after())
  }
}

// ## The formulas that are skipped

spec fn is_noted(work: Map<Size, Work>, keeper: Keeper, rows: BitSet, cells: Region) -> Bool {
  work.has(keeper.number) or every row: Int {
    not (rows.has(row) and cells.has(keeper.rule.assignment.column, row))
  }
}

spec fn are_real_noted(work: Map<Size, Work>, formulas: [Coverage], cells: Region) -> Bool {
  every each in formulas { is_noted(work, each.keeper, each.covered.rows, cells) }
}

spec fn are_scopes_noted(work: Map<Size, Work>, scopes: [Scope], cells: Region) -> Bool {
  every scope in scopes {
    is_noted(work, scope.keeper, scope.covered.known.rows, cells)
      and is_noted(work, scope.keeper, scope.covered.doubts, cells)
  }
}

proof fn noted_formulas_are_enough(
  upto: Upto,
  real: Standing,
  view: Outlook,
  asked: Demand,
  order: [Size],
  work: Map<Size, Work>,
) {
  spec (moves, move) = (upto.moves, upto.moves.imagined)

  require real.is_true_of(moves.real),
    asked.is_enough(real, upto.inputs),
    view.is_right(real, moves)
  require asked.outlook is some(same) and identical(same.value, view)
  require keeping.is_arranged(move.keepers, move.base(), order)
  require are_real_noted(work, real.formulas, asked.cells),
    are_scopes_noted(work, view.scopes, asked.cells)

  claim has_affected_formulas(work, moves)

  outlook.outlook_holds(view, real, moves, order)
  keeping.known_cells_carry_over(move.keepers, move.base(), order, move.before, view.stirred)
  prove footprint.differ_only_in(view.stirred, move.after(), move.base())
  prove footprint.differ_only_in(view.stirred, moves.real.after(), moves.real.base())
  prove every position, keeper in moves.real.keepers {
    has_if_affected(work, keeper, moves.real.base(), moves)
  } by {
    upkeep.found_rows_are_selected(
      real.formulas[position].covered.value,
      keeper.rule.filter,
      moves.real.base(),
    )
  }

  prove every position, keeper in move.keepers {
    has_if_affected(work, keeper, move.base(), moves)
  } by {
    prove view.scopes[position].keeper == keeper
      and view.scopes[position].covered.is_right(keeper.rule.filter, move.base())
  }
}
