// The terms and lemmas behind the claims of outlook.stet.
part of outlook

// ## Scopes

pub spec fn is_traced(pasts: Pasts, reach: Region, all_rows: BitSet) -> Bool {
  pasts.differ_only_in(reach) and impact.spans(all_rows, pasts.real.row_count())
}

pub spec fn Scope.is_sure(self) -> Bool {
  every row: Int {
    not @covered.doubts.has(row) and every guess in @summed { not guess.doubts.has(row) }
  }
}

pub spec fn Scope.has_footprint(self, found: Footprint) -> Bool {
  found.keeper == @keeper
    and (every row: Int { found.covered.has(row) == @covered.has(row) })
    and every index, rows in found.summed, row: Int { rows.has(row) == @summed[index].has(row) }
}

pub proof fn sure_scope_is_on(scope: Scope, coverage: Coverage, sheet: Sheet) {
  require scope.knows(coverage), scope.is_sure(), coverage.is_on(sheet)
  claim scope.is_on(sheet)
}

proof fn unreached_twin_is_sure(scope: Scope, real: Coverage, reach: Region, pasts: Pasts) {
  require scope.knows(real), scope.is_sure(), real.is_on(pasts.real), pasts.differ_only_in(reach)
  require every column in real.keeper.rule.tested, row: Int { not reach.has(column, row) }
  claim scope.is_on(pasts.imagined)

  upkeep.untested_writes_keep_coverage(real, reach, pasts.imagined, pasts.real)
}

pub proof fn same_tests_keep_scope(scope: Scope, a: Sheet, b: Sheet) {
  require scope.is_on(a), keeping.selects_alike(scope.keeper.rule.value, a, b)
  claim scope.is_on(b)
}

pub proof fn scope_bounds_formula(scope: Scope, found: Footprint, sheet: Sheet) {
  require scope.is_on(sheet), scope.has_footprint(found)
  claim found.bounds(sheet)
}

// ## The reach

spec fn Scope.is_unsure_of(self, column: Int, row: Int) -> Bool {
  column == @keeper.rule.assignment.column
    and (@covered.doubts.has(row) or (@twin is none and @covered.known.rows.has(row)))
}

spec fn has_twin(scopes: [Scope], position: Int) -> Bool {
  any scope in scopes { scope.twin == position }
}

spec fn is_unsure(cells: Region, scopes: [Scope], real: Standing) -> Bool {
  every column: Size, row: Int {
    cells.has(column, row)
      == ((any scope in scopes { scope.is_unsure_of(column, row) })
        or any position, formula in real.formulas {
          not has_twin(scopes, position) and formula.keeps(column, row)
        })
  }
}

// If one of its sums has a doubt, the reach has all of its cells.
spec fn has_doubtful_cells(reach: Region, scope: Scope, found: Footprint) -> Bool {
  (every guess in scope.summed, row: Int { not guess.doubts.has(row) }) or every row: Int {
    if found.covered.has(row) { reach.has(found.keeper.rule.assignment.column, row) }
  }
}

spec fn is_advanced(
  reach: Region,
  before: Region,
  scopes: [Scope],
  footprints: [Footprint],
  real: Standing,
  unsure: Region,
) -> Bool {
  reach.includes(unsure)
    and footprints.size == scopes.size
    and (every column: Size, row: Int {
      if before.has(column, row) and not real.keeps(column, row) { reach.has(column, row) }
    })
    and (every column: Size, row: Int {
      if reach.has(column, row) {
        before.has(column, row)
          or unsure.has(column, row)
          or any each in footprints { each.keeps(column, row) }
      }
    })
    and every position, each in footprints {
      each.is_spread_in(reach) and has_doubtful_cells(reach, scopes[position], each)
    }
}

spec fn are_known(scopes: [Scope], real: Standing, moves: Moves) -> Bool {
  real.is_true_of(moves.real)
    and moves.imagined.base().has_shape_of(moves.real.base())
    and are_scopes_of(scopes, moves.imagined.keepers, moves.imagined.base())
    and every scope in scopes { scope.has_twin_in(real) }
}

spec fn are_found(scopes: [Scope], footprints: [Footprint], real: Standing, moves: Moves) -> Bool {
  are_known(scopes, real, moves)
    and footprints.size == scopes.size
    and every position, scope in scopes { scope.has_footprint(footprints[position]) }
}

proof fn sure_cells_are_kept(scopes: [Scope], unsure: Region, real: Standing, moves: Moves) {
  require are_known(scopes, real, moves), is_unsure(unsure, scopes, real)
  claim every column: Size, row: Int {
    if real.keeps(column, row) and not unsure.has(column, row) {
      keeping.is_kept(moves.imagined.keepers, moves.imagined.base(), column, row)
    }
  }

  prove every position, formula in real.formulas, column: Size, row: Int {
    if formula.keeps(column, row) and not unsure.has(column, row) {
      keeping.is_kept(moves.imagined.keepers, moves.imagined.base(), column, row)
    }
  } by {
    prove has_twin(scopes, position)
  }
}

proof fn unreached_cell_carries_over(
  scope: Scope,
  found: Footprint,
  twin: Coverage,
  base: Sheet,
  known: Sheet,
  reach: Region,
  row: Size,
) {
  require scope.is_on(base),
    scope.has_footprint(found),
    scope.knows(twin),
    base.row_count() == known.row_count()

  spec made = scope.keeper.rule.value

  require twin.is_on(known), keeping.is_kept_up(made, known)
  require found.is_spread_in(reach), has_doubtful_cells(reach, scope, found)
  require keeping.admits(made.filter, base, row), not reach.has(made.assignment.column, row)
  require not scope.covered.doubts.has(row)

  claim keeping.is_fresh(made, known, row) and keeping.is_sheltered(made, base, known, row, reach)
}

proof fn unreached_cells_carry_over(
  scopes: [Scope],
  footprints: [Footprint],
  unsure: Region,
  before: Region,
  reach: Region,
  real: Standing,
  moves: Moves,
) {
  require are_found(scopes, footprints, real, moves), moves.bases().differ_only_in(before)
  require is_unsure(unsure, scopes, real),
    is_advanced(reach, before, scopes, footprints, real, unsure)
  claim keeping.carries_over(
    moves.imagined.keepers,
    moves.imagined.base(),
    moves.real.after(),
    reach,
  )

  (keepers, base, known) = (moves.imagined.keepers, moves.imagined.base(), moves.real.after())
  sure_cells_are_kept(scopes, unsure, real, moves)
  upkeep.logged_cells_are_kept(real, moves.real)
  keeping.settled_solves(moves.real.keepers, moves.real.base(), real.order)

  prove every position, keeper in keepers, row in 0..base.row_count() {
    if keeping.admits(keeper.rule.filter, base, row)
        and not reach.has(keeper.rule.assignment.column, row) {
      keeping.is_fresh(keeper.rule.value, known, row)
        and keeping.is_sheltered(keeper.rule.value, base, known, row, reach)
    }
  } by {
    scope = scopes[position]
    prove scope.keeper == keeper and scope.is_on(base) and scope.has_twin_in(real)
    prove not scope.is_unsure_of(keeper.rule.assignment.column, row)
    if scope.twin is some(twin) {
      unreached_cell_carries_over(
        scope,
        footprints[position],
        real.formulas[twin],
        base,
        known,
        reach,
        row,
      )
    }
  }
}

proof fn reach_is_on_sheet(
  scopes: [Scope],
  footprints: [Footprint],
  unsure: Region,
  before: Region,
  reach: Region,
  real: Standing,
  moves: Moves,
) {
  require are_found(scopes, footprints, real, moves), moves.bases().differ_only_in(before)
  require is_unsure(unsure, scopes, real),
    is_advanced(reach, before, scopes, footprints, real, unsure)
  claim reach.is_within(moves.imagined.base().row_count())

  base = moves.imagined.base()
  prove every scope in scopes, row: Int {
    if scope.covered.has(row) { 0 <= row < base.row_count() }
  }

  prove every formula in real.formulas { refresh.is_on_sheet(formula.covered.rows, base) }
  prove unsure.is_within(base.row_count())
}

// ## What's stirred

spec fn Turn.has_stirred(self, stirred: Region, each: Footprint) -> Bool {
  footprint.is_stirred_in(
    each.keeper.rule.value,
    each.covered,
    stirred,
    @written,
    each.keeper.number == @number,
  )
}

proof fn unstirred_cells_carry_over(
  turn: Turn,
  scopes: [Scope],
  footprints: [Footprint],
  stirred: Region,
  moves: Moves,
) {
  require are_found(scopes, footprints, turn.real, moves), stirred.includes(turn.written)
  require footprint.differ_only_in(turn.written, moves.imagined.base(), moves.imagined.before)
  require every each in footprints {
    turn.has_stirred(stirred, each) and each.is_spread_in(stirred)
  }

  require every keeper in moves.imagined.keepers {
    keeper.number == turn.number or keeping.is_kept_up(keeper.rule.value, moves.imagined.before)
  }

  claim keeping.carries_over(
    moves.imagined.keepers,
    moves.imagined.base(),
    moves.imagined.before,
    stirred,
  )

  prove every position, each in footprints {
    each.keeper == moves.imagined.keepers[position]
      and each.bounds(moves.imagined.base())
      and each.is_calm_outside(stirred, turn.written, moves.imagined.before)
  } by {
    scope_bounds_formula(scopes[position], each, moves.imagined.base())
  }

  footprint.calm_cells_carry_over(footprints, moves.imagined, turn.written, stirred)
}

// ## Once the formulas have run

// If the changed past's formulas have an order, the reach has every difference that they leave, and
// the scopes still hold.
pub proof fn outlook_holds(view: Outlook, real: Standing, moves: Moves, order: [Size]) {
  require view.is_right(real, moves)
  require keeping.is_arranged(moves.imagined.keepers, moves.imagined.base(), order)
  claim moves.after().differ_only_in(view.reach)
  claim are_scopes_of(view.scopes, moves.imagined.keepers, moves.imagined.after())

  (keepers, base) = (moves.imagined.keepers, moves.imagined.base())
  keeping.known_cells_carry_over(keepers, base, order, moves.real.after(), view.reach)
  keeping.settled_solves(keepers, base, order)
  prove every position, scope in view.scopes { scope.is_on(moves.imagined.after()) } by {
    prove scope.keeper == keepers[position]
    same_tests_keep_scope(scope, base, moves.imagined.after())
  }
}

pub proof fn outlook_holds_if_settled(view: Outlook, real: Standing, moves: Moves) {
  require view.is_right(real, moves), moves.imagined.can_settle()
  claim moves.after().differ_only_in(view.reach)
  claim are_scopes_of(view.scopes, moves.imagined.keepers, moves.imagined.after())

  prove every order: List<Size> {
    if keeping.is_arranged(moves.imagined.keepers, moves.imagined.base(), order) {
      moves.after().differ_only_in(view.reach)
        and are_scopes_of(view.scopes, moves.imagined.keepers, moves.imagined.after())
    }
  } by {
    outlook_holds(view, real, moves, order)
  }
}
