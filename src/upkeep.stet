// Runs a statement on the whole budget, and then brings the kept cells up to date.
part proofs/upkeep

import ./filter { Filter, RowFault, Selection }
import ./footprint { Conflict, Footprint }
import ./keeping { Move }
import ./refresh { Aim, Tally }
import ./region { Region }
import ./rule { Keeper }
import ./semantics
import ./sheet { Sheet }
import ./statement { Statement, Survey }

// What a formula's conditions select. Few statements change that, so many share each selection.
pub data Coverage { keeper: Keeper, covered: Frozen<Selection>, summed: List<Frozen<Selection>> }
  where summed.size == keeper.rule.sums.size

// The formulas that stand after a statement, from the oldest, and the `totals` of each one's sums.
// `order` has their positions, with each after those that feed it. Bringing them up to date changed
// no cell outside `stirred`.
pub data Standing {
  formulas: List<Coverage> = [],
  totals: List<List<i128>> = [],
  order: List<Size> = [],
  stirred: Region = Region(),
}

// It's what the filter finds on this sheet, where that has no fault.
pub spec fn is_found_by(selection: Selection, filter: Filter, sheet: Sheet) -> Bool {
  refresh.is_on_sheet(selection.rows, sheet) and every row in 0..sheet.row_count() {
    selection.records(filter, sheet, row, []) and not filter.fails_on(sheet, row, [])
  }
}

pub spec fn Coverage.is_on(self, sheet: Sheet) -> Bool {
  is_found_by(@covered.value, @keeper.rule.filter, sheet)
    and every index, sum in @keeper.rule.sums {
      is_found_by(@summed[index].value, sum.filter, sheet)
    }
}

// Each formula has the selections that it finds on this sheet, where none of its cells is stale.
pub spec fn Standing.is_left_on(self, sheet: Sheet) -> Bool {
  every each in @formulas {
    each.is_on(sheet) and keeping.is_kept_up(each.keeper.rule.value, sheet)
  }
}

// The formulas allow the move, and this is what a full run of it finds.
pub spec fn Standing.is_true_of(self, move: Move) -> Bool {
  move.can_settle()
    and keeping.is_arranged(move.keepers, move.base(), @order)
    and @is_left_on(move.after())
    and footprint.differ_only_in(@stirred, move.after(), move.base())
    and @formulas.size == @totals.size == move.keepers.size
    and every position, each in @formulas {
      each.keeper == move.keepers[position]
        and each.is_on(move.base())
        and @totals[position] == keeping.totals_of(each.keeper.rule.value, move.after())
    }
}

pub spec fn Coverage.has_footprint(self, found: Footprint) -> Bool {
  found.keeper == @keeper
    and identical(found.covered, @covered.rows)
    and every index, rows in found.summed { identical(rows, @summed[index].rows) }
}

pub fn Coverage.footprint(self) -> Footprint {
  claim @has_footprint(result)

  Footprint { keeper: @keeper, covered: @covered.rows, summed: @summed.map(each => copy each.rows) }
}

pub fn Standing.footprints(self) -> List<Footprint> {
  claim result.size == @formulas.size
    and every position, each in @formulas { each.has_footprint(result[position]) }

  @formulas.map(each => each.footprint())
}

pub fn Standing.keepers(self) -> List<Keeper> { @formulas.map(each => copy each.keeper) }

pub spec fn Coverage.keeps(self, column: Int, row: Int) -> Bool {
  column == @keeper.rule.assignment.column and @covered.rows.has(row)
}

pub spec fn Standing.keeps(self, column: Int, row: Int) -> Bool {
  any each in @formulas { each.keeps(column, row) }
}

pub fn Standing.kept_cells(self) -> Region {
  claim every column: Size, row: Int { result.has(column, row) == @keeps(column, row) }

  var cells = Region()
  for done, formula in @formulas {
    invariant every column: Size, row: Int {
      cells.has(column, row) == any earlier in @formulas[..done] { earlier.keeps(column, row) }
    }

    cells.add([formula.keeper.rule.column()], formula.covered.rows)
  }

  cells
}

pub fn Standing.coverage_of(self, number: Size) -> read Coverage? {
  @formulas.first_where(each => each.keeper.number == number)
}

// A condition of the formula has a fault on the row that's named.
pub spec fn is_failed_test(conflict: Conflict, keeper: Keeper, sheet: Sheet) -> Bool {
  conflict.number == keeper.number
    and conflict.trouble is :fault(_)
    and keeping.test_fails_on(keeper.rule.value, sheet, conflict.row)
}

fn tested(filter: Filter, sheet: Sheet) -> Frozen<Selection> {
  claim if succeeds { is_found_by(result.value, filter, sheet) }
  claim if fails RowFault(fault) {
    fault.row < sheet.row_count() and filter.fails_on(sheet, fault.row, [])
  }

  Frozen.of(filter.select(sheet, sheet.all_rows(), []))
}

// Tests the formula's conditions on every row.
pub fn cover(keeper: Keeper, sheet: Sheet) -> Coverage {
  claim if succeeds { result.keeper == keeper and result.is_on(sheet) }
  claim if fails Conflict(conflict) { is_failed_test(conflict, keeper, sheet) }

  Coverage {
    keeper,
    summed: keeper.rule.sums.map(sum => tested(sum.filter, sheet)),
    covered: tested(keeper.rule.filter, sheet),
  } catch RowFault(failure) {
    fail footprint.fault_in(keeper, failure)
  }
}

fn retested(
  filter: Filter,
  earlier: Frozen<Selection>,
  sheet: Sheet,
  written: Region,
  before: ProofOnly<Sheet>,
) -> Frozen<Selection> {
  spec is_ready = is_found_by(earlier.value, filter, before) and has_written(written, sheet, before)
  claim if is_ready and succeeds { is_found_by(result.value, filter, sheet) }
  claim if fails RowFault(fault) {
    if is_ready {
      fault.row < sheet.row_count() and filter.fails_on(sheet, fault.row, [])
    }
  }

  rows = written.rows_in(filter.columns())
  prove if is_ready {
    every row in 0..sheet.row_count() {
      rows.has(row) or keeping.tests_row_alike(filter, sheet, before, row)
    }
  } by {
    footprint.unwritten_rows_test_alike(filter, written, sheet, before)
  }

  if rows.is_empty() { return earlier }
  var selection = copy earlier.value
  filter.retest(edit selection, sheet, rows, [])

  Frozen.of(selection)
}

// Tests its conditions again wherever they read a cell that has been written.
fn Coverage.after(self, sheet: Sheet, written: Region, before: ProofOnly<Sheet>) -> Coverage {
  spec is_ready = @is_on(before) and has_written(written, sheet, before)
  claim if succeeds {
    result.keeper == @keeper and if is_ready { result.is_on(sheet) }
  }

  claim if fails Conflict(conflict) {
    if is_ready { is_failed_test(conflict, @keeper, sheet) }
  }

  if not @keeper.rule.tests_any(written) {
    proof if is_ready { untested_writes_keep_coverage(self, written, sheet, before) }
    return self
  }

  Coverage {
    keeper: @keeper,
    summed: List.filled_by(@summed.size, index => {
      retested(@keeper.rule.sums[index].filter, @summed[index], sheet, written, before)
    }),
    covered: retested(@keeper.rule.filter, @covered, sheet, written, before),
  } catch RowFault(failure) {
    fail footprint.fault_in(@keeper, failure)
  }
}

// Finds the rows that each formula covers now, and stirs the cells that it may have to work out.
// `earlier` has formulas that were up to date before `written` was set. Any other is worked out
// anew.
fn cover_all(
  keepers: [Keeper],
  earlier: Standing,
  sheet: Sheet,
  written: Region,
  edit stirred: Region,
  before: ProofOnly<Sheet>,
) -> List<Coverage> {
  spec is_ready = earlier.is_left_on(before) and has_written(written, sheet, before)
  claim stirred.includes(old stirred)
  claim if is_ready and succeeds {
    result.size == keepers.size and every position, each in result {
      each.keeper == keepers[position]
        and each.is_on(sheet)
        and each.is_calm_outside(stirred, written, before)
    }
  }

  claim if fails Conflict(conflict) {
    if is_ready {
      any keeper in keepers { is_failed_test(conflict, keeper, sheet) }
    }
  }

  var formulas = List<Coverage>()
  for keeper in keepers {
    known = earlier.formulas.first_where(each => each.keeper == keeper)
    coverage = if known is some(last) {
      last.after(sheet, written, before)
    } else {
      cover(keeper, sheet)
    }

    coverage.footprint().stir(written, known is none, edit stirred)
    formulas.push(coverage)
  }

  formulas
}

fn totals_on(sheet: Sheet, found: Footprint) -> List<i128> {
  claim if found.is_on(sheet) { result == keeping.totals_of(found.keeper.rule.value, sheet) }

  sums = found.keeper.rule.sums
  prove every index, sum in sums {
    if found.is_on(sheet) {
      refresh.part_of(sheet, sum.column, found.summed[index]) == semantics.total_of(sum, sheet)
    }
  } by {
    refresh.selected_rows_make_total(sum, found.summed[index], sheet)
  }

  List.filled_by(sums.size, index => refresh.add_up(sheet, sums[index].column, found.summed[index]))
}

// Brings the kept cells up to date, once the statement has set the `written` ones.
fn settle(
  keepers: [Keeper],
  earlier: Standing,
  written: Region,
  edit sheet: Sheet,
  move: ProofOnly<Move>,
) -> Standing {
  spec is_ready = earlier.is_left_on(move.before) and is_made(move, keepers, written, old sheet)
  claim if is_ready and succeeds { sheet == move.after() and result.is_true_of(move) }
  claim if fails Conflict(conflict) {
    if is_ready { conflict.is_true_of(move) }
  }

  var stirred = copy written
  formulas = cover_all(keepers, earlier, sheet, written, edit stirred, proof_only(move.before))
  footprints = formulas.map(each => each.footprint())
  spec first_stirred = stirred
  proof if is_ready { footprints_are_of_move(formulas, footprints, written, move) }

  order = footprint.arrange(footprints, written) catch conflict {
    proof if is_ready {
      footprint.refusal_is_right(conflict, footprints, written, move)
    }

    fail conflict
  }

  footprint.spread(footprints, edit stirred)
  proof if is_ready {
    footprint.order_is_right(footprints, written, order, move)
    unstirred_cells_are_right(formulas, footprints, order, written, first_stirred, stirred, move)
  }

  tallies = footprints.map(each => each.summed.map(rows => Tally { rest: 0, rows }))
  proof if is_ready {
    whole_sums_are_enough(footprints, tallies, order, stirred, move)
  }

  refresh.work_out(
    footprints,
    order,
    stirred,
    tallies,
    edit sheet,
    proof_only(Aim { move, wanted: none }),
  )
  proof if is_ready {
    all_is_settled(formulas, footprints, order, stirred, sheet, move)
  }

  Standing { formulas, totals: footprints.map(each => totals_on(sheet, each)), order, stirred }
}

// `keepers` are the formulas that stand after the statement. `earlier` is what the statement before
// it left, or else empty.
pub fn run(
  update: Statement,
  keepers: [Keeper],
  earlier: Standing,
  edit sheet: Sheet,
) -> (Survey, Standing) {
  spec move = Move { update, keepers, before: old sheet }
  spec is_ready = earlier.is_left_on(old sheet)

  // No kept cell is stale afterward.
  claim if is_ready and succeeds {
    every keeper in keepers { keeping.is_kept_up(keeper.rule.value, sheet) }
  }

  claim if is_ready and succeeds { sheet == move.after() and result.1.is_true_of(move) }
  claim if succeeds {
    semantics.can_run(update, old sheet)
      and semantics.is_outcome(result.0, update, old sheet)
      and result.0.is_of(update, old sheet)
  }

  // It's refused exactly when a full run has a fault or a conflict, and then it changes nothing.
  claim if is_ready { succeeds == move.can_run() }
  claim if fails Conflict(conflict) {
    if is_ready { conflict.is_true_of(move) }
  }

  claim if fails RowFault(fault) { semantics.fails_on(update, old sheet, fault.row) }
  claim if fails { sheet == old sheet }

  if keepers.is_empty() { return (update.run(edit sheet), Standing {}) }

  var next = copy sheet
  survey = update.run(edit next)
  written = update.targets(survey.selection.rows)
  standing = settle(keepers, earlier, written, edit next, proof_only(move)) catch conflict {
    proof if is_ready { footprint.conflict_stops_move(conflict, move) }
    fail conflict
  }

  sheet = next
  (survey, standing)
}
