// What standing formulas mean: the sheet that they leave after a statement, and when they refuse
// it. As with semantics.stet, nothing here is ever run.
part proofs/keeping

import ./filter { Filter, same_inputs_give_same_test }
import ./expression
import ./region { Region }
import ./rule { Keeper, Rule }
import ./semantics
import ./sheet { Pasts, Sheet }
import ./statement { Statement }

// ## One formula

pub spec fn admits(filter: Filter, sheet: Sheet, row: Int) -> Bool {
  0 <= row < sheet.row_count() and filter.admits(sheet, row, [])
}

pub spec fn keeps(made: Rule, sheet: Sheet, column: Int, row: Int) -> Bool {
  column == made.assignment.column and admits(made.filter, sheet, row)
}

// The cell is in a column that its value names, on a row that it covers, or one of its sums adds
// it.
pub spec fn reads(made: Rule, sheet: Sheet, column: Int, row: Int) -> Bool {
  (made.assignment.expression.reads_column(column) and admits(made.filter, sheet, row))
    or any sum in made.sums { sum.column == column and admits(sum.filter, sheet, row) }
}

pub spec fn feeds(feeder: Rule, reader: Rule, sheet: Sheet) -> Bool {
  any row in 0..sheet.row_count() {
    admits(feeder.filter, sheet, row) and reads(reader, sheet, feeder.assignment.column, row)
  }
}

pub spec fn totals_of(made: Rule, sheet: Sheet) -> [i128] {
  opaque

  claim result.size == made.sums.size
  claim every index, sum in made.sums { result[index] == semantics.total_of(sum, sheet) }

  made.sums.map(sum => i128(semantics.total_of(sum, sheet)))
}

// What a `set` with its value would store on this row, or none if there's a fault.
pub spec fn figure(made: Rule, sheet: Sheet, row: Int) -> Int? {
  opaque

  semantics.units_of(made.assignment, sheet, row, totals_of(made, sheet))
}

// Its cell on this row equals its formula on the sheet as it is.
pub spec fn is_fresh(made: Rule, sheet: Sheet, row: Int) -> Bool {
  figure(made, sheet, row) is some(units)
    and if sheet.has_cell(made.assignment.column, row) {
      sheet.cell(made.assignment.column, row) == units
    }
}

// No cell that it keeps is stale.
pub spec fn is_kept_up(made: Rule, sheet: Sheet) -> Bool {
  every row in 0..sheet.row_count() {
    if admits(made.filter, sheet, row) { is_fresh(made, sheet, row) }
  }
}

// One of its conditions, or of those in its sums, has a fault that counts on this row.
pub spec fn test_fails_on(made: Rule, sheet: Sheet, row: Int) -> Bool {
  0 <= row < sheet.row_count()
    and (made.filter.fails_on(sheet, row, [])
      or any sum in made.sums { sum.filter.fails_on(sheet, row, []) })
}

// ## All of the standing formulas

pub spec fn is_kept(keepers: [Keeper], sheet: Sheet, column: Int, row: Int) -> Bool {
  any keeper in keepers { keeps(keeper.rule.value, sheet, column, row) }
}

spec fn cell_after_round(
  keepers: [Keeper],
  base: Sheet,
  latest: Sheet,
  column: Int,
  row: Int,
) -> Int {
  claim Int.min_value() <= result <= Int.max_value()

  if base.has_cell(column, row)
      and keepers.first_where(each => keeps(each.rule.value, base, column, row)) is some(keeper)
      and figure(keeper.rule.value, latest, row) is some(units) {
    units
  } else {
    base.cell(column, row)
  }
}

// In each round, every kept cell is worked out from the round before.
spec fn after_rounds(keepers: [Keeper], base: Sheet, count: Int) -> Sheet {
  opaque

  claim result.has_shape_of(base)
  claim if count <= 0 { identical(result, base) }
  claim if count > 0 {
    every column: Size, row: Size {
      result.cell(column, row)
        == cell_after_round(keepers, base, after_rounds(keepers, base, count - 1), column, row)
    }
  }

  if count <= 0 { return base }
  latest = after_rounds(keepers, base, count - 1)
  Sheet {
    columns: range_list(0, base.columns.size).map(column => {
      range_list(0, base.columns[column].size)
        .map(row => cell_after_round(keepers, base, latest, column, row))
    }),
  }
}

// The sheet once the formulas have brought it up to date, in whatever order they were made.
pub spec fn settled(keepers: [Keeper], base: Sheet) -> Sheet {
  opaque

  claim result.has_shape_of(base)
  claim if keepers.is_empty() { identical(result, base) }

  after_rounds(keepers, base, keepers.size)
}

// No condition reads a column that's kept. The parser sees to that.
pub spec fn is_well_formed(keepers: [Keeper]) -> Bool {
  every keeper in keepers, other in keepers {
    not other.rule.tested.has(keeper.rule.assignment.column)
  }
}

// No two formulas keep one cell.
pub spec fn are_apart(keepers: [Keeper], sheet: Sheet) -> Bool {
  every i, a in keepers, j, b in keepers, row in 0..sheet.row_count() {
    if admits(a.rule.filter, sheet, row)
        and keeps(b.rule.value, sheet, a.rule.assignment.column, row) {
      i == j
    }
  }
}

// It has each formula's position, and none is fed by itself or by one that comes later.
pub spec fn is_order(keepers: [Keeper], sheet: Sheet, order: [Size]) -> Bool {
  order.size == keepers.size
    and (every position in order { position < keepers.size })
    and (every position in 0..keepers.size { order.has(position) })
    and every early in 0..order.size, late in early..order.size {
      not feeds(keepers[order[late]].rule.value, keepers[order[early]].rule.value, sheet)
    }
}

pub spec fn is_arranged(keepers: [Keeper], sheet: Sheet, order: [Size]) -> Bool {
  is_well_formed(keepers) and are_apart(keepers, sheet) and is_order(keepers, sheet, order)
}

// ## A statement and its formulas

// A statement, the sheet before it, and the formulas that stand after it.
pub spec data Move { update: Statement, keepers: List<Keeper>, before: Sheet }

// The sheet once the statement has set its own cells.
pub spec fn Move.base(self) -> Sheet { semantics.sheet_after(@update, @before) }

pub spec fn Move.after(self) -> Sheet { settled(@keepers, @base()) }

pub spec fn Move.sets(self, column: Int, row: Int) -> Bool {
  @update.sets(column) and semantics.selects(@update, @before, row)
}

// No formula's conditions fail, and none keeps a cell that the statement set.
pub spec fn Move.is_clear(self) -> Bool {
  every keeper in @keepers, row in 0..@before.row_count() {
    not test_fails_on(keeper.rule.value, @base(), row)
      and not (admits(keeper.rule.filter, @base(), row)
        and @sets(keeper.rule.assignment.column, row))
  }
}

pub spec fn Move.has_order(self) -> Bool {
  any order: List<Size> { is_arranged(@keepers, @base(), order) }
}

// None of the formulas' four refusals applies, and no kept cell is stale afterward.
pub spec fn Move.can_settle(self) -> Bool {
  @is_clear()
    and @has_order()
    and every keeper in @keepers { is_kept_up(keeper.rule.value, @after()) }
}

pub spec fn Move.can_run(self) -> Bool { semantics.can_run(@update, @before) and @can_settle() }

// The statements that have one number in the two pasts.
pub spec data Moves { real: Move, imagined: Move }

pub spec fn Moves.bases(self) -> Pasts { Pasts { real: @real.base(), imagined: @imagined.base() } }

pub spec fn Moves.after(self) -> Pasts {
  Pasts { real: @real.after(), imagined: @imagined.after() }
}
