// The terms and lemmas behind the claims of refresh.stet.
part of refresh

// ## Adding up

pub spec fn is_on_sheet(rows: BitSet, sheet: Sheet) -> Bool {
  every row: Int {
    if rows.has(row) { 0 <= row < sheet.row_count() }
  }
}

proof fn listed_rows_add_up(sheet: Sheet, column: Size, rows: BitSet, listed: [Size], count: Size) {
  require every row in listed { row < count }
  require every j in 0..listed.size, i in 0..j { listed[i] < listed[j] }
  require every row in 0..count { listed.has(row) == rows.has(row) }
  claim listed.sum(each => sheet.cell(column, each))
    == range_list(0, count).sum(row => if rows.has(row) { sheet.cell(column, row) } else { 0 })
  decreases count

  if count > 0 {
    if listed.last() == count - 1 {
      listed_rows_add_up(sheet, column, rows, listed[..listed.size - 1], count - 1)
    } else {
      listed_rows_add_up(sheet, column, rows, listed, count - 1)
    }
  }
}

pub proof fn selected_rows_make_total(sum: Sum, rows: BitSet, sheet: Sheet) {
  require footprint.is_selected(rows, sum.filter, sheet)
  claim part_of(sheet, sum.column, rows) == semantics.total_of(sum, sheet)

  sum_same(
    range_list(0, sheet.row_count()),
    row => if rows.has(row) { sheet.cell(sum.column, row) } else { 0 },
    row => sum.share(sheet, row),
  )
}

// It gives the sum's total on the `whole` sheet, from rows that the sum adds.
pub spec fn Tally.finds(self, sum: Sum, summed: BitSet, whole: Sheet) -> Bool {
  (every row: Int {
    if @rows.has(row) { summed.has(row) and 0 <= row < whole.row_count() }
  }) and @rest + part_of(whole, sum.column, @rows) == semantics.total_of(sum, whole)
}

// ## One formula

// The sheet is as `whole` is in all that's read for this row.
spec fn has_row_inputs(
  each: Footprint,
  tallies: [Tally],
  sheet: Sheet,
  whole: Sheet,
  row: Int,
) -> Bool {
  tallies.size == each.keeper.rule.sums.size
    and (every column in each.keeper.rule.inputs {
      sheet.cell(column, row) == whole.cell(column, row)
    })
    and every index, sum in each.keeper.rule.sums {
      tallies[index].finds(sum, each.summed[index], whole) and every other: Int {
        if tallies[index].rows.has(other) {
          sheet.cell(sum.column, other) == whole.cell(sum.column, other)
        }
      }
    }
}

spec fn is_asked(each: Footprint, cells: Region, row: Int) -> Bool {
  each.covered.has(row) and cells.has(each.keeper.rule.assignment.column, row)
}

spec fn has_inputs(
  each: Footprint,
  cells: Region,
  tallies: [Tally],
  sheet: Sheet,
  whole: Sheet,
) -> Bool {
  sheet.has_shape_of(whole) and every row: Int {
    if is_asked(each, cells, row) { has_row_inputs(each, tallies, sheet, whole, row) }
  }
}

proof fn inputs_give_figures(
  each: Footprint,
  cells: Region,
  tallies: [Tally],
  totals: [i128],
  sheet: Sheet,
  whole: Sheet,
  first: Size,
) {
  require has_inputs(each, cells, tallies, sheet, whole), is_asked(each, cells, first)
  require totals.size == each.keeper.rule.sums.size
  require every index, sum in each.keeper.rule.sums {
    if index < tallies.size and is_on_sheet(tallies[index].rows, sheet) {
      totals[index] == tallies[index].rest + part_of(sheet, sum.column, tallies[index].rows)
    }
  }

  spec made = each.keeper.rule.value
  claim every row: Size {
    if is_asked(each, cells, row) {
      semantics.units_of(made.assignment, sheet, row, totals) == keeping.figure(made, whole, row)
    }
  }

  prove every row: Size {
    if is_asked(each, cells, row) {
      semantics.units_of(made.assignment, sheet, row, totals) == keeping.figure(made, whole, row)
    }
  } by {
    expression.same_inputs_give_same_value(
      made.assignment.expression,
      row,
      sheet,
      totals,
      whole,
      keeping.totals_of(made, whole),
    )
  }
}

// The cells that were asked for have their figures, and the others are as they were.
spec fn is_written(
  each: Footprint,
  cells: Region,
  sheet: Sheet,
  before: Sheet,
  whole: Sheet,
) -> Bool {
  every column: Size, row: Size {
    if column == each.keeper.rule.assignment.column and is_asked(each, cells, row) {
      keeping.figure(each.keeper.rule.value, whole, row) is some(units)
        and sheet.cell(column, row) == units
    } else {
      sheet.cell(column, row) == before.cell(column, row)
    }
  }
}

// ## All of them

// A statement as a full run makes it, and the cells that have to end up as they do there. With no
// `wanted`, that's all of them.
pub spec data Aim { move: Move, wanted: Region? }

pub spec fn Aim.wants(self, column: Size, row: Int) -> Bool {
  cells = @wanted else return true
  0 <= row < @move.before.row_count() and cells.has(column, row)
}

// All that's read for this row is wanted, and the tallies are right.
pub spec fn Aim.supplies(self, each: Footprint, tallies: [Tally], row: Int) -> Bool {
  tallies.size == each.keeper.rule.sums.size
    and (every column in each.keeper.rule.inputs { @wants(column, row) })
    and every index, sum in each.keeper.rule.sums {
      tallies[index].finds(sum, each.summed[index], @move.after()) and every other: Int {
        if tallies[index].rows.has(other) { @wants(sum.column, other) }
      }
    }
}

pub spec fn Aim.supplies_all(self, each: Footprint, tallies: [Tally], cells: Region) -> Bool {
  every row: Int {
    if each.covered.has(row) and cells.has(each.keeper.rule.assignment.column, row) {
      @supplies(each, tallies, row)
    }
  }
}

// Each wanted cell is right already, unless it's a kept one that's among the cells.
pub spec fn Aim.lacks_only(self, cells: Region, sheet: Sheet) -> Bool {
  sheet.has_shape_of(@move.before) and every column: Size, row: Size {
    if @wants(column, row) {
      sheet.cell(column, row) == @move.after().cell(column, row)
        or (cells.has(column, row) and keeping.is_kept(@move.keepers, @move.base(), column, row))
    }
  }
}

spec fn Aim.is_set_up(self, formulas: [Footprint], order: [Size]) -> Bool {
  footprint.are_on(formulas, @move.keepers, @move.base())
    and keeping.is_arranged(@move.keepers, @move.base(), order)
}

pub spec fn Aim.is_ready(
  self,
  formulas: [Footprint],
  order: [Size],
  cells: Region,
  tallies: [List<Tally>],
  sheet: Sheet,
) -> Bool {
  @is_set_up(formulas, order)
    and @lacks_only(cells, sheet)
    and tallies.size == formulas.size
    and every position, each in formulas { @supplies_all(each, tallies[position], cells) }
}

// Each wanted cell is right, and no formula has a fault in one of the cells.
pub spec fn Aim.is_met(self, cells: Region, sheet: Sheet) -> Bool {
  sheet.has_shape_of(@move.before)
    and (every column: Size, row: Size {
      if @wants(column, row) { sheet.cell(column, row) == @move.after().cell(column, row) }
    })
    and every keeper in @move.keepers, row in 0..@move.before.row_count() {
      if keeping.admits(keeper.rule.filter, @move.base(), row)
          and cells.has(keeper.rule.assignment.column, row) {
        keeping.is_fresh(keeper.rule.value, @move.after(), row)
      }
    }
}

spec fn is_left(done: Int, formulas: [Footprint], order: [Size], column: Size, row: Int) -> Bool {
  any late in max(done, 0)..order.size {
    order[late] < formulas.size and formulas[order[late]].keeps(column, row)
  }
}

spec fn Aim.is_met_until(
  self,
  done: Int,
  formulas: [Footprint],
  order: [Size],
  cells: Region,
  sheet: Sheet,
) -> Bool {
  sheet.has_shape_of(@move.before)
    and (every column: Size, row: Size {
      if @wants(column, row) {
        sheet.cell(column, row) == @move.after().cell(column, row)
          or (cells.has(column, row) and is_left(done, formulas, order, column, row))
      }
    })
    and every early in 0..min(done, order.size), row: Int {
      if order[early] < formulas.size and is_asked(formulas[order[early]], cells, row) {
        keeping.is_fresh(formulas[order[early]].keeper.rule.value, @move.after(), row)
      }
    }
}

proof fn none_is_met_yet(
  aim: Aim,
  formulas: [Footprint],
  order: [Size],
  cells: Region,
  sheet: Sheet,
) {
  require aim.is_set_up(formulas, order), aim.lacks_only(cells, sheet)
  claim aim.is_met_until(0, formulas, order, cells, sheet)

  prove every position, keeper in aim.move.keepers, row: Size {
    if keeping.admits(keeper.rule.filter, aim.move.base(), row) {
      is_left(0, formulas, order, keeper.rule.assignment.column, row)
    }
  } by {
    prove order.has(position) and formulas[position].keeps(keeper.rule.assignment.column, row)
  }
}

proof fn next_has_inputs(
  aim: Aim,
  formulas: [Footprint],
  order: [Size],
  cells: Region,
  tallies: [Tally],
  sheet: Sheet,
  done: Size,
) {
  require aim.is_set_up(formulas, order),
    done < order.size,
    aim.is_met_until(done, formulas, order, cells, sheet)
  require aim.supplies_all(formulas[order[done]], tallies, cells)
  claim has_inputs(formulas[order[done]], cells, tallies, sheet, aim.move.after())

  (each, whole) = (formulas[order[done]], aim.move.after())
  prove every column: Size, row: Size {
    if aim.wants(column, row)
        and keeping.reads(each.keeper.rule.value, aim.move.base(), column, row) {
      sheet.cell(column, row) == whole.cell(column, row)
    }
  }

  prove every row: Int {
    if is_asked(each, cells, row) { has_row_inputs(each, tallies, sheet, whole, row) }
  } by {
    prove aim.supplies(each, tallies, row)

    prove every index, sum in each.keeper.rule.sums, other: Int {
      if tallies[index].rows.has(other) {
        sheet.cell(sum.column, other) == whole.cell(sum.column, other)
      }
    } by {
      prove keeping.reads(each.keeper.rule.value, aim.move.base(), sum.column, other)
    }
  }
}

proof fn next_is_met(
  aim: Aim,
  formulas: [Footprint],
  order: [Size],
  cells: Region,
  before: Sheet,
  sheet: Sheet,
  done: Size,
) {
  require aim.is_set_up(formulas, order),
    done < order.size,
    aim.is_met_until(done, formulas, order, cells, before)
  require sheet.has_shape_of(before),
    is_written(formulas[order[done]], cells, sheet, before, aim.move.after())
  claim aim.is_met_until(done + 1, formulas, order, cells, sheet)

  (each, whole) = (formulas[order[done]], aim.move.after())
  column = each.keeper.rule.assignment.column
  keeping.settled_solves(aim.move.keepers, aim.move.base(), order)
  prove each.keeper == aim.move.keepers[order[done]] and each.is_on(aim.move.base())
  prove every row: Int {
    if is_asked(each, cells, row) {
      keeping.is_fresh(each.keeper.rule.value, whole, row)
        and sheet.cell(column, row) == whole.cell(column, row)
    }
  }
}

proof fn all_are_met(aim: Aim, formulas: [Footprint], order: [Size], cells: Region, sheet: Sheet) {
  require aim.is_set_up(formulas, order),
    aim.is_met_until(order.size, formulas, order, cells, sheet)
  claim aim.is_met(cells, sheet)
}
