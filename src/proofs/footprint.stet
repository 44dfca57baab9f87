// The terms and lemmas behind the claims of footprint.stet.
part of footprint

// The cells are those that there were `before`, and some that are kept.
pub spec fn has_grown_by_kept(cells: Region, before: Region, footprints: [Footprint]) -> Bool {
  cells.includes(before) and every column: Size, row: Int {
    if cells.has(column, row) {
      before.has(column, row) or any each in footprints { each.keeps(column, row) }
    }
  }
}

// ## Finding an order

spec fn Footprint.reads(self, column: Size, row: Int) -> Bool {
  (@keeper.rule.inputs.has(column) and @covered.has(row))
    or any index, sum in @keeper.rule.sums { sum.column == column and @summed[index].has(row) }
}

spec fn Footprint.feeds(self, reader: Footprint) -> Bool {
  any row: Int {
    @covered.has(row) and reader.reads(@keeper.rule.assignment.column, row)
  }
}

spec fn are_disjoint(footprints: [Footprint]) -> Bool {
  every i, a in footprints, j, b in footprints, row: Int {
    if a.covered.has(row) and b.keeps(a.keeper.rule.assignment.column, row) { i == j }
  }
}

spec fn are_apart(footprints: [Footprint], set_cells: Region) -> Bool {
  are_disjoint(footprints) and every each in footprints, row: Int {
    not (each.covered.has(row) and set_cells.has(each.keeper.rule.assignment.column, row))
  }
}

spec fn is_clash_at(
  conflict: Conflict,
  position: Int,
  footprints: [Footprint],
  set_cells: Region,
) -> Bool {
  each = footprints.get(position) else return false
  column = each.keeper.rule.assignment.column
  each.keeper.number == conflict.number
    and each.covered.has(conflict.row)
    and match conflict.trouble {
      :set_by_hand => set_cells.has(column, conflict.row)
      :kept_twice(number) => any earlier in 0..position {
        footprints[earlier].keeper.number == number
          and footprints[earlier].keeps(column, conflict.row)
      }
      else => false
    }
}

spec fn is_clash(conflict: Conflict, footprints: [Footprint], set_cells: Region) -> Bool {
  any position in 0..footprints.size { is_clash_at(conflict, position, footprints, set_cells) }
}

// The cells are those of the formulas that aren't in the order yet.
spec fn is_pending(cells: Region, footprints: [Footprint], order: [Size]) -> Bool {
  every column: Size, row: Int {
    cells.has(column, row)
      == any position, each in footprints { not order.has(position) and each.keeps(column, row) }
  }
}

// No formula in the order is fed by itself, by a later one or by one that isn't in it yet.
spec fn is_in_order(footprints: [Footprint], order: [Size]) -> Bool {
  (every position in order { position < footprints.size })
    and (every early in 0..order.size, late in early..order.size {
      not footprints[order[late]].feeds(footprints[order[early]])
    })
    and every placed in order, position, each in footprints {
      order.has(position) or not each.feeds(footprints[placed])
    }
}

spec fn is_under_way(footprints: [Footprint], order: [Size], pending: Region) -> Bool {
  is_pending(pending, footprints, order) and is_in_order(footprints, order)
}

// `waiting` has each position below `count` that's not in the order, once.
spec fn is_rest(waiting: [Size], order: [Size], count: Int) -> Bool {
  order.size + waiting.size == count
    and (every late in 0..waiting.size, early in 0..late { waiting[early] < waiting[late] })
    and (every each in waiting { each < count and not order.has(each) })
    and every position in 0..count { order.has(position) or waiting.has(position) }
}

spec fn is_fed(footprints: [Footprint], reader: Int, order: [Size]) -> Bool {
  0 <= reader < footprints.size and any position, each in footprints {
    not order.has(position) and each.feeds(footprints[reader])
  }
}

// Each formula that's not in the order is fed by one that's not.
spec fn is_stuck(footprints: [Footprint], order: [Size]) -> Bool {
  every position in 0..footprints.size {
    order.has(position) or is_fed(footprints, position, order)
  }
}

proof fn placing_keeps_order(
  footprints: [Footprint],
  order: [Size],
  before: Region,
  after: Region,
  index: Size,
) {
  require are_disjoint(footprints), is_under_way(footprints, order, before)
  require index < footprints.size, not order.has(index)
  require every column: Size, row: Int {
    not (before.has(column, row) and footprints[index].reads(column, row))
      and after.has(column, row)
        == (before.has(column, row) and not footprints[index].keeps(column, row))
  }

  claim is_under_way(footprints, order + [index], after)

  prove every position, each in footprints {
    order.has(position) or not each.feeds(footprints[index])
  }
}

pub spec fn is_arranged(footprints: [Footprint], set_cells: Region, order: [Size]) -> Bool {
  are_apart(footprints, set_cells)
    and is_in_order(footprints, order)
    and order.size == footprints.size
    and (every position in 0..footprints.size { order.has(position) })
    and every each in footprints, other in footprints {
      not other.keeper.rule.tested.has(each.keeper.rule.assignment.column)
    }
}

pub spec fn is_refusal(conflict: Conflict, footprints: [Footprint], set_cells: Region) -> Bool {
  if conflict.trouble is not :feeds_itself { return is_clash(conflict, footprints, set_cells) }
  any placed: List<Size> {
    is_stuck(footprints, placed) and any position in 0..footprints.size { not placed.has(position) }
  }
}

// ## From footprints to a full run

pub proof fn same_tests_keep_footprint(each: Footprint, a: Sheet, b: Sheet) {
  require each.is_on(a), keeping.selects_alike(each.keeper.rule.value, a, b)
  claim each.is_on(b)
}

proof fn feeds_as_on_sheet(feeder: Footprint, reader: Footprint, sheet: Sheet) {
  require feeder.is_on(sheet), reader.is_on(sheet)
  claim feeder.feeds(reader)
    == keeping.feeds(feeder.keeper.rule.value, reader.keeper.rule.value, sheet)
}

// The footprints are those of the move's formulas, and the cells are those that its statement sets.
pub spec fn are_of(footprints: [Footprint], set_cells: Region, move: Move) -> Bool {
  are_on(footprints, move.keepers, move.base())
    and (every column: Size, row: Int { set_cells.has(column, row) == move.sets(column, row) })
    and every keeper in move.keepers, row in 0..move.before.row_count() {
      not keeping.test_fails_on(keeper.rule.value, move.base(), row)
    }
}

pub proof fn order_is_right(footprints: [Footprint], set_cells: Region, order: [Size], move: Move) {
  require are_of(footprints, set_cells, move), is_arranged(footprints, set_cells, order)
  claim keeping.is_arranged(move.keepers, move.base(), order)
  claim move.is_clear() and move.has_order()

  prove every early in 0..order.size, late in early..order.size {
    not keeping.feeds(
      move.keepers[order[late]].rule.value,
      move.keepers[order[early]].rule.value,
      move.base(),
    )
  } by {
    feeds_as_on_sheet(footprints[order[late]], footprints[order[early]], move.base())
  }

  prove every position, keeper in move.keepers {
    footprints[position].keeper == keeper
      and is_selected(footprints[position].covered, keeper.rule.filter, move.base())
  }
}

proof fn stuck_formulas_have_no_place(
  footprints: [Footprint],
  placed: [Size],
  keepers: [Keeper],
  sheet: Sheet,
  order: [Size],
  count: Size,
) {
  require are_on(footprints, keepers, sheet), is_stuck(footprints, placed)
  require keeping.is_order(keepers, sheet, order), count <= order.size
  claim every place in 0..count { placed.has(order[place]) }
  decreases count

  if count > 0 {
    stuck_formulas_have_no_place(footprints, placed, keepers, sheet, order, count - 1)
    reader = footprints[order[count - 1]]
    prove every position, each in footprints { placed.has(position) or not each.feeds(reader) } by {
      feeds_as_on_sheet(each, reader, sheet)
    }
  }
}

pub proof fn refusal_is_right(
  conflict: Conflict,
  footprints: [Footprint],
  set_cells: Region,
  move: Move,
) {
  require are_of(footprints, set_cells, move), is_refusal(conflict, footprints, set_cells)
  claim conflict.is_true_of(move)

  if conflict.trouble is :feeds_itself {
    prove every order: List<Size>, placed: List<Size> {
      if keeping.is_order(move.keepers, move.base(), order) and is_stuck(footprints, placed) {
        every position in 0..footprints.size { placed.has(position) }
      }
    } by {
      stuck_formulas_have_no_place(footprints, placed, move.keepers, move.base(), order, order.size)
    }
  } else {
    // A clash between footprints is one between the formulas at the same positions.
    prove every position in 0..footprints.size {
      if is_clash_at(conflict, position, footprints, set_cells) {
        conflict.is_true_at(position, move.keepers[position], move)
      }
    }
  }
}

pub proof fn conflict_stops_move(conflict: Conflict, move: Move) {
  require conflict.is_true_of(move)
  claim not move.can_settle()

  prove every order: List<Size> {
    if keeping.is_arranged(move.keepers, move.base(), order) {
      keeping.changes_only_kept(move.keepers, move.base(), move.after())
    }
  } by {
    keeping.settled_solves(move.keepers, move.base(), order)
  }
}

// ## What a statement leaves as it was

// These include the rows that the filter selects, and are all on the sheet.
pub spec fn has_selected(rows: BitSet, filter: Filter, sheet: Sheet) -> Bool {
  every row: Int {
    (if keeping.admits(filter, sheet, row) { rows.has(row) })
      and if rows.has(row) { 0 <= row < sheet.row_count() }
  }
}

// It has at least the rows that its formula covers and adds on this sheet.
pub spec fn Footprint.bounds(self, sheet: Sheet) -> Bool {
  has_selected(@covered, @keeper.rule.filter, sheet)
    and every index, sum in @keeper.rule.sums { has_selected(@summed[index], sum.filter, sheet) }
}

// The sheets differ only in the written cells.
pub spec fn differ_only_in(written: Region, a: Sheet, b: Sheet) -> Bool {
  a.has_shape_of(b) and every row in 0..a.row_count(), column: Size {
    written.has(column, row) or a.cell(column, row) == b.cell(column, row)
  }
}

pub proof fn unwritten_rows_test_alike(filter: Filter, written: Region, a: Sheet, b: Sheet) {
  require differ_only_in(written, a, b)
  claim every row in 0..a.row_count() {
    keeping.tests_row_alike(filter, a, b, row)
      or any column: Size { filter.reads_column(column) and written.has(column, row) }
  } by {
    if every column: Size {
      not (filter.reads_column(column) and written.has(column, row))
    } {
      same_inputs_give_same_test(filter, row, a, b, [])
    }
  }
}

// Its cells are all in `stirred`, or it was up to date before and is stirred where it has to be.
pub spec fn Footprint.is_calm_outside(
  self,
  stirred: Region,
  written: Region,
  before: Sheet,
) -> Bool {
  is_stirred_in(
    @keeper.rule.value,
    @covered,
    stirred,
    written,
    not keeping.is_kept_up(@keeper.rule.value, before),
  )
}

proof fn calm_cell_carries_over(
  each: Footprint,
  base: Sheet,
  before: Sheet,
  written: Region,
  stirred: Region,
  row: Size,
) {
  require each.bounds(base),
    each.is_spread_in(stirred),
    each.is_calm_outside(stirred, written, before)
  require differ_only_in(written, base, before)

  spec made = each.keeper.rule.value

  require keeping.admits(made.filter, base, row), not stirred.has(made.assignment.column, row)

  claim keeping.is_fresh(made, before, row)
    and keeping.is_sheltered(made, base, before, row, stirred)

  keeping.rule_tests_alike(made, base, before, row)
  prove every index, sum in made.sums, other in 0..base.row_count() {
    sum.filter.admits(base, other, []) == sum.filter.admits(before, other, [])
      and not (sum.filter.admits(base, other, []) and stirred.has(sum.column, other))
  } by {
    keeping.rule_tests_alike(made, base, before, other)
    prove if sum.filter.admits(base, other, []) { each.summed[index].has(other) }
  }
}

pub proof fn calm_cells_carry_over(
  footprints: [Footprint],
  move: Move,
  written: Region,
  stirred: Region,
) {
  require footprints.size == move.keepers.size, stirred.includes(written)
  require differ_only_in(written, move.base(), move.before)
  require every position, each in footprints {
    each.keeper == move.keepers[position]
      and each.bounds(move.base())
      and each.is_spread_in(stirred)
      and each.is_calm_outside(stirred, written, move.before)
  }

  claim keeping.carries_over(move.keepers, move.base(), move.before, stirred)

  prove every position, keeper in move.keepers, row in 0..move.base().row_count() {
    if keeping.admits(keeper.rule.filter, move.base(), row)
        and not stirred.has(keeper.rule.assignment.column, row) {
      keeping.is_fresh(keeper.rule.value, move.before, row)
        and keeping.is_sheltered(keeper.rule.value, move.base(), move.before, row, stirred)
    }
  } by {
    calm_cell_carries_over(footprints[position], move.base(), move.before, written, stirred, row)
  }
}
