// What follows from the definitions in keeping.stet.
part of keeping

// ## Conditions

pub spec fn is_alike(filter: Filter, a: Sheet, b: Sheet, row: Int) -> Bool {
  every condition in filter.conditions {
    condition.meaning(a, row, []) == condition.meaning(b, row, [])
  }
}

pub spec fn tests_row_alike(filter: Filter, a: Sheet, b: Sheet, row: Int) -> Bool {
  is_alike(filter, a, b, row)
    and filter.admits(a, row, []) == filter.admits(b, row, [])
    and filter.fails_on(a, row, []) == filter.fails_on(b, row, [])
}

// All of its conditions have the same values on this row of both sheets.
pub spec fn tests_alike(made: Rule, a: Sheet, b: Sheet, row: Int) -> Bool {
  tests_row_alike(made.filter, a, b, row)
    and every sum in made.sums { tests_row_alike(sum.filter, a, b, row) }
}

pub proof fn rule_tests_alike(made: Rule, a: Sheet, b: Sheet, row: Int) {
  require every column in made.tested { a.cell(column, row) == b.cell(column, row) }
  claim tests_alike(made, a, b, row)

  same_inputs_give_same_test(made.filter, row, a, b, [])
  prove every sum in made.sums { tests_row_alike(sum.filter, a, b, row) } by {
    same_inputs_give_same_test(sum.filter, row, a, b, [])
  }
}

pub spec fn selects_alike(made: Rule, a: Sheet, b: Sheet) -> Bool {
  a.row_count() == b.row_count() and every row in 0..a.row_count() { tests_alike(made, a, b, row) }
}

// ## Figures

// The two sheets have the same in all that the formula reads for this row.
pub spec fn has_same_inputs(made: Rule, a: Sheet, b: Sheet, row: Int) -> Bool {
  a.row_count() == b.row_count()
    and (every column: Size {
      if made.assignment.expression.reads_column(column) {
        a.cell(column, row) == b.cell(column, row)
      }
    })
    and every sum in made.sums, other in 0..a.row_count() {
      sum.share(a, other) == sum.share(b, other)
    }
}

pub proof fn same_inputs_give_same_figure(made: Rule, a: Sheet, b: Sheet, row: Int) {
  require has_same_inputs(made, a, b, row)
  claim figure(made, a, row) == figure(made, b, row)

  expression.same_inputs_give_same_value(
    made.assignment.expression,
    row,
    a,
    totals_of(made, a),
    b,
    totals_of(made, b),
  )
}

// ## The rounds come to rest

// Only kept cells differ from `base`, and so every formula selects the same rows.
pub spec fn changes_only_kept(keepers: [Keeper], base: Sheet, sheet: Sheet) -> Bool {
  sheet.has_shape_of(base)
    and (every column: Size, row: Size {
      is_kept(keepers, base, column, row) or sheet.cell(column, row) == base.cell(column, row)
    })
    and every keeper in keepers { selects_alike(keeper.rule.value, base, sheet) }
}

proof fn rounds_change_only_kept(keepers: [Keeper], base: Sheet, count: Int) {
  require is_well_formed(keepers)
  claim changes_only_kept(keepers, base, after_rounds(keepers, base, count))

  sheet = after_rounds(keepers, base, count)
  prove every column: Size, row: Size {
    is_kept(keepers, base, column, row) or sheet.cell(column, row) == base.cell(column, row)
  }

  prove every keeper in keepers, row in 0..base.row_count() {
    tests_alike(keeper.rule.value, base, sheet, row)
  } by {
    rule_tests_alike(keeper.rule.value, base, sheet, row)
  }
}

// The sheets agree on the cells of the first `count` formulas in the order.
spec fn agree_until(
  count: Int,
  keepers: [Keeper],
  base: Sheet,
  order: [Size],
  a: Sheet,
  b: Sheet,
) -> Bool {
  every place in 0..min(count, order.size), row in 0..base.row_count() {
    if order[place] < keepers.size and admits(keepers[order[place]].rule.filter, base, row) {
      a.cell(keepers[order[place]].rule.assignment.column, row)
        == b.cell(keepers[order[place]].rule.assignment.column, row)
    }
  }
}

// A cell that a formula reads is kept by one that comes before it, or else by none.
pub proof fn feeders_come_first(
  keepers: [Keeper],
  base: Sheet,
  order: [Size],
  place: Size,
  column: Size,
  row: Size,
) {
  require is_order(keepers, base, order), place < order.size
  require reads(keepers[order[place]].rule.value, base, column, row)
  claim every late in place..order.size {
    not keeps(keepers[order[late]].rule.value, base, column, row)
  }

  claim if is_kept(keepers, base, column, row) {
    any early in 0..place { keeps(keepers[order[early]].rule.value, base, column, row) }
  }
}

proof fn round_sets_cell(keepers: [Keeper], base: Sheet, count: Int, position: Size, row: Size) {
  require are_apart(keepers, base), count >= 0, position < keepers.size
  require admits(keepers[position].rule.filter, base, row)

  spec made = keepers[position].rule.value
  claim after_rounds(keepers, base, count + 1).cell(made.assignment.column, row)
    == if base.has_cell(made.assignment.column, row)
        and figure(made, after_rounds(keepers, base, count), row) is some(units) {
          units
        } else {
          base.cell(made.assignment.column, row)
        }

  prove keepers.find_where(each => keeps(each.rule.value, base, made.assignment.column, row))
    == position
}

proof fn next_formula_agrees(
  keepers: [Keeper],
  base: Sheet,
  order: [Size],
  place: Size,
  a: Sheet,
  b: Sheet,
  row: Size,
) {
  require is_order(keepers, base, order), place < order.size
  require changes_only_kept(keepers, base, a), changes_only_kept(keepers, base, b)
  require agree_until(place, keepers, base, order, a, b)
  require admits(keepers[order[place]].rule.filter, base, row)
  claim figure(keepers[order[place]].rule.value, a, row)
    == figure(keepers[order[place]].rule.value, b, row)

  made = keepers[order[place]].rule.value
  prove every column: Size, other: Size {
    if reads(made, base, column, other) { a.cell(column, other) == b.cell(column, other) }
  } by {
    // Any formula that keeps such a cell is earlier in the order.
    feeders_come_first(keepers, base, order, place, column, other)
  }

  prove every sum in made.sums, other in 0..a.row_count() {
    sum.share(a, other) == sum.share(b, other)
  } by {
    prove tests_alike(made, base, a, other) and tests_alike(made, base, b, other)
  }

  same_inputs_give_same_figure(made, a, b, row)
}

proof fn rounds_agree(keepers: [Keeper], base: Sheet, order: [Size], count: Size) {
  require is_arranged(keepers, base, order)
  claim agree_until(
    count,
    keepers,
    base,
    order,
    after_rounds(keepers, base, count),
    after_rounds(keepers, base, count + 1),
  )
  decreases count

  if count > 0 {
    rounds_agree(keepers, base, order, count - 1)
    rounds_change_only_kept(keepers, base, count - 1)
    (a, b) = (after_rounds(keepers, base, count - 1), after_rounds(keepers, base, count))
    prove every place in 0..min(count, order.size), row in 0..base.row_count() {
      if admits(keepers[order[place]].rule.filter, base, row) {
        b.cell(keepers[order[place]].rule.assignment.column, row)
          == after_rounds(keepers, base, count + 1)
            .cell(keepers[order[place]].rule.assignment.column, row)
      }
    } by {
      next_formula_agrees(keepers, base, order, place, a, b, row)
      round_sets_cell(keepers, base, count - 1, order[place], row)
      round_sets_cell(keepers, base, count, order[place], row)
    }
  }
}

// Each kept cell of `sheet` equals its formula there, unless that has a fault.
pub spec fn solves(keepers: [Keeper], base: Sheet, sheet: Sheet) -> Bool {
  changes_only_kept(keepers, base, sheet) and every keeper in keepers, row in 0..base.row_count() {
    if admits(keeper.rule.filter, base, row) and figure(keeper.rule.value, sheet, row) is not none {
      is_fresh(keeper.rule.value, sheet, row)
    }
  }
}

pub proof fn settled_solves(keepers: [Keeper], base: Sheet, order: [Size]) {
  require is_arranged(keepers, base, order)
  claim solves(keepers, base, settled(keepers, base))

  sheet = after_rounds(keepers, base, keepers.size)
  rounds_change_only_kept(keepers, base, keepers.size)
  rounds_agree(keepers, base, order, keepers.size)
  prove every position, keeper in keepers, row in 0..base.row_count() {
    if admits(keeper.rule.filter, base, row) and figure(keeper.rule.value, sheet, row) is not none {
      is_fresh(keeper.rule.value, sheet, row)
    }
  } by {
    prove order.has(position)
    round_sets_cell(keepers, base, keepers.size, position, row)
  }
}

// ## What needn't be worked out again

// For this row it reads nothing in the region, and its sums add the same rows of both sheets.
pub spec fn is_sheltered(made: Rule, base: Sheet, known: Sheet, row: Int, region: Region) -> Bool {
  (every column: Size {
    if made.assignment.expression.reads_column(column) { not region.has(column, row) }
  })
    and every sum in made.sums, other in 0..base.row_count() {
      sum.filter.admits(base, other, []) == sum.filter.admits(known, other, [])
        and not (sum.filter.admits(base, other, []) and region.has(sum.column, other))
    }
}

// Outside the region, `known` has each cell that isn't kept. It also has each kept cell up to date,
// and those read nothing inside the region.
pub spec fn carries_over(keepers: [Keeper], base: Sheet, known: Sheet, region: Region) -> Bool {
  known.has_shape_of(base)
    and (every row in 0..base.row_count(), column: Size {
      region.has(column, row)
        or is_kept(keepers, base, column, row)
        or base.cell(column, row) == known.cell(column, row)
    })
    and every keeper in keepers, row in 0..base.row_count() {
      if admits(keeper.rule.filter, base, row)
          and not region.has(keeper.rule.assignment.column, row) {
        is_fresh(keeper.rule.value, known, row)
          and is_sheltered(keeper.rule.value, base, known, row, region)
      }
    }
}

spec fn is_carried(made: Rule, base: Sheet, sheet: Sheet, known: Sheet, region: Region) -> Bool {
  every row in 0..base.row_count() {
    if admits(made.filter, base, row) and not region.has(made.assignment.column, row) {
      is_fresh(made, sheet, row)
        and sheet.cell(made.assignment.column, row) == known.cell(made.assignment.column, row)
    }
  }
}

proof fn next_formula_is_carried(
  keepers: [Keeper],
  base: Sheet,
  order: [Size],
  place: Size,
  sheet: Sheet,
  known: Sheet,
  region: Region,
  row: Size,
) {
  require is_order(keepers, base, order), place < order.size
  require changes_only_kept(keepers, base, sheet), carries_over(keepers, base, known, region)
  require every early in 0..place {
    is_carried(keepers[order[early]].rule.value, base, sheet, known, region)
  }

  spec made = keepers[order[place]].rule.value

  require admits(made.filter, base, row), not region.has(made.assignment.column, row)

  claim figure(made, sheet, row) == figure(made, known, row)

  prove is_sheltered(made, base, known, row, region) and selects_alike(made, base, sheet)
  prove every column: Size, other: Size {
    if reads(made, base, column, other) and not region.has(column, other) {
      sheet.cell(column, other) == known.cell(column, other)
    }
  } by {
    feeders_come_first(keepers, base, order, place, column, other)
  }

  prove every sum in made.sums, other in 0..base.row_count() {
    sum.share(sheet, other) == sum.share(known, other)
  }

  same_inputs_give_same_figure(made, sheet, known, row)
}

proof fn first_formulas_are_carried(
  keepers: [Keeper],
  base: Sheet,
  order: [Size],
  count: Size,
  sheet: Sheet,
  known: Sheet,
  region: Region,
) {
  require is_order(keepers, base, order), count <= order.size
  require solves(keepers, base, sheet), carries_over(keepers, base, known, region)
  claim every place in 0..count {
    is_carried(keepers[order[place]].rule.value, base, sheet, known, region)
  }

  decreases count

  if count > 0 {
    first_formulas_are_carried(keepers, base, order, count - 1, sheet, known, region)
    made = keepers[order[count - 1]].rule.value
    prove every row in 0..base.row_count() {
      if admits(made.filter, base, row) and not region.has(made.assignment.column, row) {
        is_fresh(made, sheet, row)
          and sheet.cell(made.assignment.column, row) == known.cell(made.assignment.column, row)
      }
    } by {
      next_formula_is_carried(keepers, base, order, count - 1, sheet, known, region, row)
    }
  }
}

// Outside the region, the settled sheet is as `known` is, and no formula has a fault.
pub spec fn is_as_known(keepers: [Keeper], base: Sheet, known: Sheet, region: Region) -> Bool {
  (every row in 0..base.row_count(), column: Size {
    region.has(column, row) or settled(keepers, base).cell(column, row) == known.cell(column, row)
  })
    and every keeper in keepers, row in 0..base.row_count() {
      if admits(keeper.rule.filter, base, row)
          and not region.has(keeper.rule.assignment.column, row) {
        is_fresh(keeper.rule.value, settled(keepers, base), row)
      }
    }
}

pub proof fn known_cells_carry_over(
  keepers: [Keeper],
  base: Sheet,
  order: [Size],
  known: Sheet,
  region: Region,
) {
  require is_arranged(keepers, base, order), carries_over(keepers, base, known, region)
  claim is_as_known(keepers, base, known, region)

  sheet = settled(keepers, base)
  settled_solves(keepers, base, order)
  first_formulas_are_carried(keepers, base, order, order.size, sheet, known, region)
  prove every position, keeper in keepers {
    is_carried(keeper.rule.value, base, sheet, known, region)
  } by {
    prove order.has(position)
  }
}
