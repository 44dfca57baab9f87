// The terms and lemmas behind the claims of upkeep.stet.
part of upkeep

// The sheet is as it was `before`, outside the written cells, and those are on it.
pub spec fn has_written(written: Region, sheet: Sheet, before: Sheet) -> Bool {
  footprint.differ_only_in(written, sheet, before) and written.is_within(sheet.row_count())
}

// The move's statement has just set these cells of the sheet.
spec fn is_made(move: Move, keepers: [Keeper], written: Region, sheet: Sheet) -> Bool {
  move.keepers == keepers
    and sheet == move.base()
    and has_written(written, move.base(), move.before)
    and every column: Size, row: Int { written.has(column, row) == move.sets(column, row) }
}

spec fn Coverage.is_calm_outside(self, stirred: Region, written: Region, before: Sheet) -> Bool {
  made = @keeper.rule.value
  footprint.is_stirred_in(
    made,
    @covered.rows,
    stirred,
    written,
    not keeping.is_kept_up(made, before),
  )
}

pub proof fn same_tests_keep_coverage(each: Coverage, a: Sheet, b: Sheet) {
  require each.is_on(a), keeping.selects_alike(each.keeper.rule.value, a, b)
  claim each.is_on(b)
}

pub proof fn untested_writes_keep_coverage(
  each: Coverage,
  written: Region,
  sheet: Sheet,
  before: Sheet,
) {
  require each.is_on(before), has_written(written, sheet, before)
  require every column in each.keeper.rule.tested, row: Int { not written.has(column, row) }
  claim each.is_on(sheet)

  prove every row in 0..before.row_count() {
    keeping.tests_alike(each.keeper.rule.value, before, sheet, row)
  } by {
    keeping.rule_tests_alike(each.keeper.rule.value, before, sheet, row)
  }
}

pub proof fn found_rows_are_selected(selection: Selection, filter: Filter, sheet: Sheet) {
  require is_found_by(selection, filter, sheet)
  claim footprint.is_selected(selection.rows, filter, sheet)
}

pub proof fn coverage_has_footprint_on(each: Coverage, found: Footprint, sheet: Sheet) {
  require each.is_on(sheet), each.has_footprint(found)
  claim found.is_on(sheet)
  claim every row in 0..sheet.row_count() {
    not keeping.test_fails_on(each.keeper.rule.value, sheet, row)
  }
}

// They're the coverages of the move's formulas once its statement has run, and their footprints.
pub spec fn are_found_for(move: Move, formulas: [Coverage], footprints: [Footprint]) -> Bool {
  formulas.size == footprints.size == move.keepers.size and every position, each in formulas {
    each.keeper == move.keepers[position]
      and each.is_on(move.base())
      and each.has_footprint(footprints[position])
  }
}

pub proof fn footprints_are_on_base(formulas: [Coverage], footprints: [Footprint], move: Move) {
  require are_found_for(move, formulas, footprints)
  claim footprint.are_on(footprints, move.keepers, move.base())
}

proof fn footprints_are_of_move(
  formulas: [Coverage],
  footprints: [Footprint],
  written: Region,
  move: Move,
) {
  require are_found_for(move, formulas, footprints)
  require every column: Size, row: Int { written.has(column, row) == move.sets(column, row) }
  claim footprint.are_of(footprints, written, move)
}

proof fn unstirred_cells_are_right(
  formulas: [Coverage],
  footprints: [Footprint],
  order: [Size],
  written: Region,
  first: Region,
  stirred: Region,
  move: Move,
) {
  require are_found_for(move, formulas, footprints),
    keeping.is_arranged(move.keepers, move.base(), order)
  require has_written(written, move.base(), move.before),
    first.includes(written),
    stirred.includes(first)
  require every each in formulas { each.is_calm_outside(first, written, move.before) }
  require every each in footprints { each.is_spread_in(stirred) }
  claim keeping.is_as_known(move.keepers, move.base(), move.before, stirred)
  claim footprint.differ_only_in(stirred, move.after(), move.base())

  footprints_are_on_base(formulas, footprints, move)

  footprint.calm_cells_carry_over(footprints, move, written, stirred)
  keeping.known_cells_carry_over(move.keepers, move.base(), order, move.before, stirred)
}

proof fn whole_sums_are_enough(
  footprints: [Footprint],
  tallies: [List<Tally>],
  order: [Size],
  stirred: Region,
  move: Move,
) {
  require footprint.are_on(footprints, move.keepers, move.base())
  require keeping.is_arranged(move.keepers, move.base(), order)
  require footprint.differ_only_in(stirred, move.after(), move.base())
  require tallies.size == footprints.size and every position, each in footprints {
    tallies[position].size == each.summed.size and every index, tally in tallies[position] {
      tally.rest == 0 and identical(tally.rows, each.summed[index])
    }
  }

  spec aim = Aim { move, wanted: none }
  claim aim.is_ready(footprints, order, stirred, tallies, move.base())

  keeping.settled_solves(move.keepers, move.base(), order)
  prove every position, each in footprints {
    aim.supplies_all(each, tallies[position], stirred)
  } by {
    prove every index, sum in each.keeper.rule.sums {
      tallies[position][index].finds(sum, each.summed[index], move.after())
    } by {
      refresh.selected_rows_make_total(sum, each.summed[index], move.after())
    }
  }
}

proof fn all_is_settled(
  formulas: [Coverage],
  footprints: [Footprint],
  order: [Size],
  stirred: Region,
  sheet: Sheet,
  move: Move,
) {
  require are_found_for(move, formulas, footprints),
    keeping.is_arranged(move.keepers, move.base(), order)
  require keeping.is_as_known(move.keepers, move.base(), move.before, stirred)
  require Aim { move, wanted: none }.is_met(stirred, sheet)
  claim sheet == move.after()
  claim every keeper in move.keepers { keeping.is_kept_up(keeper.rule.value, move.after()) }
  claim every each in formulas { each.is_on(move.after()) }
  claim every each in footprints { each.is_on(move.after()) }

  keeping.settled_solves(move.keepers, move.base(), order)

  prove every each in formulas { each.is_on(move.after()) } by {
    same_tests_keep_coverage(each, move.base(), move.after())
  }

  prove every position, each in footprints { each.is_on(move.after()) } by {
    coverage_has_footprint_on(formulas[position], each, move.after())
  }
}

pub proof fn logged_cells_are_kept(real: Standing, move: Move) {
  require real.is_true_of(move)
  claim every column: Size, row: Int {
    real.keeps(column, row) == keeping.is_kept(move.keepers, move.base(), column, row)
  }
}
