// Runs a statement on the whole budget, and then brings the kept cells up to date.
import ./filter { Filter, RowFault, Selection }
import ./footprint { Conflict, Footprint }
import ./refresh { Tally }
import ./region { Region }
import ./rule { Keeper }
import ./sheet { Sheet }
import ./statement { Statement, Survey }

// What a formula's conditions select. Few statements change that, so many share each selection.
pub data Coverage { keeper: Keeper, covered: Frozen<Selection>, summed: List<Frozen<Selection>> }

// The formulas that stand after a statement, from the oldest, and the `totals` of each one's sums.
// `order` has their positions, with each after those that feed it. Bringing them up to date changed
// no cell outside `stirred`.
pub data Standing {
  formulas: List<Coverage> = [],
  totals: List<List<i128>> = [],
  order: List<Size> = [],
  stirred: Region = Region(),
}

pub fn Coverage.footprint(self) -> Footprint {
  Footprint { keeper: @keeper, covered: @covered.rows, summed: @summed.map(each => copy each.rows) }
}

pub fn Standing.footprints(self) -> List<Footprint> { @formulas.map(each => each.footprint()) }
pub fn Standing.keepers(self) -> List<Keeper> { @formulas.map(each => copy each.keeper) }

pub fn Standing.kept_cells(self) -> Region {
  var cells = Region()
  for formula in @formulas {
    cells.add([formula.keeper.rule.column()], formula.covered.rows)
  }

  cells
}

pub fn Standing.coverage_of(self, number: Size) -> read Coverage? {
  @formulas.first_where(each => each.keeper.number == number)
}

// Tests the formula's conditions on every row.
pub fn cover(keeper: Keeper, sheet: Sheet) -> Coverage {
  Coverage {
    keeper,
    summed: keeper.rule.sums.map(sum => Frozen.of(sum.filter.select(sheet, sheet.all_rows(), []))),
    covered: Frozen.of(keeper.rule.filter.select(sheet, sheet.all_rows(), [])),
  } catch RowFault(failure) {
    fail footprint.fault_in(keeper, failure)
  }
}

fn retested(
  filter: Filter,
  earlier: Frozen<Selection>,
  sheet: Sheet,
  written: Region,
) -> Frozen<Selection> {
  rows = written.rows_in(filter.columns())
  if rows.first_from(0) is none { return earlier }
  var selection = copy earlier.value
  filter.retest(edit selection, sheet, rows, [])
  Frozen.of(selection)
}

// Tests its conditions again wherever they read a cell that has been written.
fn Coverage.after(self, sheet: Sheet, written: Region) -> Coverage {
  if not @keeper.rule.tests_any(written) { return self }
  Coverage {
    keeper: @keeper,
    summed: List.filled_by(@summed.size, index => {
      retested(@keeper.rule.sums[index].filter, @summed[index], sheet, written)
    }),
    covered: retested(@keeper.rule.filter, @covered, sheet, written),
  } catch RowFault(failure) {
    fail footprint.fault_in(@keeper, failure)
  }
}

// `earlier` has formulas that were up to date before `written` was set. Any other is worked out
// anew.
fn settle(keepers: [Keeper], earlier: [Coverage], written: Region, edit sheet: Sheet) -> Standing {
  var formulas = List<Coverage>(), footprints = List<Footprint>(), stirred = copy written
  for keeper in keepers {
    known = earlier.first_where(each => each.keeper == keeper)
    coverage = if known is some(old_one) {
      old_one.after(sheet, written)
    } else {
      cover(keeper, sheet)
    }

    found = coverage.footprint()
    found.stir(written, known is none, edit stirred)
    formulas.push(coverage)
    footprints.push(found)
  }

  order = footprint.arrange(footprints, written)
  footprint.spread(footprints, edit stirred)
  tallies = footprints.map(each => each.summed.map(rows => Tally { rest: 0, rows }))
  refresh.work_out(footprints, order, stirred, tallies, edit sheet)
  Standing { formulas, totals: footprints.map(each => totals_on(sheet, each)), order, stirred }
}

fn totals_on(sheet: Sheet, formula: Footprint) -> List<i128> {
  sums = formula.keeper.rule.sums
  List.filled_by(
    sums.size,
    index => refresh.add_up(sheet, sums[index].column, formula.summed[index]),
  )
}

// `keepers` are the formulas that stand after the statement. `earlier` is what the statement before
// it left, or else empty.
pub fn run(
  update: Statement,
  keepers: [Keeper],
  earlier: Standing,
  edit sheet: Sheet,
) -> (Survey, Standing) {
  if keepers.is_empty() { return (update.run(edit sheet), Standing {}) }

  var next = copy sheet
  survey = update.run(edit next)
  standing = settle(keepers, earlier.formulas, update.targets(survey.selection.rows), edit next)
  sheet = next
  (survey, standing)
}
