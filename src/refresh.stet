// Works out some kept cells, once it's known which rows each formula covers.
import bitset { BitSet }
import ./filter { RowFault }
import ./footprint { Footprint }
import ./region { Region }
import ./sheet { Sheet }

// How to find a sum's total: add the cells on these rows to `rest`, which stands for all the
// others.
pub data Tally { rest: i128, rows: BitSet }

pub fn add_up(sheet: Sheet, column: Size, rows: BitSet) -> i128 {
  var total: i128 = 0
  for row in rows.list() { total += sheet.columns[column][row] }
  total
}

// Sets those of the cells that this formula keeps. There's a tally for each of its sums.
fn work_out_one(formula: Footprint, cells: Region, tallies: [Tally], edit sheet: Sheet) {
  rows = formula.rows_keeping(cells).list()
  if rows.is_empty() { return }

  rule = formula.keeper.rule
  totals = List.filled_by(rule.sums.size, index => {
    tallies[index].rest + add_up(sheet, rule.sums[index].column, tallies[index].rows)
  })

  for row in rows {
    units = rule.assignment.units(sheet, row, totals) catch RowFault(failure) {
      fail footprint.fault_in(formula.keeper, failure)
    }

    sheet.set(rule.column(), row, units)
  }
}

// Sets those of the cells that are kept. `order` has each formula after those that feed it, so it
// only reads figures that are up to date.
pub fn work_out(
  formulas: [Footprint],
  order: [Size],
  cells: Region,
  tallies: [List<Tally>],
  edit sheet: Sheet,
) {
  for index in order {
    work_out_one(formulas[index], cells, tallies[index], edit sheet)
  }
}
