// A subtotal repeats the changes of the cells that it adds, so a net change leaves it out.
import ./difference { Difference }
import ./footprint { Footprint }
import ./keeping
import ./region { Region }
import ./rule { Keeper }
import ./sheet { Sheet }

// What a column's differences come to, without the `left_out` ones that are subtotals.
pub data NetChange { units: i128, left_out: Size }

// One of the formulas keeps this cell as a subtotal.
pub spec fn is_at(keepers: [Keeper], sheet: Sheet, column: Int, row: Int) -> Bool {
  any keeper in keepers {
    keeper.rule.is_subtotal and keeping.keeps(keeper.rule.value, sheet, column, row)
  }
}

// Returns the cells that these formulas keep as subtotals.
pub fn kept_by(formulas: [Footprint]) -> Region {
  claim every column: Size, row: Int {
    result.has(column, row)
      == any each in formulas { each.keeper.rule.is_subtotal and each.keeps(column, row) }
  }

  var cells = Region()
  for each in formulas {
    if each.keeper.rule.is_subtotal { cells.add([each.column()], each.covered) }
  }

  cells
}

pub fn net_change(listed: [Difference], column: Size, subtotals: Region) -> NetChange {
  // Each of the column's differences is added exactly, or else it's a subtotal and is in the count.
  claim result.units == listed.sum(cell => {
    if cell.column == column and not subtotals.has(column, cell.row) {
      cell.imagined - cell.real
    } else {
      0
    }
  })

  claim result.left_out
    == listed.count(cell => cell.column == column and subtotals.has(column, cell.row))

  // Nothing goes missing in silence.
  claim if result.left_out == 0 {
    result.units
      == listed.sum(cell => if cell.column == column { cell.imagined - cell.real } else { 0 })
  }

  var net = NetChange { units: 0, left_out: 0 }
  for cell in listed {
    if cell.column != column { continue }
    if subtotals.has(column, cell.row) { net.left_out += 1 } else { net.units += cell.change() }
  }

  net
}
