// A subtotal repeats the changes of the cells that it adds, so a net change leaves it out.
import ./difference { Difference }
import ./footprint { Footprint }
import ./region { Region }

// What a column's differences come to, without the `left_out` ones that are subtotals.
pub data NetChange { units: i128, left_out: Size }

// Returns the cells that these formulas keep as subtotals.
pub fn kept_by(formulas: [Footprint]) -> Region {
  var cells = Region()
  for each in formulas {
    if each.keeper.rule.is_subtotal() { cells.add([each.column()], each.covered) }
  }

  cells
}

pub fn net_change(listed: [Difference], column: Size, subtotals: Region) -> NetChange {
  var net = NetChange { units: 0, left_out: 0 }
  for cell in listed {
    if cell.column != column { continue }
    if subtotals.has(column, cell.row) { net.left_out += 1 } else { net.units += cell.change() }
  }

  net
}
