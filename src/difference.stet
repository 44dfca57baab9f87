// The cells that differ between the two pasts.
import ./carriers { Carriers }
import ./region { Region }
import ./sheet { Pasts }

// A cell that would be different today. `label` is the cell that names its row, if there is one,
// and `carriers` are the numbers of the statements that carried the difference: the changed one,
// and then the others in order.
pub data Difference {
  row: Size,
  label: Int?,
  column: Size,
  real: Int,
  imagined: Int,
  carriers: List<Size>,
}

pub fn Difference.change(self) -> i128 { i128(@imagined) - @real }

// The list has every cell that differs, with its value in each past, and nothing else.
pub spec fn lists_exactly(listed: [Difference], pasts: Pasts, label_column: Size?) -> Bool {
  is_in_order(listed)
    and (every cell in listed { cell.is_in(pasts, label_column) })
    and every row in 0..pasts.real.row_count(), column: Size {
      accounts_for(listed, pasts, column, row)
    }
}

// It has this cell of both sheets, and the real label of its row.
pub spec fn Difference.is_in(self, pasts: Pasts, label_column: Size?) -> Bool {
  @real == pasts.real.cell(@column, @row)
    and @imagined == pasts.imagined.cell(@column, @row)
    and @real != @imagined
    and if label_column is some(labels) {
      @label == pasts.real.cell(labels, @row)
    } else {
      @label is none
    }
}

// The cell is the same in both pasts, or else it's listed.
pub spec fn accounts_for(listed: [Difference], pasts: Pasts, column: Int, row: Int) -> Bool {
  pasts.real.cell(column, row) == pasts.imagined.cell(column, row)
    or any cell in listed { cell.column == column and cell.row == row }
}

spec fn Difference.is_before(self, column: Int, row: Int) -> Bool {
  @row < row or (@row == row and @column < column)
}

// They're in order of row and column, so no cell is listed twice.
pub spec fn is_in_order(listed: [Difference]) -> Bool {
  every next in 1..listed.size {
    listed[next - 1].is_before(listed[next].column, listed[next].row)
  }
}

// Lists the cells in the reach that differ. The others may not be up to date.
pub fn list_within(
  reach: Region,
  pasts: Pasts,
  carried: Carriers,
  label_column: Size?,
) -> List<Difference> {
  claim is_in_order(result)
  claim every cell in result {
    reach.has(cell.column, cell.row) and cell.is_in(pasts, label_column)
  }

  claim every column in 0..pasts.real.columns.size, row: Int {
    if reach.has(column, row) { accounts_for(result, pasts, column, row) }
  }

  var found = List<Difference>()
  rows = reach.rows().list()
  for done, row in rows {
    invariant every cell in found { done > 0 and cell.row <= rows[done - 1] }
    invariant every cell in found {
      reach.has(cell.column, cell.row) and cell.is_in(pasts, label_column)
    }

    for column in 0..pasts.real.columns.size {
      invariant every cell in found { cell.is_before(column, row) }

      invariant every earlier in rows[..done], other in 0..pasts.real.columns.size {
        if reach.has(other, earlier) { accounts_for(found, pasts, other, earlier) }
      }

      invariant every other in 0..column {
        if reach.has(other, row) { accounts_for(found, pasts, other, row) }
      }

      if not reach.has(column, row) or not pasts.differ_at(column, row) { continue }
      found.push(Difference {
        row,
        label: label_column.map(labels => pasts.real.columns[labels][row]),
        column,
        real: pasts.real.columns[column][row],
        imagined: pasts.imagined.columns[column][row],
        carriers: carried.of_cell(column, row),
      })
    }
  }

  found
}
