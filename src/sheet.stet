// The budget's figures at one point in its history.
import bitset { BitSet }
import ./region { Region }

// A cell holds a count of its column's smallest units, or the number that stands for a text.
// Rows and columns are counted from 0, and column 0 has the line numbers.
pub data Sheet { columns: List<List<Int>> }

// For proofs, a cell that's off the sheet is 0.
pub spec fn Sheet.cell(self, column: Int, row: Int) -> Int { @columns.get(column)?.get(row) else 0 }

pub spec fn Sheet.row_count(self) -> Int { @columns.first()?.size else 0 }

pub spec fn Sheet.has_shape_of(self, other: Sheet) -> Bool {
  @columns.size == other.columns.size
    and @row_count() == other.row_count()
    and every column, cells in @columns { cells.size == other.columns[column].size }
}

pub spec fn Sheet.has_cell(self, column: Int, row: Int) -> Bool {
  0 <= column < @columns.size and 0 <= row < @columns[column].size
}

// These cells are up to date: they're as they are in `whole`, which a full replay gave.
pub spec fn Sheet.agrees_on(self, whole: Sheet, cells: Region) -> Bool {
  @has_shape_of(whole) and every row in 0..whole.row_count(), column: Size {
    if cells.has(column, row) { @cell(column, row) == whole.cell(column, row) }
  }
}

pub fn Sheet.height(self) -> Size { @columns[0].size }

pub fn Sheet.all_rows(self) -> BitSet {
  claim every row: Int { result.has(row) == (0 <= row < @row_count()) }

  BitSet.new().complement(@height())
}

pub fn Sheet.set(edit self, column: Size, row: Size, units: Int) {
  claim @has_shape_of(old self)
  claim every other_column: Size, other_row: Size {
    @cell(other_column, other_row)
      == if (other_column, other_row) == (column, row) {
        units
      } else {
        (old self).cell(other_column, other_row)
      }
  }

  @columns[column][row] = units
}

// It has these cells of `source`, and is otherwise as it was `before`.
pub spec fn Sheet.has_cells_of(self, source: Sheet, cells: Region, before: Sheet) -> Bool {
  @has_shape_of(before) and every column: Size, row: Size {
    @cell(column, row)
      == if column < source.columns.size and cells.has(column, row) {
        source.cell(column, row)
      } else {
        before.cell(column, row)
      }
  }
}

pub fn Sheet.take_cells(edit self, source: Sheet, cells: Region) {
  claim @has_cells_of(source, cells, old self)

  for next, saved in source.columns {
    rows = cells.rows_in([next]).list()
    spec start = self
    for done, row in rows {
      invariant every column: Size, other: Size {
        @cell(column, other)
          == if column == next and rows[..done].has(other) {
            source.cell(column, other)
          } else {
            start.cell(column, other)
          }
      }

      @set(next, row, saved[row])
    }
  }
}

// The real past and the changed one, at the same point in the log. During a replay, only the cells
// that it needs are up to date.
pub data Pasts { real: Sheet, imagined: Sheet }

pub spec fn Pasts.agree_on(self, whole: Pasts, cells: Region) -> Bool {
  @real.agrees_on(whole.real, cells) and @imagined.agrees_on(whole.imagined, cells)
}

pub spec fn Pasts.differ_only_in(self, reach: Region) -> Bool {
  @imagined.has_shape_of(@real)
    and reach.is_within(@real.row_count())
    and every row in 0..@real.row_count(), column: Size {
      reach.has(column, row) or @real.cell(column, row) == @imagined.cell(column, row)
    }
}

pub fn Pasts.differ_at(self, column: Size, row: Size) -> Bool {
  @real.columns[column][row] != @imagined.columns[column][row]
}
