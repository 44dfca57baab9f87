// A set of cells: for each column, the rows that it includes.
import bitset { BitSet }
import bytes { Bytes }

pub type Region { columns: List<BitSet> = [] }

pub Region is Bytes

pub fn Region.new() -> Region { Region {} }

pub fn Region.of(columns: [Size], rows: BitSet) -> Region {
  claim every column: Size, row: Int {
    result.has(column, row) == (columns.has(column) and rows.has(row))
  }

  var region = Region()
  region.add(columns, rows)
  region
}

pub fn Region.has(self, column: Size, row: Int) -> Bool {
  column < @columns.size and @columns[column].has(row)
}

// Returns true if it has this column on one of the rows.
pub fn Region.has_any(self, column: Size, rows: BitSet) -> Bool {
  claim result == any row: Int { rows.has(row) and @has(column, row) }

  column < @columns.size and @columns[column].has_any(rows)
}

// Returns true if it has this column on all of the rows.
pub fn Region.has_all(self, column: Size, rows: BitSet) -> Bool {
  claim if result {
    every row: Int {
      if rows.has(row) { @has(column, row) }
    }
  }

  if column < @columns.size { @columns[column].has_all(rows) } else { rows.is_empty() }
}

pub spec fn Region.is_within(self, row_count: Int) -> Bool {
  every column: Size, row: Int {
    if @has(column, row) { 0 <= row < row_count }
  }
}

pub spec fn Region.includes(self, other: Region) -> Bool {
  every column: Size, row: Int {
    if other.has(column, row) { @has(column, row) }
  }
}

pub fn Region.is_empty(self) -> Bool {
  claim if result {
    every column: Size, row: Int { not @has(column, row) }
  }

  @columns.all(rows => rows.is_empty())
}

// Returns the rows that it has in any of these columns.
pub fn Region.rows_in(self, columns: [Size]) -> BitSet {
  claim every row: Int {
    result.has(row) == any column in columns { @has(column, row) }
  }

  var rows = BitSet.new()
  for column in columns {
    if column < @columns.size { rows.add_all(@columns[column]) }
  }

  rows
}

pub fn Region.rows(self) -> BitSet {
  claim every column: Size, row: Int {
    if @has(column, row) { result.has(row) }
  }

  @rows_in(List.filled_by(@columns.size, column => column))
}

pub fn Region.add(edit self, columns: [Size], rows: BitSet) {
  claim every column: Size, row: Int {
    @has(column, row) == ((old self).has(column, row) or (columns.has(column) and rows.has(row)))
  }

  for column in columns {
    @columns.grow_to(column + 1, BitSet.new())
    @columns[column].add_all(rows)
  }
}

pub fn Region.add_all(edit self, other: Region) {
  claim every column: Size, row: Int {
    @has(column, row) == ((old self).has(column, row) or other.has(column, row))
  }

  for next, rows in other.columns {
    invariant every column: Size, row: Int {
      @has(column, row)
        == ((old self).has(column, row) or (column < next and other.has(column, row)))
    }

    @add([next], rows)
  }
}

pub fn Region.remove(edit self, column: Size, rows: BitSet) {
  claim every other: Size, row: Int {
    @has(other, row) == ((old self).has(other, row) and not (other == column and rows.has(row)))
  }

  if column < @columns.size { @columns[column].remove_all(rows) }
}

pub fn Region.remove_all(edit self, other: Region) {
  claim every column: Size, row: Int {
    @has(column, row) == ((old self).has(column, row) and not other.has(column, row))
  }

  for column, rows in other.columns {
    if column < @columns.size { @columns[column].remove_all(rows) }
  }
}

pub fn Region.without(self, other: Region) -> Region {
  var rest = copy self
  rest.remove_all(other)
  rest
}

pub fn Region.shared_with(self, other: Region) -> Region { @without(@without(other)) }
