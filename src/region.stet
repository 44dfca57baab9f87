// A set of cells: for each column, the rows that it includes.
import bitset { BitSet }

pub type Region { columns: List<BitSet> = [] }

pub fn Region.new() -> Region { Region {} }

pub fn Region.of(columns: [Size], rows: BitSet) -> Region {
  var region = Region()
  region.add(columns, rows)
  region
}

pub fn Region.has(self, column: Size, row: Int) -> Bool {
  column < @columns.size and @columns[column].has(row)
}

pub fn Region.count(self) -> Int { @columns.sum(rows => rows.count()) }

pub fn Region.is_empty(self) -> Bool { @columns.all(rows => rows.is_empty()) }

// Returns the rows that it has in any of these columns.
pub fn Region.rows_in(self, columns: [Size]) -> BitSet {
  var rows = BitSet.new()
  for column in columns {
    if column < @columns.size { rows.add_all(@columns[column]) }
  }

  rows
}

pub fn Region.rows(self) -> BitSet { @rows_in(List.filled_by(@columns.size, column => column)) }

pub fn Region.add(edit self, columns: [Size], rows: BitSet) {
  for column in columns {
    @columns.grow_to(column + 1, BitSet.new())
    @columns[column].add_all(rows)
  }
}

pub fn Region.add_all(edit self, other: Region) {
  for column, rows in other.columns { @add([column], rows) }
}

pub fn Region.remove_all(edit self, other: Region) {
  for column, rows in other.columns {
    if column < @columns.size { @columns[column].remove_all(rows) }
  }
}

pub fn Region.without(self, other: Region) -> Region {
  var rest = copy self
  rest.remove_all(other)
  rest
}

pub fn Region.shared_with(self, other: Region) -> Region { @without(@without(other)) }
