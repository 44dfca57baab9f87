type Column = Size where it < 4
type Row = Size where it < 130

fn Region.count(self) -> Int { @columns.sum(rows => rows.count()) }

fn region_of(cells: [(Column, Row)]) -> Region {
  var region = Region()
  for (column, row) in cells { region.add([column], BitSet.of([row])) }
  region
}

test "regions combine as sets of cells do" (a: List<(Column, Row)>, b: List<(Column, Row)>) {
  (first, second) = (region_of(a), region_of(b))
  var union = copy first
  union.add_all(second)
  expect union.count() == Set.of(a + b).size
  expect first.is_empty() == a.is_empty()
  for (column, row) in a + b {
    (in_a, in_b) = (a.has((column, row)), b.has((column, row)))
    expect union.has(column, row)
    expect first.rows_in([column]).has(row) == in_a
    expect first.without(second).has(column, row) == (in_a and not in_b)
    expect first.shared_with(second).has(column, row) == (in_a and in_b)
  }
}
