// The cells that standing formulas keep and read, and the order that this puts them in.
import bitset { BitSet }
import ./filter { RowFault }
import ./formula { Fault }
import ./region { Region }
import ./rule { Keeper }

// The rows that a formula covers, and those that each of its sums adds.
pub data Footprint { keeper: Keeper, covered: BitSet, summed: List<BitSet> }

pub type Trouble = set_by_hand | kept_twice(other: Size) | feeds_itself | fault(Fault)

// A statement is refused, because of what it would do to formula `number` on this row.
pub data Conflict { number: Size, row: Size, trouble: Trouble }

pub fn fault_in(keeper: Keeper, failure: RowFault) -> Conflict {
  Conflict { number: keeper.number, row: failure.row, trouble: :fault(failure.fault) }
}

pub fn Footprint.column(self) -> Size { @keeper.rule.column() }

// Returns the rows on which it keeps one of these cells.
pub fn Footprint.rows_keeping(self, cells: Region) -> BitSet {
  var rows = cells.rows_in([@column()])
  rows.retain_all(@covered)
  rows
}

fn Footprint.adds_any(self, cells: Region) -> Bool {
  for index, sum in @keeper.rule.sums {
    if cells.has_any(sum.column, @summed[index]) { return true }
  }

  false
}

fn Footprint.reads_any(self, cells: Region) -> Bool {
  @adds_any(cells) or @keeper.rule.inputs.any(column => cells.has_any(column, @covered))
}

// Returns true if the cells have all that it reads to work out these rows.
fn Footprint.has_inputs_in(self, cells: Region, rows: BitSet) -> Bool {
  for index, sum in @keeper.rule.sums {
    if not cells.has_all(sum.column, @summed[index]) { return false }
  }

  @keeper.rule.inputs.all(column => cells.has_all(column, rows))
}

// Adds the cells that it may have to work out because it's new, or because its conditions read a
// cell that has been written.
pub fn Footprint.stir(self, written: Region, is_new: Bool, edit stirred: Region) {
  rows = written.rows_in(@keeper.rule.tested)
  stirred.add([@column()], rows)
  if is_new or (@summed.size > 0 and rows.first_from(0) is not none) {
    stirred.add([@column()], @covered)
  }
}

// Adds each kept cell that's worked out from one of the cells, directly or through others.
pub fn spread(footprints: [Footprint], edit cells: Region) {
  loop {
    var has_grown = false
    for each in footprints {
      var rows = if each.adds_any(cells) {
        each.covered
      } else {
        cells.rows_in(each.keeper.rule.inputs)
      }

      rows.retain_all(each.covered)
      if cells.has_all(each.column(), rows) { continue }
      cells.add([each.column()], rows)
      has_grown = true
    }

    if not has_grown { return }
  }
}

// Adds each cell that's read to work out one of the cells, directly or through others.
pub fn gather(footprints: [Footprint], edit cells: Region) {
  loop {
    var has_grown = false
    for each in footprints {
      if not cells.has_any(each.column(), each.covered) { continue }
      rows = each.rows_keeping(cells)
      if each.has_inputs_in(cells, rows) { continue }
      cells.add(each.keeper.rule.inputs, rows)
      for index, sum in each.keeper.rule.sums { cells.add([sum.column], each.summed[index]) }
      has_grown = true
    }

    if not has_grown { return }
  }
}

// Returns every kept cell. `set_cells` are those that the statement has just set.
fn kept_cells(footprints: [Footprint], set_cells: Region) -> Region {
  var kept = Region()
  for index, each in footprints {
    number = each.keeper.number
    if each.rows_keeping(set_cells).first_from(0) is some(row) {
      fail Conflict { number, row, trouble: :set_by_hand }
    }

    if each.rows_keeping(kept).first_from(0) is some(row) {
      other = footprints[..index].first_where(earlier => {
        earlier.column() == each.column() and earlier.covered.has(row)
      }) else panic("an earlier formula added the cell")

      fail Conflict { number, row, trouble: :kept_twice(other.keeper.number) }
    }

    kept.add([each.column()], each.covered)
  }

  kept
}

// Returns a row on which it keeps a cell that the reader reads.
fn Footprint.row_feeding(self, reader: Footprint) -> Size? {
  var rows = if reader.keeper.rule.inputs.has(@column()) { reader.covered } else { BitSet.new() }
  for index, sum in reader.keeper.rule.sums {
    if sum.column == @column() { rows.add_all(reader.summed[index]) }
  }

  rows.retain_all(@covered)
  rows.first_from(0)
}

// Each of the `stuck` formulas is fed by one of them, so going from feeder to feeder ends in a
// loop.
fn find_loop(footprints: [Footprint], stuck: [Size]) -> Conflict {
  var reader = stuck[stuck.size - 1], seen = BitSet.new()
  loop {
    seen.add(reader)
    feeder = stuck.first_where(
      index => footprints[index].row_feeding(footprints[reader]) is not none
    ) else panic("a formula is only stuck if one that's stuck feeds it")
    if seen.has(feeder) {
      row = footprints[feeder].row_feeding(footprints[reader]) else panic("it's a feeder")
      return Conflict { number: footprints[feeder].keeper.number, row, trouble: :feeds_itself }
    }

    reader = feeder
  }
}

// Returns the formulas' positions, with each one after all that feed it. `set_cells` are those that
// the statement has just set.
pub fn arrange(footprints: [Footprint], set_cells: Region) -> List<Size> {
  var pending = kept_cells(footprints, set_cells), order = List<Size>()
  var waiting = List.filled_by(footprints.size, index => index)
  while not waiting.is_empty() {
    var stuck = List<Size>()
    for index in waiting {
      if footprints[index].reads_any(pending) {
        stuck.push(index)
      } else {
        order.push(index)
        pending.remove(footprints[index].column(), footprints[index].covered)
      }
    }

    if stuck.size == waiting.size { fail find_loop(footprints, stuck) }
    waiting = stuck
  }

  order
}
