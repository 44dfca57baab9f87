// The cells that standing formulas keep and read, and the order that this puts them in.
part proofs/footprint

import bitset { BitSet }
import ./filter { Filter, RowFault, same_inputs_give_same_test }
import ./expression { Fault }
import ./keeping { Move }
import ./region { Region }
import ./rule { Keeper, Rule }
import ./sheet { Sheet }

// The rows that a formula covers, and those that each of its sums adds.
pub data Footprint { keeper: Keeper, covered: BitSet, summed: List<BitSet> }
  where summed.size == keeper.rule.sums.size

pub type Trouble = set_by_hand | kept_twice(other: Size) | feeds_itself | fault(Fault)

// A statement is refused, because of what it would do to formula `number` on this row.
pub data Conflict { number: Size, row: Size, trouble: Trouble }

// A full run of the move has this trouble. That a loop goes through the formula and the row that
// are named isn't claimed.
pub spec fn Conflict.is_true_of(self, move: Move) -> Bool {
  if @trouble is :feeds_itself { return not move.has_order() }
  any position, keeper in move.keepers {
    keeper.number == @number and @is_true_at(position, keeper, move)
  }
}

spec fn Conflict.is_true_at(self, position: Int, keeper: Keeper, move: Move) -> Bool {
  (made, base) = (keeper.rule.value, move.base())
  is_covered = keeping.admits(made.filter, base, @row)
  match @trouble {
    :set_by_hand => is_covered and move.sets(made.assignment.column, @row)
    :kept_twice(number) => is_covered and any elsewhere, other in move.keepers {
      elsewhere != position
        and other.number == number
        and keeping.keeps(other.rule.value, base, made.assignment.column, @row)
    }
    :fault(_) => keeping.test_fails_on(made, base, @row)
      or (is_covered and keeping.figure(made, move.after(), @row) is none)
    :feeds_itself => false
  }
}

// These are the rows that the filter selects.
pub spec fn is_selected(rows: BitSet, filter: Filter, sheet: Sheet) -> Bool {
  every row: Int { rows.has(row) == keeping.admits(filter, sheet, row) }
}

// It has exactly the rows that its formula covers and adds on this sheet.
pub spec fn Footprint.is_on(self, sheet: Sheet) -> Bool {
  is_selected(@covered, @keeper.rule.filter, sheet)
    and every index, sum in @keeper.rule.sums { is_selected(@summed[index], sum.filter, sheet) }
}

pub spec fn are_on(footprints: [Footprint], keepers: [Keeper], sheet: Sheet) -> Bool {
  footprints.size == keepers.size and every position, each in footprints {
    each.keeper == keepers[position] and each.is_on(sheet)
  }
}

pub spec fn Footprint.keeps(self, column: Int, row: Int) -> Bool {
  column == @keeper.rule.assignment.column and @covered.has(row)
}

// One of its sums adds one of the cells.
pub spec fn Footprint.adds_from(self, cells: Region) -> Bool {
  any index, sum in @keeper.rule.sums, row: Int {
    @summed[index].has(row) and cells.has(sum.column, row)
  }
}

// The cells include each that it works out from one of them.
pub spec fn Footprint.is_spread_in(self, cells: Region) -> Bool {
  every row: Int {
    if @covered.has(row) and not cells.has(@keeper.rule.assignment.column, row) {
      not @adds_from(cells) and every column in @keeper.rule.inputs { not cells.has(column, row) }
    }
  }
}

// The cells include all that it reads to work out this row.
pub spec fn Footprint.has_inputs_for(self, row: Int, cells: Region) -> Bool {
  (every column in @keeper.rule.inputs { cells.has(column, row) })
    and every index, sum in @keeper.rule.sums, other: Int {
      if @summed[index].has(other) { cells.has(sum.column, other) }
    }
}

pub spec fn Footprint.is_gathered_in(self, cells: Region) -> Bool {
  every row: Int {
    if @covered.has(row) and cells.has(@keeper.rule.assignment.column, row) {
      @has_inputs_for(row, cells)
    }
  }
}

// Where it keeps a cell outside `stirred`, it's not new, and no condition that matters reads a
// written cell.
pub spec fn is_stirred_in(
  made: Rule,
  covered: BitSet,
  stirred: Region,
  written: Region,
  is_new: Bool,
) -> Bool {
  every row: Int {
    if covered.has(row) and not stirred.has(made.assignment.column, row) {
      not is_new and every column in made.tested, other: Int {
        if other == row or made.sums.size > 0 { not written.has(column, other) }
      }
    }
  }
}

pub fn fault_in(keeper: Keeper, failure: RowFault) -> Conflict {
  Conflict { number: keeper.number, row: failure.row, trouble: :fault(failure.fault) }
}

pub fn Footprint.column(self) -> Size { @keeper.rule.column() }

// Returns the rows on which it keeps one of these cells.
pub fn Footprint.rows_keeping(self, cells: Region) -> BitSet {
  claim every row: Int {
    result.has(row) == (@covered.has(row) and cells.has(@column(), row))
  }

  var rows = cells.rows_in([@column()])
  rows.retain_all(@covered)
  rows
}

fn Footprint.adds_any(self, cells: Region) -> Bool {
  claim result == @adds_from(cells)

  for index, sum in @keeper.rule.sums {
    if cells.has_any(sum.column, @summed[index]) { return true }
  }

  false
}

fn Footprint.reads_any(self, cells: Region) -> Bool {
  claim result == any column: Size, row: Int { cells.has(column, row) and @reads(column, row) }

  @adds_any(cells) or @keeper.rule.inputs.any(column => cells.has_any(column, @covered))
}

// Returns true if the cells have all that it reads to work out these rows.
fn Footprint.has_inputs_in(self, cells: Region, rows: BitSet) -> Bool {
  claim if result {
    every row: Int {
      if rows.has(row) { @has_inputs_for(row, cells) }
    }
  }

  for index, sum in @keeper.rule.sums {
    if not cells.has_all(sum.column, @summed[index]) { return false }
  }

  @keeper.rule.inputs.all(column => cells.has_all(column, rows))
}

// Adds the cells that it may have to work out because it's new, or because its conditions read a
// cell that has been written.
pub fn Footprint.stir(self, written: Region, is_new: Bool, edit stirred: Region) {
  claim stirred.includes(old stirred)
    and is_stirred_in(@keeper.rule.value, @covered, stirred, written, is_new)

  rows = written.rows_in(@keeper.rule.tested)
  stirred.add([@column()], rows)
  if is_new or (@summed.size > 0 and not rows.is_empty()) { stirred.add([@column()], @covered) }
}

// Adds each kept cell that's worked out from one of the cells, directly or through others.
pub fn spread(footprints: [Footprint], edit cells: Region) {
  claim every each in footprints { each.is_spread_in(cells) }
  claim has_grown_by_kept(cells, old cells, footprints)

  loop {
    invariant has_grown_by_kept(cells, old cells, footprints)

    var has_grown = false
    for done, each in footprints {
      invariant has_grown_by_kept(cells, old cells, footprints)
      invariant has_grown or every earlier in footprints[..done] { earlier.is_spread_in(cells) }

      var rows = if each.adds_any(cells) {
        each.covered
      } else {
        cells.rows_in(each.keeper.rule.inputs)
      }

      rows.retain_all(each.covered)
      if cells.has_all(each.column(), rows) { continue }
      cells.add([each.column()], rows)
      has_grown = true
    }

    if not has_grown { return }
  }
}

// Adds each cell that's read to work out one of the cells, directly or through others.
pub fn gather(footprints: [Footprint], edit cells: Region) {
  claim cells.includes(old cells) and every each in footprints { each.is_gathered_in(cells) }

  loop {
    var has_grown = false
    for done, each in footprints {
      invariant has_grown or every earlier in footprints[..done] { earlier.is_gathered_in(cells) }

      if not cells.has_any(each.column(), each.covered) { continue }
      rows = each.rows_keeping(cells)
      if each.has_inputs_in(cells, rows) { continue }
      cells.add(each.keeper.rule.inputs, rows)
      for index, sum in each.keeper.rule.sums { cells.add([sum.column], each.summed[index]) }
      has_grown = true
    }

    if not has_grown { return }
  }
}

// Returns every kept cell. `set_cells` are those that the statement has just set.
fn kept_cells(footprints: [Footprint], set_cells: Region) -> Region {
  claim if succeeds {
    are_apart(footprints, set_cells) and is_pending(result, footprints, [])
  }

  claim if fails Conflict(conflict) { is_clash(conflict, footprints, set_cells) }

  var kept = Region()
  for index, each in footprints {
    invariant every column: Size, row: Int {
      kept.has(column, row) == any earlier in 0..index { footprints[earlier].keeps(column, row) }
    }

    invariant every done in 0..index, row: Int {
      if footprints[done].covered.has(row) {
        not set_cells.has(footprints[done].column(), row) and every earlier in 0..done {
          not footprints[earlier].keeps(footprints[done].column(), row)
        }
      }
    }

    number = each.keeper.number
    if each.rows_keeping(set_cells).first_from(0) is some(row) {
      fail Conflict { number, row, trouble: :set_by_hand }
    }

    if each.rows_keeping(kept).first_from(0) is some(row) {
      other = footprints[..index].first_where(earlier => {
        earlier.column() == each.column() and earlier.covered.has(row)
      }) else panic("an earlier formula added the cell")

      fail Conflict { number, row, trouble: :kept_twice(other.keeper.number) }
    }

    kept.add([each.column()], each.covered)
  }

  kept
}

// Returns a row on which it keeps a cell that the reader reads.
fn Footprint.row_feeding(self, reader: Footprint) -> Size? {
  var rows = if reader.keeper.rule.inputs.has(@column()) { reader.covered } else { BitSet.new() }
  for index, sum in reader.keeper.rule.sums {
    if sum.column == @column() { rows.add_all(reader.summed[index]) }
  }

  rows.retain_all(@covered)
  rows.first_from(0)
}

// Each of the `stuck` formulas is fed by one of them, so going from feeder to feeder ends in a
// loop.
fn find_loop(footprints: [Footprint], stuck: [Size]) -> Conflict {
  claim result.trouble is :feeds_itself

  var reader = stuck[stuck.size - 1], seen = BitSet.new()
  loop {
    seen.add(reader)
    feeder = stuck.first_where(
      index => footprints[index].row_feeding(footprints[reader]) is not none
    ) else panic("a formula is only stuck if one that's stuck feeds it")
    if seen.has(feeder) {
      row = footprints[feeder].row_feeding(footprints[reader]) else panic("it's a feeder")
      return Conflict { number: footprints[feeder].keeper.number, row, trouble: :feeds_itself }
    }

    reader = feeder
  }
}

// Moves each waiting formula that reads no `pending` cell to the order, and returns the others.
fn sweep(
  footprints: [Footprint],
  waiting: [Size],
  edit order: List<Size>,
  edit pending: Region,
) -> List<Size> {
  proved require are_disjoint(footprints),
    is_under_way(footprints, order, pending),
    is_rest(waiting, order, footprints.size)
  claim is_under_way(footprints, order, pending) and is_rest(result, order, footprints.size)
  claim if result.size == waiting.size { is_stuck(footprints, order) }

  var stuck = List<Size>()
  for done, index in waiting {
    invariant is_under_way(footprints, order, pending)
    invariant stuck.size <= done
      and order.size + stuck.size + waiting.size - done == footprints.size
    invariant every each in stuck { each < footprints.size and not order.has(each) }
    invariant every each in stuck, later in done..waiting.size { each < waiting[later] }
    invariant every later in done..waiting.size { not order.has(waiting[later]) }
    invariant every position in 0..footprints.size {
      order.has(position)
        or stuck.has(position)
        or any later in done..waiting.size { waiting[later] == position }
    }

    invariant if stuck.size == done {
      every each in stuck { is_fed(footprints, each, order) }
    }

    if footprints[index].reads_any(pending) {
      stuck.push(index)
    } else {
      spec before = pending
      pending.remove(footprints[index].column(), footprints[index].covered)
      proof placing_keeps_order(footprints, order, before, pending, index)
      order.push(index)
    }
  }

  stuck
}

// A formula's rows are found before any kept cell is worked out, so no condition may read one.
fn check_well_formed(footprints: [Footprint]) {
  claim every each in footprints, other in footprints {
    not other.keeper.rule.tested.has(each.column())
  }

  var kept = BitSet.new()
  for each in footprints { kept.add(each.column()) }
  if footprints.any(each => each.keeper.rule.tested.any(column => kept.has(column))) {
    panic("only amounts are kept, and no formula's condition reads one")
  }
}

// Returns the formulas' positions, with each one after all that feed it. `set_cells` are those that
// the statement has just set.
pub fn arrange(footprints: [Footprint], set_cells: Region) -> List<Size> {
  claim if succeeds { is_arranged(footprints, set_cells, result) }
  claim if fails Conflict(conflict) { is_refusal(conflict, footprints, set_cells) }

  check_well_formed(footprints)
  var pending = kept_cells(footprints, set_cells), order = List<Size>()
  var waiting: List<Size> = List.filled_by(footprints.size, index => index)
  while not waiting.is_empty() {
    stuck = sweep(footprints, waiting, edit order, edit pending)
    if stuck.size == waiting.size {
      prove stuck[0] < footprints.size and not order.has(stuck[0]) and is_stuck(footprints, order)
      fail find_loop(footprints, stuck)
    }

    waiting = stuck
  }

  order
}
