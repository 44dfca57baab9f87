// A bulk update, and what it does to a sheet.
//
// An update runs in two stages. A survey finds which rows it selects and what its sums come to, and
// then it writes. The log keeps each survey, so that a replay can write just the cells that it
// needs.
import bitset { BitSet }
import ./filter { Filter, RowFault, Selection }
import ./expression { Expression }
import ./fraction { Scale }
import ./region { Region }
import ./rule { Change }
import ./semantics
import ./sheet { Sheet }

// The total of one column over the rows that a filter selects. That filter reads no sums.
pub data Sum { column: Size, filter: Filter = Filter {} }

pub data Assignment { column: Size, scale: Scale, expression: Expression }

// Every part of a statement reads the sheet as it was before the statement. A `keep` or a `release`
// has only a `change`, and sets nothing itself.
pub data Statement {
  assignments: List<Assignment> = [],
  filter: Filter = Filter {},
  sums: List<Sum> = [],
  change: Change = :nothing,
}
  where change is :nothing or assignments.is_empty(),
    every i in 0..assignments.size, j in 0..i { assignments[j].column != assignments[i].column }

// What a statement found. `summed` and `totals` have an item for each of its sums.
pub data Survey { selection: Selection, summed: List<Selection>, totals: List<i128> }

// Returns what one row adds to the sum.
pub fn Sum.term(self, sheet: Sheet, selection: Selection, row: Size) -> i128 {
  if selection.rows.has(row) { sheet.columns[@column][row] } else { 0 }
}

// What the row should add to the sum.
pub spec fn Sum.share(self, sheet: Sheet, row: Int) -> Int {
  if @filter.admits(sheet, row, []) { sheet.cell(@column, row) } else { 0 }
}

// The selection and the total are this sum's on this sheet.
pub spec fn Sum.finds(self, sheet: Sheet, selection: Selection, total: Int) -> Bool {
  (every row in 0..sheet.row_count() { selection.records(@filter, sheet, row, []) })
    and total == range_list(0, sheet.row_count()).sum(row => @share(sheet, row))
}

// The survey is what the statement finds on this sheet.
pub spec fn Survey.is_of(self, statement: Statement, sheet: Sheet) -> Bool {
  @summed.size == statement.sums.size
    and @totals.size == statement.sums.size
    and (every index, sum in statement.sums { sum.finds(sheet, @summed[index], @totals[index]) })
    and every row in 0..sheet.row_count() {
      @selection.records(statement.filter, sheet, row, @totals)
    }
}

fn Sum.add_up(self, sheet: Sheet) -> (Selection, i128) {
  claim if succeeds { @finds(sheet, result.0, result.1) }
  claim if succeeds {
    every row in 0..sheet.row_count() { not @filter.fails_on(sheet, row, []) }
  }

  claim if fails RowFault(fault) {
    fault.row < sheet.row_count() and @filter.fails_on(sheet, fault.row, [])
  }

  selection = @filter.select(sheet, sheet.all_rows(), [])
  var total: i128 = 0
  for row in 0..sheet.height() { total += @term(sheet, selection, row) }

  (selection, total)
}

pub fn Statement.survey(self, sheet: Sheet) -> Survey {
  claim if succeeds {
    result.is_of(self, sheet) and semantics.is_outcome(result, self, sheet)
  }

  claim if fails RowFault(fault) {
    fault.row < sheet.row_count() and semantics.survey_fails_on(self, sheet, fault.row)
  }

  var summed = List<Selection>(), totals = List<i128>()
  for index, sum in @sums {
    invariant summed.size == index and totals.size == index

    (selection, total) = sum.add_up(sheet)
    summed.push(selection)
    totals.push(total)
  }

  Survey { selection: @filter.select(sheet, sheet.all_rows(), totals), summed, totals }
}

pub spec fn Statement.surveys_column(self, column: Int) -> Bool {
  @filter.reads_column(column)
    or any sum in @sums { sum.column == column or sum.filter.reads_column(column) }
}

pub fn Statement.surveyed_columns(self) -> List<Size> {
  claim every column: Size {
    if @surveys_column(column) { result.has(column) }
  }

  @filter.columns() + @sums.flat_map(sum => sum.filter.columns() + [sum.column])
}

// Returns true if the two would have the same survey of any sheet.
pub fn Statement.surveys_like(self, other: Statement) -> Bool {
  @filter == other.filter and @sums == other.sums
}

pub spec fn Statement.sets(self, column: Int) -> Bool {
  any assignment in @assignments { assignment.column == column }
}

// `inputs` has every cell that its expressions read to work out these cells.
pub spec fn Statement.is_supplied(self, cells: Region, inputs: Region) -> Bool {
  every assignment in @assignments, column: Size, row: Int {
    if cells.has(assignment.column, row) and assignment.expression.reads_column(column) {
      inputs.has(column, row)
    }
  }
}

// Returns the cells that it sets if it selects these rows.
pub fn Statement.targets(self, rows: BitSet) -> Region {
  claim every column: Size, row: Int {
    result.has(column, row) == (@sets(column) and rows.has(row))
  }

  Region.of(@assignments.map(assignment => assignment.column), rows)
}

pub spec fn Assignment.gives(self, sheet: Sheet, row: Int, totals: [i128], units: Int) -> Bool {
  @expression.meaning(sheet, row, totals) is :number(number)
    and number.rounded(@scale) is some(stored)
    and stored == units
}

// Its assignment to this column gives these units.
pub spec fn Statement.gives(
  self,
  sheet: Sheet,
  column: Int,
  row: Int,
  totals: [i128],
  units: Int,
) -> Bool {
  any assignment in @assignments {
    assignment.column == column and assignment.gives(sheet, row, totals, units)
  }
}

pub fn Assignment.units(self, sheet: Sheet, row: Size, totals: [i128]) -> Int {
  claim if succeeds { @gives(sheet, row, totals, result) }
  claim fails == (semantics.units_of(self, sheet, row, totals) is none)
  claim if fails RowFault(fault) { fault.row == row }

  match @expression.value(sheet, row, totals) {
    :number(number) => number.rounded(@scale) else fail RowFault { row, fault: :too_large }
    :fault(fault) => fail RowFault { row, fault }
  }
}

data Write { column: Size, row: Size, units: Int }

spec fn covers(writes: [Write], column: Int, row: Int) -> Bool {
  any write in writes { write.column == column and write.row == row }
}

fn Assignment.writes(self, sheet: Sheet, cells: Region, totals: [i128]) -> List<Write> {
  claim if succeeds {
    every write in result {
      write.column == @column
        and cells.has(@column, write.row)
        and @gives(sheet, write.row, totals, write.units)
    }
  }

  claim if succeeds {
    every row: Int {
      if cells.has(@column, row) { covers(result, @column, row) }
    }
  }

  claim if fails RowFault(fault) {
    cells.has(@column, fault.row) and semantics.units_of(self, sheet, fault.row, totals) is none
  }

  rows = cells.rows_in([@column]).list()
  rows.map(row => Write { column: @column, row, units: @units(sheet, row, totals) })
}

// It has no value to store in one of these cells, on this row.
pub spec fn Statement.cannot_write(
  self,
  sheet: Sheet,
  cells: Region,
  row: Int,
  totals: [i128],
) -> Bool {
  any assignment in @assignments {
    cells.has(assignment.column, row) and semantics.units_of(assignment, sheet, row, totals) is none
  }
}

fn Statement.writes(self, sheet: Sheet, cells: Region, totals: [i128]) -> List<Write> {
  claim if succeeds {
    every write in result {
      cells.has(write.column, write.row)
        and @gives(sheet, write.column, write.row, totals, write.units)
    }
  }

  claim if succeeds {
    every column: Size, row: Int {
      if @sets(column) and cells.has(column, row) { covers(result, column, row) }
    }
  }

  claim if fails RowFault(fault) { @cannot_write(sheet, cells, fault.row, totals) }

  var writes = List<Write>()
  for index, assignment in @assignments {
    invariant every done in @assignments[..index], row: Int {
      if cells.has(done.column, row) { covers(writes, done.column, row) }
    }

    writes.append(assignment.writes(sheet, cells, totals))
  }

  writes
}

// Sets these cells, which are some or all of its targets.
pub fn Statement.write(self, edit sheet: Sheet, cells: Region, totals: [i128]) {
  claim sheet.has_shape_of(old sheet)
  claim if fails { sheet == old sheet }
  claim if fails RowFault(fault) { @cannot_write(old sheet, cells, fault.row, totals) }
  claim if succeeds {
    every row: Size { not @cannot_write(old sheet, cells, row, totals) }
  }

  claim if succeeds {
    every column: Size, row: Size {
      if @sets(column) and cells.has(column, row) {
        @gives(old sheet, column, row, totals, sheet.cell(column, row))
      } else {
        sheet.cell(column, row) == (old sheet).cell(column, row)
      }
    }
  }

  writes = @writes(sheet, cells, totals)
  for index, write in writes {
    invariant every column: Size, row: Size {
      if covers(writes[..index], column, row) {
        @gives(old sheet, column, row, totals, sheet.cell(column, row))
      } else {
        sheet.cell(column, row) == (old sheet).cell(column, row)
      }
    }

    sheet.set(write.column, write.row, write.units)
  }
}

// Runs it on the whole sheet.
pub fn Statement.run(self, edit sheet: Sheet) -> Survey {
  claim if succeeds { sheet == semantics.sheet_after(self, old sheet) }
  claim if succeeds {
    result.is_of(self, old sheet) and semantics.is_outcome(result, self, old sheet)
  }

  // It's refused exactly when it has a fault, and the refusal names a row that has one.
  claim succeeds == semantics.can_run(self, old sheet)
  claim if fails RowFault(fault) { semantics.fails_on(self, old sheet, fault.row) }

  // An update that fails on one line changes no line.
  claim if fails { sheet == old sheet }

  survey = @survey(sheet)
  cells = @targets(survey.selection.rows)
  @write(edit sheet, cells, survey.totals)
  prove every row in 0..(old sheet).row_count() {
    not semantics.fails_on(self, old sheet, row)
  } by {
    prove not @cannot_write(old sheet, cells, row, survey.totals)
  }

  survey
}
