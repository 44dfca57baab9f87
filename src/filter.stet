// A `where` clause, and the rows that it selects.
import bitset { BitSet }
import ./expression { Fault, Expression }
import ./sheet { Sheet }

// Selects the rows that meet all of its conditions.
pub data Filter { conditions: List<Expression> = [] }

// The rows that a filter selected, and those that each of its conditions ruled out.
pub data Selection { rows: BitSet, ruled_out: List<BitSet> }

// A statement can't run, because of a fault on this row.
pub data RowFault { row: Size, fault: Fault }

pub spec fn Filter.admits(self, sheet: Sheet, row: Int, totals: [i128]) -> Bool {
  every condition in @conditions { not condition.meaning(sheet, row, totals).is_false() }
}

// A condition has a fault on this row, and no other rules the row out.
pub spec fn Filter.fails_on(self, sheet: Sheet, row: Int, totals: [i128]) -> Bool {
  @admits(sheet, row, totals)
    and any condition in @conditions { condition.meaning(sheet, row, totals) is :fault(_) }
}

// The selection has the filter's answer for this row, and each condition's.
pub spec fn Selection.records(
  self,
  filter: Filter,
  sheet: Sheet,
  row: Int,
  totals: [i128],
) -> Bool {
  @rows.has(row) == filter.admits(sheet, row, totals)
    and @ruled_out.size == filter.conditions.size
    and every index, condition in filter.conditions {
      @ruled_out[index].has(row) == condition.meaning(sheet, row, totals).is_false()
    }
}

pub spec fn Filter.reads_column(self, column: Int) -> Bool {
  any condition in @conditions { condition.reads_column(column) }
}

// A filter's answer for a row depends on nothing but the columns that it reads there.
pub proof fn same_inputs_give_same_test(
  filter: Filter,
  row: Int,
  a: Sheet,
  b: Sheet,
  totals: [i128],
) {
  require every column: Size {
    if filter.reads_column(column) { a.cell(column, row) == b.cell(column, row) }
  }

  claim every condition in filter.conditions {
    condition.meaning(a, row, totals) == condition.meaning(b, row, totals)
  } by {
    expression.same_inputs_give_same_value(condition, row, a, totals, b, totals)
  }

  claim filter.admits(a, row, totals) == filter.admits(b, row, totals)
  claim filter.fails_on(a, row, totals) == filter.fails_on(b, row, totals)
}

pub fn Filter.columns(self) -> List<Size> {
  claim every column: Size {
    if @reads_column(column) { result.has(column) }
  }

  @conditions.flat_map(condition => condition.columns())
}

spec fn lists(faults: [RowFault], row: Int) -> Bool {
  any fault in faults { fault.row == row }
}

// Returns the rows in `among` on which the condition is false, and lists those where it has a
// fault.
fn rows_failing(
  condition: Expression,
  sheet: Sheet,
  among: BitSet,
  totals: [i128],
  edit faults: List<RowFault>,
) -> BitSet {
  claim every row: Int {
    result.has(row) == (among.has(row) and condition.meaning(sheet, row, totals).is_false())
  }

  claim every row: Int {
    lists(faults, row)
      == (lists(old faults, row)
        or (among.has(row) and condition.meaning(sheet, row, totals) is :fault(_)))
  }

  var failing = BitSet.new()
  rows = among.list()
  for done, row in rows {
    invariant every other: Int {
      failing.has(other)
        == ((any tested in rows[..done] { tested == other })
          and condition.meaning(sheet, other, totals).is_false())
    }

    invariant every other: Int {
      lists(faults, other)
        == (lists(old faults, other)
          or ((any tested in rows[..done] { tested == other })
            and condition.meaning(sheet, other, totals) is :fault(_)))
    }

    value = condition.value(sheet, row, totals)
    if value.is_false() { failing.add(row) }
    if value is :fault(fault) { faults.push(RowFault { row, fault }) }
  }

  failing
}

// Tests the rows in `among`. A fault only counts on a row that no condition rules out.
pub fn Filter.select(self, sheet: Sheet, among: BitSet, totals: [i128]) -> Selection {
  claim if succeeds {
    every row: Int {
      if among.has(row) {
        result.records(self, sheet, row, totals) and not @fails_on(sheet, row, totals)
      } else {
        not result.rows.has(row)
      }
    }
  }

  claim if succeeds {
    result.ruled_out.size == @conditions.size
      and every rows in result.ruled_out { among.has_all(rows) }
  }

  claim if fails RowFault(fault) { among.has(fault.row) and @fails_on(sheet, fault.row, totals) }

  var rows = copy among, ruled_out = List<BitSet>(), faults = List<RowFault>()
  for done, condition in @conditions {
    invariant every row: Int {
      rows.has(row)
        == (among.has(row) and every index in 0..done {
          not @conditions[index].meaning(sheet, row, totals).is_false()
        })
    }

    invariant every row: Int {
      lists(faults, row)
        == (among.has(row)
          and any index in 0..done { @conditions[index].meaning(sheet, row, totals) is :fault(_) })
    }

    failing = rows_failing(condition, sheet, among, totals, edit faults)
    rows.remove_all(failing)
    ruled_out.push(failing)
  }

  if faults.first_where(fault => rows.has(fault.row)) is some(fault) { fail fault }

  Selection { rows, ruled_out }
}

// Tests some rows again, and leaves the rest of the selection as it is.
pub fn Filter.retest(self, edit selection: Selection, sheet: Sheet, rows: BitSet, totals: [i128]) {
  claim if succeeds {
    every row: Int {
      if rows.has(row) {
        selection.rows.has(row) == @admits(sheet, row, totals) and not @fails_on(sheet, row, totals)
      } else {
        selection.rows.has(row) == (old selection).rows.has(row)
      }
    }
  }

  claim if succeeds and (old selection).ruled_out.size == @conditions.size {
    selection.ruled_out.size == @conditions.size
      and every index, condition in @conditions, row: Int {
        selection.ruled_out[index].has(row)
          == if rows.has(row) {
            condition.meaning(sheet, row, totals).is_false()
          } else {
            (old selection).ruled_out[index].has(row)
          }
      }
  }

  claim if fails RowFault(fault) { rows.has(fault.row) and @fails_on(sheet, fault.row, totals) }

  fresh = @select(sheet, rows, totals)
  selection.rows.remove_all(rows)
  selection.rows.add_all(fresh.rows)
  for index, ruled_out in fresh.ruled_out {
    selection.ruled_out[index].remove_all(rows)
    selection.ruled_out[index].add_all(ruled_out)
  }
}
