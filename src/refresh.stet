// Works out some kept cells, once it's known which rows each formula covers. An `aim` is only for
// the proofs, and says what a full run has at that point.
part proofs/refresh

import bitset { BitSet }
import ./filter { RowFault }
import ./footprint { Conflict, Footprint }
import ./expression
import ./keeping { Move }
import ./region { Region }
import ./semantics
import ./sheet { Sheet }
import ./statement { Sum }

// How to find a sum's total: add the cells on these rows to `rest`, which stands for all the
// others.
pub data Tally { rest: i128, rows: BitSet }

pub spec fn part_of(sheet: Sheet, column: Size, rows: BitSet) -> Int {
  range_list(0, sheet.row_count())
    .sum(row => if rows.has(row) { sheet.cell(column, row) } else { 0 })
}

pub fn add_up(sheet: Sheet, column: Size, rows: BitSet) -> i128 {
  claim if is_on_sheet(rows, sheet) { result == part_of(sheet, column, rows) }

  listed = rows.list()
  var total: i128 = 0
  for row in listed { total += sheet.columns[column][row] }

  proof if is_on_sheet(rows, sheet) {
    listed_rows_add_up(sheet, column, rows, listed, sheet.row_count())
  }

  total
}

// Sets those of the cells that this formula keeps. There's a tally for each of its sums.
fn work_out_one(
  each: Footprint,
  cells: Region,
  tallies: [Tally],
  edit sheet: Sheet,
  whole: ProofOnly<Sheet>,
) {
  spec is_ready = has_inputs(each, cells, tallies, old sheet, whole)
  spec made = each.keeper.rule.value
  claim sheet.has_shape_of(old sheet)
  claim if is_ready and succeeds { is_written(each, cells, sheet, old sheet, whole) }
  claim if fails Conflict(conflict) {
    conflict.number == each.keeper.number
      and conflict.trouble is :fault(_)
      and each.covered.has(conflict.row)
      and if is_ready { keeping.figure(made, whole, conflict.row) is none }
  }

  rows = each.rows_keeping(cells).list()
  if rows.is_empty() { return }

  rule = each.keeper.rule
  totals = List.filled_by(rule.sums.size, index => {
    tallies[index].rest + add_up(sheet, rule.sums[index].column, tallies[index].rows)
  })

  proof if is_ready {
    inputs_give_figures(each, cells, tallies, totals, sheet, whole, rows[0])
  }

  figures = rows.map(row => rule.assignment.units(sheet, row, totals) catch RowFault(failure) {
    // The row that's named is one that was asked for.
    prove failure.row == row and is_asked(each, cells, row)
    fail footprint.fault_in(each.keeper, failure)
  })

  prove if is_ready {
    every index, row in rows { keeping.figure(made, whole, row) == figures[index] }
  }

  for done, row in rows {
    invariant every index in 0..done { sheet.cell(rule.column(), rows[index]) == figures[index] }
    invariant every column: Size, other: Size {
      (column == rule.column() and rows.has(other))
        or sheet.cell(column, other) == (old sheet).cell(column, other)
    }

    sheet.set(rule.column(), row, figures[done])
  }
}

// Sets those of the cells that are kept. `order` has each formula after those that feed it, so it
// only reads figures that are up to date.
pub fn work_out(
  formulas: [Footprint],
  order: [Size],
  cells: Region,
  tallies: [List<Tally>],
  edit sheet: Sheet,
  aim: ProofOnly<Aim>,
) {
  spec is_ready = aim.is_ready(formulas, order, cells, tallies, old sheet)
  claim if is_ready and succeeds { aim.is_met(cells, sheet) }
  claim if fails Conflict(conflict) {
    if is_ready { conflict.is_true_of(aim.move) }
  }

  proof if is_ready { none_is_met_yet(aim, formulas, order, cells, sheet) }
  for done, index in order {
    // Each wanted cell is right, unless a formula that's still to come keeps it.
    invariant if is_ready { aim.is_met_until(done, formulas, order, cells, sheet) }

    spec before = sheet
    proof if is_ready {
      next_has_inputs(aim, formulas, order, cells, tallies[index], sheet, done)
    }

    work_out_one(formulas[index], cells, tallies[index], edit sheet, proof_only(aim.move.after()))
    proof if is_ready {
      next_is_met(aim, formulas, order, cells, before, sheet, done)
    }
  }

  proof if is_ready { all_are_met(aim, formulas, order, cells, sheet) }
}
