// Traces a change through what one statement sets, without reading any sheet.
//
// The change's *reach* is the cells that could differ between the real past and the changed one.
// Everything outside it is the same in both, so there a statement's logged survey holds for both.
part proofs/impact

import bitset { BitSet }
import ./filter { Filter, Selection }
import ./expression { Expression, same_inputs_give_same_value }
import ./history { Entry }
import ./region { Region }
import ./semantics
import ./sheet { Pasts, Sheet }
import ./statement { Assignment, Statement, Sum }

// `retested` has the rows that its filter could treat differently, and `terms` has those and the
// other rows that could add a different amount.
pub data SumImpact { retested: BitSet, terms: BitSet }

// How a change could affect one statement. `retested` has the rows that its filter could treat
// differently, and `cells` has the cells that it could set differently, or in only one past.
pub data Impact { sums: List<SumImpact>, retested: BitSet, cells: Region }

// Outside the rows that it names, the sum is worked out the same way in both pasts.
pub spec fn SumImpact.covers(self, sum: Sum, before: Pasts) -> Bool {
  every row in 0..before.real.row_count() {
    (@retested.has(row) or semantics.tests_alike(sum.filter, before, row, [], []))
      and (@terms.has(row) or sum.share(before.real, row) == sum.share(before.imagined, row))
  }
}

// Outside the rows and cells that it names, the statement does the same in both pasts.
pub spec fn Impact.covers(self, update: Statement, before: Pasts) -> Bool {
  @sums.size == update.sums.size
    and (every index, sum in update.sums { @sums[index].covers(sum, before) })
    and every row in 0..before.real.row_count() {
      (@retested.has(row) or semantics.selects_alike(update, before, row))
        and every assignment in update.assignments {
          @cells.has(assignment.column, row)
            or semantics.sets_alike(update, assignment, before, row)
        }
    }
}

pub spec fn SumImpact.is_within(self, row_count: Int) -> Bool {
  every row: Int {
    (if @retested.has(row) { @terms.has(row) }) and if @terms.has(row) { 0 <= row < row_count }
  }
}

// It names only rows that are on the sheet.
pub spec fn Impact.is_within(self, row_count: Int) -> Bool {
  @cells.is_within(row_count)
    and (every row: Int {
      if @retested.has(row) { 0 <= row < row_count }
    })
    and every sum in @sums { sum.is_within(row_count) }
}

// The trace's verdict on a statement is right. With no impact, the change can't affect it at all.
pub spec fn foresees(found: Impact?, update: Statement, before: Pasts) -> Bool {
  some(effect) = found else return semantics.is_unaffected(update, before)
  effect.covers(update, before) and effect.is_within(before.real.row_count())
}

fn SumImpact.is_empty(self) -> Bool { @terms.is_empty() }

pub fn Impact.is_empty(self) -> Bool {
  claim if result {
    every column: Size, row: Int { not @cells.has(column, row) }
  }

  claim if result {
    every row: Int {
      not @retested.has(row) and every sum in @sums { not sum.terms.has(row) }
    }
  }

  @cells.is_empty() and @retested.is_empty() and @sums.all(sum => sum.is_empty())
}

// On this row, the expression reads no cell in the reach, and no sum that the change could affect.
spec fn is_sheltered(expression: Expression, row: Int, reach: Region, sums: [SumImpact]) -> Bool {
  (every column: Size {
    if expression.reads_column(column) { not reach.has(column, row) }
  })
    and every index: Size {
      if expression.reads_sum(index) { index < sums.size and sums[index].is_empty() }
    }
}

// All of the filter's conditions are sheltered on this row, or a sheltered one has ruled it out.
spec fn is_settled(
  filter: Filter,
  selection: Selection,
  row: Int,
  reach: Region,
  sums: [SumImpact],
) -> Bool {
  (every condition in filter.conditions { is_sheltered(condition, row, reach, sums) })
    or any index, condition in filter.conditions {
      index < selection.ruled_out.size
        and selection.ruled_out[index].has(row)
        and is_sheltered(condition, row, reach, sums)
    }
}

// What a statement's expressions could read differently.
data Exposure { reach: read Region, sums: [SumImpact], all_rows: read BitSet }

spec fn Exposure.is_on_sheet(self) -> Bool {
  every column: Size, row: Int {
    if @reach.has(column, row) { @all_rows.has(row) }
  }
}

// Returns the rows on which the expression could have a different value.
fn Exposure.exposed_rows(self, expression: Expression) -> BitSet {
  claim every row: Int {
    if @all_rows.has(row) {
      result.has(row) == not is_sheltered(expression, row, @reach, @sums)
    }
  }

  claim if @is_on_sheet() { @all_rows.has_all(result) }

  if expression.sums().any(index => not @sums[index].is_empty()) { return @all_rows }
  @reach.rows_in(expression.columns())
}

// A row needs no new test if a condition that the change can't touch has ruled it out.
fn Exposure.rows_to_retest(self, filter: Filter, selection: Selection) -> BitSet {
  claim every row: Int {
    if @all_rows.has(row) {
      result.has(row) == not is_settled(filter, selection, row, @reach, @sums)
    }
  }

  claim if @is_on_sheet() { @all_rows.has_all(result) }

  var touched = BitSet.new(), still_out = BitSet.new()
  for index, condition in filter.conditions {
    invariant every row: Int {
      if @all_rows.has(row) {
        touched.has(row) == any done in 0..index {
          not is_sheltered(filter.conditions[done], row, @reach, @sums)
        }
      }
    }

    invariant index <= selection.ruled_out.size
    invariant every row: Int {
      if @all_rows.has(row) {
        still_out.has(row) == any done in 0..index {
          selection.ruled_out[done].has(row)
            and is_sheltered(filter.conditions[done], row, @reach, @sums)
        }
      }
    }

    exposed = @exposed_rows(condition)
    touched.add_all(exposed)
    var ruled_out = copy selection.ruled_out[index]
    ruled_out.remove_all(exposed)
    still_out.add_all(ruled_out)
  }

  touched.remove_all(still_out)
  touched
}

// Returns the rows that a filter with no sums could treat differently in the changed past.
pub fn rows_in_doubt(
  filter: Filter,
  selection: Selection,
  reach: Region,
  all_rows: BitSet,
  pasts: ProofOnly<Pasts>,
) -> BitSet {
  spec is_ready = pasts.differ_only_in(reach) and spans(all_rows, pasts.real.row_count())
  claim if is_ready { all_rows.has_all(result) }
  claim every row in 0..pasts.real.row_count() {
    if is_ready and selection.records(filter, pasts.real, row, []) and not result.has(row) {
      semantics.tests_alike(filter, pasts, row, [], [])
    }
  } by {
    settled_filter_agrees(filter, selection, row, reach, [], pasts, [], [])
  }

  Exposure { reach, sums: [], all_rows }.rows_to_retest(filter, selection)
}

// Returns the rows whose outcome could differ, because of their selection or of what they read.
fn affected_rows(take exposed: BitSet, selection: Selection, retested: BitSet) -> BitSet {
  exposed.retain_all(selection.rows)
  exposed.add_all(retested)
  exposed
}

// The row is settled for the sum's filter, and either it's left out or its cell is out of reach.
spec fn is_steady_term(sum: Sum, selection: Selection, row: Int, reach: Region) -> Bool {
  is_settled(sum.filter, selection, row, reach, [])
    and not (selection.rows.has(row) and reach.has(sum.column, row))
}

pub spec fn spans(all_rows: BitSet, row_count: Int) -> Bool {
  every row: Int { all_rows.has(row) == (0 <= row < row_count) }
}

fn on_sum(sum: Sum, selection: Selection, reach: Region, all_rows: BitSet) -> SumImpact {
  claim every row: Int {
    if all_rows.has(row) and not result.terms.has(row) {
      is_steady_term(sum, selection, row, reach)
    }
  }

  claim every row: Int {
    if all_rows.has(row) and not result.retested.has(row) {
      is_settled(sum.filter, selection, row, reach, [])
    }
  }

  claim every row_count: Size {
    if spans(all_rows, row_count) and reach.is_within(row_count) { result.is_within(row_count) }
  }

  retested = Exposure { reach, sums: [], all_rows }.rows_to_retest(sum.filter, selection)
  SumImpact { retested, terms: affected_rows(reach.rows_in([sum.column]), selection, retested) }
}

// The row is settled for the statement's filter, and either it's left out or the expression is
// sheltered.
spec fn is_steady_cell(
  entry: Entry,
  expression: Expression,
  row: Int,
  reach: Region,
  sums: [SumImpact],
) -> Bool {
  is_settled(entry.statement.filter, entry.survey.selection, row, reach, sums)
    and (not entry.survey.selection.rows.has(row) or is_sheltered(expression, row, reach, sums))
}

// It leaves out only tests that are settled, and terms and cells that are steady.
spec fn Impact.covers_row(self, entry: Entry, reach: Region, row: Int) -> Bool {
  @sums.size == entry.statement.sums.size
    and (every index, sum in entry.statement.sums {
      @sums[index].terms.has(row)
        or (index < entry.survey.summed.size
          and is_steady_term(sum, entry.survey.summed[index], row, reach))
    })
    and (every index, sum in entry.statement.sums {
      @sums[index].retested.has(row)
        or (index < entry.survey.summed.size
          and is_settled(sum.filter, entry.survey.summed[index], row, reach, []))
    })
    and (@retested.has(row)
      or is_settled(entry.statement.filter, entry.survey.selection, row, reach, @sums))
    and every assignment in entry.statement.assignments {
      @cells.has(assignment.column, row)
        or is_steady_cell(entry, assignment.expression, row, reach, @sums)
    }
}

// `reach` is the change's reach just before the statement.
pub fn on_statement(entry: Entry, reach: Region, all_rows: BitSet) -> Impact {
  claim result.sums.size == entry.statement.sums.size
  claim every row: Int {
    if all_rows.has(row) { result.covers_row(entry, reach, row) }
  }

  claim every row_count: Size {
    if spans(all_rows, row_count) and reach.is_within(row_count) { result.is_within(row_count) }
  }

  sums = List.filled_by(entry.statement.sums.size, index => {
    on_sum(entry.statement.sums[index], entry.survey.summed[index], reach, all_rows)
  })

  exposure = Exposure { reach, sums, all_rows }
  retested = exposure.rows_to_retest(entry.statement.filter, entry.survey.selection)

  var cells = Region()
  for index, assignment in entry.statement.assignments {
    invariant every done in entry.statement.assignments[..index], row: Int {
      if all_rows.has(row) and not cells.has(done.column, row) {
        is_steady_cell(entry, done.expression, row, reach, sums)
      }
    }

    exposed = exposure.exposed_rows(assignment.expression)
    cells.add([assignment.column], affected_rows(exposed, entry.survey.selection, retested))
  }

  Impact { sums, retested, cells }
}

// The cell is in the reach after the statement.
spec fn reaches(before: Region, entry: Entry, found: Impact, column: Size, row: Int) -> Bool {
  found.cells.has(column, row) or (before.has(column, row) and not entry.wrote(column, row))
}

// Moves the reach past a statement. A cell that it sets the same way in both pasts drops out.
pub fn advance(edit reach: Region, entry: Entry, found: Impact) {
  claim every column: Size, row: Int {
    reach.has(column, row) == reaches(old reach, entry, found, column, row)
  }

  reach.remove_all(entry.targets())
  reach.add_all(found.cells)
}

// Neither version sets the cell, or both do, by the same expression with the same totals.
pub spec fn is_set_alike(original: Entry, replacement: Entry, column: Size, row: Int) -> Bool {
  original.wrote(column, row) == replacement.wrote(column, row)
    and if original.wrote(column, row) {
      any assignment in original.statement.assignments {
        assignment.column == column and has_in_common(assignment, original, replacement)
      }
    }
}

pub spec fn has_in_common(assignment: Assignment, original: Entry, replacement: Entry) -> Bool {
  replacement.statement.assignments.has(assignment) and every index: Size {
    if assignment.expression.reads_sum(index) {
      original.survey.totals.get(index) == replacement.survey.totals.get(index)
    }
  }
}

// The reach has only cells that one of the versions sets, and all that they don't set alike.
pub spec fn starts_as(reach: Region, original: Entry, replacement: Entry) -> Bool {
  every column: Size, row: Int {
    if reach.has(column, row) {
      original.wrote(column, row) or replacement.wrote(column, row)
    } else {
      is_set_alike(original, replacement, column, row)
    }
  }
}

// Returns the reach just after the changed statement: what either version sets, unless both set it
// by the same expression.
pub fn first_reach(original: Entry, replacement: Entry) -> Region {
  claim starts_as(result, original, replacement)

  var reach = original.targets(), in_both = copy original.survey.selection.rows
  reach.add_all(replacement.targets())
  in_both.retain_all(replacement.survey.selection.rows)
  for assignment in original.statement.assignments {
    if is_unchanged(assignment, original, replacement) {
      reach.remove_all(Region.of([assignment.column], in_both))
    }
  }

  reach
}

fn is_unchanged(assignment: Assignment, original: Entry, replacement: Entry) -> Bool {
  claim if result { has_in_common(assignment, original, replacement) }

  replacement.statement.assignments.has(assignment) and assignment.expression.sums().all(index => {
    original.survey.totals[index] == replacement.survey.totals[index]
  })
}

// ## Why nothing is missed

spec fn row_agrees_outside(reach: Region, pasts: Pasts, row: Int) -> Bool {
  every column: Size {
    reach.has(column, row) or pasts.real.cell(column, row) == pasts.imagined.cell(column, row)
  }
}

// The two versions of the changed statement leave the same, outside its first reach.
pub proof fn first_reach_has_every_difference(
  original: Entry,
  replacement: Entry,
  reach: Region,
  before: Sheet,
) {
  require semantics.is_outcome(original.survey, original.statement, before)
  require semantics.is_outcome(replacement.survey, replacement.statement, before)
  require starts_as(reach, original, replacement)
  claim Pasts {
    real: semantics.sheet_after(original.statement, before),
    imagined: semantics.sheet_after(replacement.statement, before),
  }.differ_only_in(reach)

  prove every row in 0..before.row_count(), column: Size {
    if not reach.has(column, row) {
      semantics.cell_after(original.statement, before, column, row)
        == semantics.cell_after(replacement.statement, before, column, row)
    }
  } by {
    common_cell_agrees(original, replacement, before, column, row)
  }
}

// An impact that's empty belongs to a statement that the change can't affect, or make fail.
pub proof fn empty_impact_is_no_effect(entry: Entry, found: Impact, before: Pasts) {
  require entry.is_true_of(before.real), before.imagined.has_shape_of(before.real)
  require found.covers(entry.statement, before), found.is_within(before.real.row_count())
  claim if found.is_empty() { semantics.is_unaffected(entry.statement, before) }

  if found.is_empty() {
    prove every index, sum in entry.statement.sums {
      semantics.total_of(sum, before.real) == semantics.total_of(sum, before.imagined)
    } by {
      prove found.sums[index].covers(sum, before)
      sum_same(
        range_list(0, before.real.row_count()),
        row => sum.share(before.real, row),
        row => sum.share(before.imagined, row),
      )
    }
  }
}

// One step of the trace: the impact covers all that the statement does differently, and the reach
// still has every difference afterward.
pub proof fn trace_keeps_up(
  entry: Entry,
  reach: Region,
  found: Impact,
  next: Region,
  before: Pasts,
) {
  require entry.is_true_of(before.real), before.differ_only_in(reach)
  require found.sums.size == entry.statement.sums.size, found.is_within(before.real.row_count())
  require every row in 0..before.real.row_count() { found.covers_row(entry, reach, row) }
  require every column: Size, row: Int {
    next.has(column, row) == reaches(reach, entry, found, column, row)
  }

  claim found.covers(entry.statement, before)
  claim semantics.pasts_after(entry.statement, before).differ_only_in(next)

  impact_covers(entry, reach, found, before)
  prove every row in 0..before.real.row_count(), column: Size {
    if not next.has(column, row) {
      semantics.cell_after(entry.statement, before.real, column, row)
        == semantics.cell_after(entry.statement, before.imagined, column, row)
    }
  }
}
