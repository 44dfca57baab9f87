// Traces a change forward through the log, without reading any sheet.
//
// The change's *reach* is the cells that could differ between the real past and the changed one.
// Everything outside it is the same in both, so there a statement's logged survey holds for both.
import bitset { BitSet }
import ./formula { Formula }
import ./history { Entry }
import ./region { Region }
import ./statement { Assignment, Filter, Selection, Sum }

// `retested` has the rows that its filter could treat differently, and `terms` has those and the
// other rows that could add a different amount.
pub data SumImpact { retested: BitSet, terms: BitSet }

// How a change could affect one statement. `retested` has the rows that its filter could treat
// differently, and `cells` has the cells that it could set differently, or in only one past.
pub data Impact { sums: List<SumImpact>, retested: BitSet, cells: Region }

fn SumImpact.is_empty(self) -> Bool { @terms.first_from(0) is none }

pub fn Impact.is_empty(self) -> Bool {
  @cells.is_empty() and @retested.is_empty() and @sums.all(sum => sum.is_empty())
}

// What a statement's formulas could read differently.
data Exposure { reach: read Region, sums: [SumImpact], all_rows: read BitSet }

// Returns the rows on which the formula could have a different value.
fn Exposure.exposed_rows(self, formula: Formula) -> BitSet {
  if formula.sums().any(index => not @sums[index].is_empty()) { return @all_rows }
  @reach.rows_in(formula.columns())
}

// A row needs no new test if a condition that the change can't touch has ruled it out.
fn Exposure.rows_to_retest(self, filter: Filter, selection: Selection) -> BitSet {
  var touched = BitSet.new(), still_out = BitSet.new()
  for index, condition in filter.conditions {
    exposed = @exposed_rows(condition)
    touched.add_all(exposed)
    var ruled_out = copy selection.ruled_out[index]
    ruled_out.remove_all(exposed)
    still_out.add_all(ruled_out)
  }

  touched.remove_all(still_out)
  touched
}

// Returns the rows whose outcome could differ, because of their selection or of what they read.
fn affected_rows(take exposed: BitSet, selection: Selection, retested: BitSet) -> BitSet {
  exposed.retain_all(selection.rows)
  exposed.add_all(retested)
  exposed
}

fn on_sum(sum: Sum, selection: Selection, reach: Region, all_rows: BitSet) -> SumImpact {
  retested = Exposure { reach, sums: [], all_rows }.rows_to_retest(sum.filter, selection)
  SumImpact { retested, terms: affected_rows(reach.rows_in([sum.column]), selection, retested) }
}

// `reach` is the change's reach just before the statement.
pub fn on_statement(entry: Entry, reach: Region, all_rows: BitSet) -> Impact {
  sums = List.filled_by(entry.statement.sums.size, index => {
    on_sum(entry.statement.sums[index], entry.survey.summed[index], reach, all_rows)
  })

  exposure = Exposure { reach, sums, all_rows }
  retested = exposure.rows_to_retest(entry.statement.filter, entry.survey.selection)

  var cells = Region()
  for assignment in entry.statement.assignments {
    exposed = exposure.exposed_rows(assignment.formula)
    cells.add([assignment.column], affected_rows(exposed, entry.survey.selection, retested))
  }

  Impact { sums, retested, cells }
}

// Moves the reach past a statement. A cell that it sets the same way in both pasts drops out.
pub fn advance(edit reach: Region, entry: Entry, impact: Impact) {
  reach.remove_all(entry.targets())
  reach.add_all(impact.cells)
}

// Returns the reach just after the changed statement: what either version sets, unless both set it
// by the same formula.
pub fn first_reach(original: Entry, replacement: Entry) -> Region {
  var reach = original.targets(), in_both = copy original.survey.selection.rows
  reach.add_all(replacement.targets())
  in_both.retain_all(replacement.survey.selection.rows)
  for assignment in original.statement.assignments {
    if is_kept(assignment, original, replacement) {
      reach.remove_all(Region.of([assignment.column], in_both))
    }
  }

  reach
}

fn is_kept(assignment: Assignment, original: Entry, replacement: Entry) -> Bool {
  replacement.statement.assignments.has(assignment) and assignment.formula.sums().all(index => {
    original.survey.totals[index] == replacement.survey.totals[index]
  })
}
