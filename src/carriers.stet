// Works out which statements carried each difference.
//
// A statement carries a difference into a cell if it sets the cell in either past, and leaves it
// different. The cell also inherits the carriers of whatever made it so. The slice has every
// statement that could do that, and this looks at the values to see which ones did.
part carriers_of_formulas

import bitset { BitSet }
import ./demand
import ./filter { Filter, Selection }
import ./footprint { Footprint }
import ./expression { Expression }
import ./history { Entry }
import ./impact { Impact }
import ./outlook { Outlook, Scope }
import ./region { Region }
import ./sheet { Pasts, Sheet }
import ./statement { Sum, Survey }
import ./upkeep { Standing }

// `cells[column][row]` has statement numbers. They only mean something while the cell differs.
pub type Carriers { changed: Size, cells: List<List<BitSet>> }

// Starts with the cells that the changed statement could have made different.
pub fn Carriers.new(changed: Size, reach: Region, pasts: Pasts) -> Carriers {
  cells = List.filled_by(pasts.real.columns.size, column => {
    List.filled_by(pasts.real.height(), row => {
      if reach.has(column, row) { BitSet.of([changed]) } else { BitSet.new() }
    })
  })

  Carriers { changed, cells }
}

// The changed statement comes first, even if a formula that carried the difference is older.
pub fn Carriers.of_cell(self, column: Size, row: Size) -> List<Size> {
  var numbers = @cells[column][row].list()
  numbers.retain(number => number != @changed)
  numbers.insert(0, @changed)
  numbers
}

// What one statement reads. `sums` has the carriers of each sum, or nothing if its total is the
// same.
data Inputs { carriers: read Carriers, pasts: read Pasts, sums: [BitSet] }

// A filter, and what it selected in each past.
data Choice { filter: read Filter, real: read Selection, imagined: read Selection }

fn Inputs.add_carriers(self, expression: Expression, row: Size, edit found: BitSet) {
  match expression {
    :constant(_) => {}
    :cell(column, _) => if @pasts.differ_at(column, row) {
      found.add_all(@carriers.cells[column][row])
    }
    :sum(index, _) => found.add_all(@sums[index])
    :binary(_, left, right) => {
      @add_carriers(left, row, edit found)
      @add_carriers(right, row, edit found)
    }
  }
}

// If only one past selected the row, adds the carriers of the conditions that changed their answer.
fn Inputs.add_carriers_of_choice(self, choice: Choice, row: Size, edit found: BitSet) {
  if choice.real.rows.has(row) == choice.imagined.rows.has(row) { return }
  for index, condition in choice.filter.conditions {
    if choice.real.ruled_out[index].has(row) != choice.imagined.ruled_out[index].has(row) {
      @add_carriers(condition, row, edit found)
    }
  }
}

fn Carriers.of_sums(
  self,
  entry: Entry,
  impact: Impact,
  imagined: Survey,
  pasts: Pasts,
) -> List<BitSet> {
  inputs = Inputs { carriers: self, pasts, sums: [] }
  List.filled_by(entry.statement.sums.size, index => {
    var found = BitSet.new()
    if imagined.totals[index] == entry.survey.totals[index] { return found }

    sum = entry.statement.sums[index]
    choice = Choice {
      filter: sum.filter,
      real: entry.survey.summed[index],
      imagined: imagined.summed[index],
    }

    for row in impact.sums[index].terms.iter() {
      if sum.term(pasts.real, choice.real, row) == sum.term(pasts.imagined, choice.imagined, row) {
        continue
      }

      inputs.add_carriers_of_choice(choice, row, edit found)
      if choice.imagined.rows.has(row) {
        inputs.add_carriers(:cell(sum.column, 1), row, edit found)
      }
    }

    found
  })
}

// Follows the differences through statement `number`. `pasts` are as they were before it, and
// `imagined` is its survey of the changed one.
pub fn Carriers.follow(
  edit self,
  number: Size,
  entry: Entry,
  impact: Impact,
  imagined: Survey,
  pasts: Pasts,
) {
  sums = @of_sums(entry, impact, imagined, pasts)
  inputs = Inputs { carriers: self, pasts, sums }
  choice = Choice {
    filter: entry.statement.filter,
    real: entry.survey.selection,
    imagined: imagined.selection,
  }

  var updates = List<(Size, Size, BitSet)>()
  for assignment in entry.statement.assignments {
    own_cell = Expression.cell(assignment.column, assignment.scale)
    for row in impact.cells.rows_in([assignment.column]).iter() {
      is_set = choice.imagined.rows.has(row)
      if not is_set and not choice.real.rows.has(row) { continue }

      var found = BitSet.of([number])
      inputs.add_carriers_of_choice(choice, row, edit found)
      inputs.add_carriers(if is_set { assignment.expression } else { own_cell }, row, edit found)
      updates.push((assignment.column, row, found))
    }
  }

  for (column, row, found) in take updates { @cells[column][row] = found }
}
