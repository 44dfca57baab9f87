// A standing formula carries a difference as a `set` does. A cell may be kept by one formula in the
// real past and by another in the changed one, and then both carry it.
part of carriers

// The formulas that stand after one statement in each past, and the `cells` that they're replayed
// for and could leave different.
pub data Counterparts {
  real: read Standing,
  view: read Outlook,
  imagined: [Footprint],
  cells: Region,
}

// Only one past's filter selects the row. Adds the carriers of the conditions that are false in the
// other.
fn Inputs.add_carriers_of_refusal(
  self,
  filter: Filter,
  other: Sheet,
  row: Size,
  edit found: BitSet,
) {
  for condition in filter.conditions {
    if condition.value(other, row, []).is_false() { @add_carriers(condition, row, edit found) }
  }
}

// Follows the differences in cells that a formula keeps only in the real past. `pasts` are as they
// were before any formula ran.
pub fn Carriers.follow_real_formulas(edit self, counterparts: Counterparts, pasts: Pasts) {
  unsure = counterparts.cells.shared_with(counterparts.view.unsure)
  for position, formula in counterparts.real.formulas {
    (rule, column) = (formula.keeper.rule, formula.keeper.rule.column())
    if not unsure.has_any(column, formula.covered.rows) { continue }

    var rows = formula.footprint().rows_keeping(unsure)
    twin = counterparts.view.scopes.find_where(scope => scope.twin == position)
    if twin is some(index) { rows.remove_all(counterparts.imagined[index].covered) }
    for row in rows.iter() {
      var found = BitSet.of([formula.keeper.number])
      inputs = Inputs { carriers: self, pasts, sums: [] }
      if twin is not none {
        inputs.add_carriers_of_refusal(rule.filter, pasts.imagined, row, edit found)
      }

      if not counterparts.imagined.any(
        other => other.column() == column and other.covered.has(row)
      ) {
        inputs.add_carriers(:cell(column, 1), row, edit found)
      }

      @cells[column][row] = found
    }
  }
}

// Returns the rows that one of a formula's sums adds in the real past, or would if it stood there.
fn really_summed(scope: Scope, index: Size, real: Standing, sheet: Sheet) -> BitSet {
  if scope.twin is some(position) { return real.formulas[position].summed[index].rows }
  (guess, filter) = (scope.summed[index], scope.keeper.rule.sums[index].filter)
  var rows = guess.rows()
  for row in guess.doubts.iter() {
    if filter.conditions.any(condition => condition.value(sheet, row, []).is_false()) {
      rows.remove(row)
    }
  }

  rows
}

// Returns the carriers of a sum of the changed past's formula at `position`, if its total differs.
fn Inputs.of_standing_sum(self, counterparts: Counterparts, position: Size, index: Size) -> BitSet {
  scope = counterparts.view.scopes[position]
  sum = scope.keeper.rule.sums[index]
  real = really_summed(scope, index, counterparts.real, @pasts.real)
  imagined = counterparts.imagined[position].summed[index]

  var rows = copy real, found = BitSet.new(), change: i128 = 0
  rows.add_all(imagined)
  rows.retain_all(demand.terms(scope, index, counterparts.view.reach))
  for row in rows.iter() {
    was = if real.has(row) { @pasts.real.columns[sum.column][row] } else { 0 }
    would_be = if imagined.has(row) { @pasts.imagined.columns[sum.column][row] } else { 0 }
    if was == would_be { continue }

    change += i128(would_be) - was
    if not real.has(row) {
      @add_carriers_of_refusal(sum.filter, @pasts.real, row, edit found)
    }

    if not imagined.has(row) {
      @add_carriers_of_refusal(sum.filter, @pasts.imagined, row, edit found)
    } else if @pasts.differ_at(sum.column, row) {
      found.add_all(@carriers.cells[sum.column][row])
    }
  }

  if change == 0 { BitSet.new() } else { found }
}

// Follows the differences in cells that are kept in the changed past, whose formulas go in this
// `order`. `pasts` are as they are once every formula has run.
pub fn Carriers.follow_imagined_formulas(
  edit self,
  counterparts: Counterparts,
  order: [Size],
  pasts: Pasts,
) {
  really_kept = counterparts.real.kept_cells()
  var seen = List<(Sum, BitSet)>()  // Several formulas often take a share of the same sum.
  for position in order {
    formula = counterparts.imagined[position]
    (rule, column) = (formula.keeper.rule, formula.column())
    if not counterparts.cells.has_any(column, formula.covered) { continue }

    sums = List.filled_by(rule.sums.size, index => {
      if seen.first_where(each => each.0 == rule.sums[index]) is some(same) { return same.1 }
      found =
        Inputs { carriers: self, pasts, sums: [] }.of_standing_sum(counterparts, position, index)
      seen.push((rule.sums[index], found))
      found
    })

    twin = counterparts.view.scopes[position].twin
    for row in formula.rows_keeping(counterparts.cells).iter() {
      if not pasts.differ_at(column, row) { continue }
      var found = BitSet.of([formula.keeper.number])
      inputs = Inputs { carriers: self, pasts, sums }
      inputs.add_carriers(rule.assignment.expression, row, edit found)
      if not (twin is some(same) and counterparts.real.formulas[same].covered.rows.has(row)) {
        if twin is not none {
          inputs.add_carriers_of_refusal(rule.filter, pasts.real, row, edit found)
        }

        if really_kept.has(column, row) { found.add_all(@cells[column][row]) }
      }

      @cells[column][row] = found
    }
  }
}
