// Chooses which kept cells to work out after one statement, going backward from those that are
// needed.
part proofs/demand

import bitset { BitSet }
import ./filter { Filter }
import ./footprint { Footprint }
import ./outlook { Guess, Outlook, Scope }
import ./region { Region }
import ./upkeep { Coverage, Standing }

// The formulas' work after one statement. The `outlook` is none if only the real past is replayed,
// or if no formula stands in either. Once `cells` are worked out, the `wanted` cells are up to
// date.
pub data Demand { outlook: Frozen<Outlook>?, cells: Region, wanted: ProofOnly<Region> }

// The row is read to find one of the formula's totals. A twin's is corrected from the logged one.
pub spec fn is_term(scope: Scope, index: Int, reach: Region, row: Int) -> Bool {
  scope.summed.get(index) is some(guess)
    and scope.keeper.rule.sums.get(index) is some(sum)
    and (guess.doubts.has(row)
      or (guess.known.rows.has(row) and (scope.twin is none or reach.has(sum.column, row))))
}

// The cells have all that's read to test the rows that are in doubt.
pub spec fn has_tested(cells: Region, guess: Guess, filter: Filter) -> Bool {
  every column: Size, row: Int {
    if guess.doubts.has(row) and filter.reads_column(column) { cells.has(column, row) }
  }
}

pub spec fn has_all_tested(cells: Region, scope: Scope) -> Bool {
  has_tested(cells, scope.covered, scope.keeper.rule.filter)
    and every index, sum in scope.keeper.rule.sums {
      has_tested(cells, scope.summed[index], sum.filter)
    }
}

// All that a real formula reads to work out its share of the cells is wanted.
pub spec fn supplies_real(wanted: Region, cells: Region, formula: Coverage) -> Bool {
  every column in formula.keeper.rule.inputs, row: Int {
    if formula.covered.rows.has(row) and cells.has(formula.keeper.rule.assignment.column, row) {
      wanted.has(column, row)
    }
  }
}

pub spec fn supplies_scope(wanted: Region, cells: Region, scope: Scope, reach: Region) -> Bool {
  every row: Int {
    if scope.covered.has(row) and cells.has(scope.keeper.rule.assignment.column, row) {
      (every column in scope.keeper.rule.inputs { wanted.has(column, row) })
        and every index, sum in scope.keeper.rule.sums, other: Int {
          if is_term(scope, index, reach, other) { wanted.has(sum.column, other) }
        }
    }
  }
}

// If `inputs` are up to date before the formulas run, they have all that they read. Each wanted
// cell is one of those, or is sure to be worked out, and is worked out if a formula might change
// it.
pub spec fn Demand.is_enough(self, real: Standing, inputs: Region) -> Bool {
  (every formula in real.formulas { supplies_real(@wanted, @cells, formula) })
    and (every column: Size, row: Int {
      if @wanted.has(column, row) and not inputs.has(column, row) {
        @cells.has(column, row)
          and real.keeps(column, row)
          and if @outlook is some(view) { not view.unsure.has(column, row) }
      }
    })
    and if @outlook is some(view) {
      (every column: Size, row: Int {
        if view.stirred.has(column, row)
            and (@wanted.has(column, row) or view.reach.has(column, row)) {
          @cells.has(column, row)
        }
      })
        and every scope in view.scopes {
          has_all_tested(inputs, scope) and supplies_scope(@wanted, @cells, scope, view.reach)
        }
    } else {
      every column: Size, row: Int {
        if real.stirred.has(column, row) and real.keeps(column, row) and @wanted.has(column, row) {
          @cells.has(column, row)
        }
      }
    }
}

// The log has its totals, so a real formula reads no terms.
fn real_reads(formula: Coverage, stirred: Region) -> Footprint {
  claim reads_as_real(result, formula, stirred)

  var covered = stirred.rows_in([formula.keeper.rule.column()])
  covered.retain_all(formula.covered.rows)
  Footprint { keeper: formula.keeper, covered, summed: formula.summed.map(_ => BitSet.new()) }
}

pub fn terms(scope: Scope, index: Size, reach: Region) -> BitSet {
  claim every row: Int { result.has(row) == is_term(scope, index, reach, row) }

  guess = scope.summed[index]
  if scope.twin is none { return guess.rows() }
  var rows = reach.rows_in([scope.keeper.rule.sums[index].column])
  rows.retain_all(guess.known.rows)
  rows.add_all(guess.doubts)
  rows
}

fn imagined_reads(scope: Scope, view: Outlook) -> Footprint {
  claim reads_as_scope(result, scope, view)

  var covered = view.stirred.rows_in([scope.keeper.rule.column()])
  covered.retain_all(scope.covered.rows())
  summed = List.filled_by(scope.summed.size, index => terms(scope, index, view.reach))
  Footprint { keeper: scope.keeper, covered, summed }
}

// Adds what's read to test the rows that are in doubt.
fn add_tested(scope: Scope, edit needed: Region) {
  claim needed.includes(old needed) and has_all_tested(needed, scope)

  rule = scope.keeper.rule
  if not scope.has_doubts() { return }
  needed.add(rule.filter.columns(), scope.covered.doubts)
  for index, sum in rule.sums { needed.add(sum.filter.columns(), scope.summed[index].doubts) }
}

fn choose_for_real(real: Standing, edit needed: Region) -> Demand {
  claim result.is_enough(real, needed)
    and result.wanted.includes(old needed)
    and result.outlook is none

  if real.formulas.is_empty() {
    return Demand { outlook: none, cells: Region(), wanted: proof_only(needed) }
  }

  readers = real.formulas.map(formula => real_reads(formula, real.stirred))
  footprint.gather(readers, edit needed)
  spec wanted = needed
  cells = needed.shared_with(real.stirred)
  proof real_formulas_are_supplied(real, readers, real.stirred, wanted, cells)
  needed.remove_all(cells.shared_with(real.kept_cells()))
  Demand { outlook: none, cells, wanted: proof_only(wanted) }
}

// `needed` starts as the cells that are needed once the formulas have run, and ends as those that
// are needed before they do.
pub fn choose(real: Standing, found: Frozen<Outlook>?, edit needed: Region) -> Demand {
  claim result.is_enough(real, needed) and result.wanted.includes(old needed)
  claim identical(result.outlook, found)

  view = found else return choose_for_real(real, edit needed)

  // A formula could fail on any cell that it changes, even one that's overwritten later.
  needed.add_all(view.stirred.shared_with(view.reach))
  real_readers = real.formulas.map(formula => real_reads(formula, view.stirred))
  readers = view.scopes.map(scope => imagined_reads(scope, view.value))
  spec (of_real, of_imagined) = (real_readers, readers)
  footprint.gather(real_readers + readers, edit needed)
  spec wanted = needed
  cells = needed.shared_with(view.stirred)
  proof both_pasts_are_supplied(real, view.value, of_real, of_imagined, wanted, cells)

  needed.remove_all(cells.shared_with(real.kept_cells()).without(view.unsure))
  spec left = needed
  for done, scope in view.scopes {
    invariant needed.includes(left)
      and every earlier in view.scopes[..done] { has_all_tested(needed, earlier) }

    add_tested(scope, edit needed)
  }

  Demand { outlook: found, cells, wanted: proof_only(wanted) }
}
