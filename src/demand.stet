// Chooses which kept cells to work out after one statement, going backward from those that are
// needed.
import bitset { BitSet }
import ./footprint { Footprint }
import ./outlook { Outlook, Scope }
import ./region { Region }
import ./upkeep { Coverage, Standing }

// The formulas' work after one statement. The `outlook` is none if only the real past is replayed,
// or if no formula stands in either.
pub data Demand { outlook: Frozen<Outlook>?, cells: Region }

// The log has its totals, so a real formula reads no terms.
fn real_reads(formula: Coverage, stirred: Region) -> Footprint {
  var covered = stirred.rows_in([formula.keeper.rule.column()])
  covered.retain_all(formula.covered.rows)
  Footprint { keeper: formula.keeper, covered, summed: formula.summed.map(_ => BitSet.new()) }
}

// Returns the rows that are read to find one of its totals. A twin's is corrected from the logged
// one.
pub fn terms(scope: Scope, index: Size, reach: Region) -> BitSet {
  guess = scope.summed[index]
  if scope.twin is none { return guess.rows() }
  var rows = reach.rows_in([scope.keeper.rule.sums[index].column])
  rows.retain_all(guess.known.rows)
  rows.add_all(guess.doubts)
  rows
}

fn imagined_reads(scope: Scope, found: Outlook) -> Footprint {
  var covered = found.stirred.rows_in([scope.keeper.rule.column()])
  covered.retain_all(scope.covered.rows())
  summed = List.filled_by(scope.summed.size, index => terms(scope, index, found.reach))
  Footprint { keeper: scope.keeper, covered, summed }
}

// Adds what's read to test the rows that are in doubt.
fn add_tested(scope: Scope, edit needed: Region) {
  rule = scope.keeper.rule
  if not scope.has_doubts() { return }
  needed.add(rule.filter.columns(), scope.covered.doubts)
  for index, sum in rule.sums { needed.add(sum.filter.columns(), scope.summed[index].doubts) }
}

// `needed` starts as the cells that are needed once the formulas have run, and ends as those that
// are needed before they do.
pub fn choose(real: Standing, take found: Frozen<Outlook>?, edit needed: Region) -> Demand {
  if real.formulas.is_empty() and found is none { return Demand { outlook: none, cells: Region() } }

  stirred = if found is some(view) { view.stirred } else { real.stirred }
  var readers = real.formulas.map(formula => real_reads(formula, stirred))
  var unsure = Region()
  if found is some(view) {
    // A formula could fail on any cell that it changes, even one that's overwritten later.
    needed.add_all(stirred.shared_with(view.reach))
    unsure = view.unsure
    for scope in view.scopes {
      add_tested(scope, edit needed)
      readers.push(imagined_reads(scope, view.value))
    }
  }

  footprint.gather(readers, edit needed)
  cells = needed.shared_with(stirred)
  needed.remove_all(cells.shared_with(real.kept_cells()).without(unsure))
  Demand { outlook: found, cells }
}
