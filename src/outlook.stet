// Traces a change through the formulas that stand after one statement, without reading any sheet.
//
// The changed past may have other formulas, and other texts to choose their lines by. So the trace
// allows for every cell that a formula might keep or read there, and the replay finds which it
// does.
import bitset { BitSet }
import ./filter { Filter, Selection }
import ./footprint { Footprint }
import ./impact
import ./region { Region }
import ./rule { Keeper }
import ./upkeep { Coverage, Standing }

// In the changed past, a filter selects the `known` rows, except that it has to test the `doubts`.
pub data Guess { known: Frozen<Selection>, doubts: BitSet = BitSet.new() }

// A formula of the changed past. Its `twin` is its position among the real ones, if it stands in
// both.
pub data Scope { keeper: Keeper, covered: Guess, summed: List<Guess>, twin: Size? = none }

// `unsure` has the kept cells that may not be kept by the same formula in both pasts. The statement
// set no cell outside `written` in either past, and their formulas change none outside `stirred`.
// `reach` is the change's reach once they've run.
pub data Outlook {
  scopes: List<Scope>,
  unsure: Region,
  written: Region,
  stirred: Region,
  reach: Region,
}

// Returns the rows that it might select.
pub fn Guess.rows(self) -> BitSet {
  var rows = copy @known.rows
  rows.add_all(@doubts)
  rows
}

// Starts from what the formula's conditions are known to select.
pub fn Scope.of(coverage: Coverage) -> Scope {
  Scope {
    keeper: coverage.keeper,
    covered: Guess { known: coverage.covered },
    summed: coverage.summed.map(known => Guess { known }),
  }
}

pub fn Scope.has_doubtful_sum(self) -> Bool {
  @summed.any(guess => guess.doubts.first_from(0) is not none)
}

pub fn Scope.has_doubts(self) -> Bool {
  @covered.doubts.first_from(0) is not none or @has_doubtful_sum()
}

// Returns all that it might keep and read.
pub fn Scope.footprint(self) -> Footprint {
  Footprint { keeper: @keeper, covered: @covered.rows(), summed: @summed.map(each => each.rows()) }
}

// A formula that really stands has logged selections, which hold wherever the change hasn't
// reached.
fn scope_of_twin(real: Coverage, reach: Region, all_rows: BitSet) -> Scope {
  var scope = Scope.of(real)
  rule = real.keeper.rule
  if not rule.tests_any(reach) { return scope }

  scope.covered.doubts = impact.rows_in_doubt(rule.filter, real.covered.value, reach, all_rows)
  for index, sum in rule.sums {
    scope.summed[index].doubts =
      impact.rows_in_doubt(sum.filter, real.summed[index].value, reach, all_rows)
  }

  scope
}

fn Guess.after(self, filter: Filter, written: Region) -> Guess {
  var doubts = written.rows_in(filter.columns())
  doubts.add_all(@doubts)
  Guess { known: @known, doubts }
}

// The log says nothing more of a formula that stands only in the changed past, so it has to test
// each row whose texts have been written since.
fn Scope.after(self, written: Region) -> Scope {
  rule = @keeper.rule
  Scope {
    keeper: @keeper,
    covered: @covered.after(rule.filter, written),
    summed: List.filled_by(
      rule.sums.size,
      index => @summed[index].after(rule.sums[index].filter, written),
    ),
  }
}

// What the trace knows of one statement. `keepers` are the formulas that stand after it in the
// changed past, and `written` has every cell that it might have set in either.
pub data Turn { number: Size, keepers: [Keeper], real: read Standing, written: read Region }

fn Turn.scope_of(self, keeper: Keeper, earlier: [Scope], reach: Region, all_rows: BitSet) -> Scope {
  twin = @real.formulas.find_where(each => each.keeper == keeper)
  scope = if twin is some(position) {
    scope_of_twin(@real.formulas[position], reach, all_rows)
  } else {
    before = earlier.first_where(each => each.keeper == keeper)
      else panic("a formula that's made after the changed statement is made in both pasts")
    before.after(@written)
  }

  Scope { ..scope, twin }
}

fn unsure_cells(scopes: [Scope], real: Standing) -> Region {
  var unsure = Region(), twins = BitSet.new()
  for scope in scopes {
    column = scope.keeper.rule.column()
    if scope.twin is some(position) {
      twins.add(position)
      unsure.add([column], scope.covered.doubts)
    } else {
      unsure.add([column], scope.covered.rows())
    }
  }

  for position, formula in real.formulas {
    if not twins.has(position) {
      unsure.add([formula.keeper.rule.column()], formula.covered.rows)
    }
  }

  unsure
}

// `earlier` has the scopes after the statement before, and `reach` is the change's reach once this
// one has set its own cells.
pub fn Turn.foresee(self, earlier: [Scope], take reach: Region, all_rows: BitSet) -> Outlook {
  scopes = @keepers.map(keeper => @scope_of(keeper, earlier, reach, all_rows))
  footprints = scopes.map(scope => scope.footprint())
  unsure = unsure_cells(scopes, @real)

  // A cell that one formula keeps in both pasts drops out, unless it reads something in the reach.
  reach.remove_all(@real.kept_cells())

  reach.add_all(unsure)
  for index, scope in scopes {
    if scope.has_doubtful_sum() {
      reach.add([footprints[index].column()], footprints[index].covered)
    }
  }

  footprint.spread(footprints, edit reach)

  var stirred = copy @real.stirred
  stirred.add_all(@written)
  for each in footprints {
    each.stir(@written, each.keeper.number == @number, edit stirred)
  }

  footprint.spread(footprints, edit stirred)
  Outlook { scopes, unsure, written: @written, stirred, reach }
}
