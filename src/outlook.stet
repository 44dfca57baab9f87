// Traces a change through the formulas that stand after one statement, without reading any sheet.
//
// The changed past may have other formulas, and other texts to choose their lines by. So the trace
// allows for every cell that a formula might keep or read there, and the replay finds which it
// does.
part proofs/outlook

import bitset { BitSet }
import ./filter { Filter, Selection }
import ./footprint { Footprint }
import ./impact
import ./keeping { Moves }
import ./refresh
import ./region { Region }
import ./rule { Keeper }
import ./sheet { Pasts, Sheet }
import ./upkeep { Coverage, Standing }

// In the changed past, a filter selects the `known` rows, except that it has to test the `doubts`.
pub data Guess { known: Frozen<Selection>, doubts: BitSet = BitSet.new() }

// A formula of the changed past. Its `twin` is its position among the real ones, if it stands in
// both.
pub data Scope { keeper: Keeper, covered: Guess, summed: List<Guess>, twin: Size? = none }
  where summed.size == keeper.rule.sums.size

// `unsure` has the kept cells that may not be kept by the same formula in both pasts. The statement
// set no cell outside `written` in either past, and their formulas change none outside `stirred`.
// `reach` is the change's reach once they've run.
pub data Outlook {
  scopes: List<Scope>,
  unsure: Region,
  written: Region,
  stirred: Region,
  reach: Region,
}

// Outside its doubts, it has the rows that the filter selects on this sheet, and that has no fault.
pub spec fn Guess.is_right(self, filter: Filter, sheet: Sheet) -> Bool {
  refresh.is_on_sheet(@known.rows, sheet)
    and refresh.is_on_sheet(@doubts, sheet)
    and every row in 0..sheet.row_count() {
      @doubts.has(row)
        or (@known.rows.has(row) == filter.admits(sheet, row, [])
          and not filter.fails_on(sheet, row, []))
    }
}

pub spec fn Scope.is_on(self, sheet: Sheet) -> Bool {
  @covered.is_right(@keeper.rule.filter, sheet)
    and every index, sum in @keeper.rule.sums { @summed[index].is_right(sum.filter, sheet) }
}

// It knows what this coverage selects.
pub spec fn Scope.knows(self, coverage: Coverage) -> Bool {
  @keeper == coverage.keeper
    and identical(@covered.known, coverage.covered)
    and every index, guess in @summed { identical(guess.known, coverage.summed[index]) }
}

pub spec fn Scope.has_twin_in(self, real: Standing) -> Bool {
  position = @twin else return true
  position < real.formulas.size and @knows(real.formulas[position])
}

// There's a scope for each of the changed past's formulas, in order.
pub spec fn are_scopes_of(scopes: [Scope], keepers: [Keeper], sheet: Sheet) -> Bool {
  scopes.size == keepers.size
    and every position, scope in scopes { scope.keeper == keepers[position] and scope.is_on(sheet) }
}

// It's right about what the formulas do after this statement of both pasts.
pub spec fn Outlook.is_right(self, real: Standing, moves: Moves) -> Bool {
  (keepers, base) = (moves.imagined.keepers, moves.imagined.base())
  are_scopes_of(@scopes, keepers, base)
    and (every scope in @scopes { scope.has_twin_in(real) })
    and (every column: Size, row: Int {
      if real.keeps(column, row) and not @unsure.has(column, row) {
        keeping.is_kept(keepers, base, column, row)
      }
    })
    and footprint.differ_only_in(@written, base, moves.imagined.before)
    and @stirred.includes(@written)
    and @stirred.includes(real.stirred)
    and keeping.carries_over(keepers, base, moves.imagined.before, @stirred)
    and keeping.carries_over(keepers, base, moves.real.after(), @reach)
    and @reach.is_within(base.row_count())
}

// With no outlook, no formula stands in either past.
pub spec fn foresees(found: Frozen<Outlook>?, real: Standing, moves: Moves) -> Bool {
  view = found else return moves.real.keepers.is_empty() and moves.imagined.keepers.is_empty()
  view.value.is_right(real, moves)
}

pub spec fn Guess.has(self, row: Int) -> Bool { @known.rows.has(row) or @doubts.has(row) }

// Returns the rows that it might select.
pub fn Guess.rows(self) -> BitSet {
  claim every row: Int { result.has(row) == @has(row) }

  var rows = copy @known.rows
  rows.add_all(@doubts)
  rows
}

// Starts from what the formula's conditions are known to select.
pub fn Scope.of(coverage: Coverage) -> Scope {
  claim result.knows(coverage) and result.is_sure()

  Scope {
    keeper: coverage.keeper,
    covered: Guess { known: coverage.covered },
    summed: coverage.summed.map(known => Guess { known }),
  }
}

pub fn Scope.has_doubtful_sum(self) -> Bool {
  claim result or every guess in @summed, row: Int { not guess.doubts.has(row) }

  @summed.any(guess => not guess.doubts.is_empty())
}

pub fn Scope.has_doubts(self) -> Bool {
  claim result or @is_sure()

  not @covered.doubts.is_empty() or @has_doubtful_sum()
}

// Returns all that it might keep and read.
pub fn Scope.footprint(self) -> Footprint {
  claim @has_footprint(result)

  Footprint { keeper: @keeper, covered: @covered.rows(), summed: @summed.map(each => each.rows()) }
}

fn guess_from(
  filter: Filter,
  known: Frozen<Selection>,
  reach: Region,
  all_rows: BitSet,
  pasts: ProofOnly<Pasts>,
) -> Guess {
  claim identical(result.known, known)
  claim if is_traced(pasts, reach, all_rows)
      and upkeep.is_found_by(known.value, filter, pasts.real) {
    result.is_right(filter, pasts.imagined)
  }

  Guess { known, doubts: impact.rows_in_doubt(filter, known.value, reach, all_rows, pasts) }
}

// A formula that really stands has logged selections, which hold wherever the change hasn't
// reached.
fn scope_of_twin(
  real: Coverage,
  reach: Region,
  all_rows: BitSet,
  pasts: ProofOnly<Pasts>,
) -> Scope {
  spec is_ready = is_traced(pasts, reach, all_rows) and real.is_on(pasts.real)
  claim result.knows(real) and if is_ready { result.is_on(pasts.imagined) }

  rule = real.keeper.rule
  if not rule.tests_any(reach) {
    scope = Scope.of(real)
    proof if is_ready { unreached_twin_is_sure(scope, real, reach, pasts) }
    return scope
  }

  Scope {
    keeper: real.keeper,
    covered: guess_from(rule.filter, real.covered, reach, all_rows, pasts),
    summed: List.filled_by(rule.sums.size, index => {
      guess_from(rule.sums[index].filter, real.summed[index], reach, all_rows, pasts)
    }),
  }
}

fn Guess.after(self, filter: Filter, written: Region, move: ProofOnly<keeping.Move>) -> Guess {
  spec is_ready =
    @is_right(filter, move.before) and upkeep.has_written(written, move.base(), move.before)
  claim if is_ready { result.is_right(filter, move.base()) }

  proof if is_ready {
    footprint.unwritten_rows_test_alike(filter, written, move.base(), move.before)
  }

  var doubts = written.rows_in(filter.columns())
  doubts.add_all(@doubts)
  Guess { known: @known, doubts }
}

// The log says nothing more of a formula that stands only in the changed past, so it has to test
// each row whose texts have been written since.
fn Scope.after(self, written: Region, move: ProofOnly<keeping.Move>) -> Scope {
  claim result.keeper == @keeper
  claim if @is_on(move.before) and upkeep.has_written(written, move.base(), move.before) {
    result.is_on(move.base())
  }

  rule = @keeper.rule
  Scope {
    keeper: @keeper,
    covered: @covered.after(rule.filter, written, move),
    summed: List.filled_by(
      rule.sums.size,
      index => @summed[index].after(rule.sums[index].filter, written, move),
    ),
  }
}

// What the trace knows of one statement. `keepers` are the formulas that stand after it in the
// changed past, and `written` has every cell that it might have set in either.
pub data Turn { number: Size, keepers: [Keeper], real: read Standing, written: read Region }

// The turn, the scopes before it and the reach are all true of these moves.
pub spec fn Turn.is_ready(
  self,
  earlier: [Scope],
  reach: Region,
  all_rows: BitSet,
  moves: Moves,
) -> Bool {
  before = moves.imagined.before
  @keepers == moves.imagined.keepers
    and @real.is_true_of(moves.real)
    and is_traced(moves.bases(), reach, all_rows)
    and upkeep.has_written(@written, moves.imagined.base(), before)
    and (every scope in earlier { scope.is_on(before) })
    and every keeper in @keepers {
      keeper.number == @number or keeping.is_kept_up(keeper.rule.value, before)
    }
}

fn Turn.scope_of(
  self,
  keeper: Keeper,
  earlier: [Scope],
  reach: Region,
  all_rows: BitSet,
  moves: ProofOnly<Moves>,
) -> Scope {
  claim result.keeper == keeper and result.has_twin_in(@real)
  claim if @is_ready(earlier, reach, all_rows, moves) { result.is_on(moves.imagined.base()) }

  twin = @real.formulas.find_where(each => each.keeper == keeper)
  scope = if twin is some(position) {
    scope_of_twin(@real.formulas[position], reach, all_rows, proof_only(moves.bases()))
  } else {
    before = earlier.first_where(each => each.keeper == keeper)
      else panic("a formula that's made after the changed statement is made in both pasts")
    before.after(@written, proof_only(moves.imagined))
  }

  Scope { ..scope, twin }
}

fn unsure_cells(scopes: [Scope], real: Standing) -> Region {
  claim is_unsure(result, scopes, real)

  var unsure = Region(), twins = BitSet.new()
  for done, scope in scopes {
    invariant every position: Size {
      twins.has(position) == any earlier in scopes[..done] { earlier.twin == position }
    }

    invariant every column: Size, row: Int {
      unsure.has(column, row) == any earlier in scopes[..done] { earlier.is_unsure_of(column, row) }
    }

    if scope.twin is some(position) { twins.add(position) }
    rows = if scope.twin is none { scope.covered.rows() } else { scope.covered.doubts }
    unsure.add([scope.keeper.rule.column()], rows)
  }

  for position, formula in real.formulas {
    invariant every column: Size, row: Int {
      unsure.has(column, row)
        == ((any scope in scopes { scope.is_unsure_of(column, row) })
          or any earlier in 0..position {
            not twins.has(earlier) and real.formulas[earlier].keeps(column, row)
          })
    }

    if not twins.has(position) {
      unsure.add([formula.keeper.rule.column()], formula.covered.rows)
    }
  }

  unsure
}

// Moves the reach past the formulas. A cell that one formula keeps in both pasts drops out, unless
// it reads something in the reach.
fn advance(
  edit reach: Region,
  scopes: [Scope],
  footprints: [Footprint],
  real: Standing,
  unsure: Region,
) {
  proved require footprints.size == scopes.size
  claim is_advanced(reach, old reach, scopes, footprints, real, unsure)

  reach.remove_all(real.kept_cells())
  reach.add_all(unsure)
  for index, scope in scopes {
    invariant every done in 0..index { has_doubtful_cells(reach, scopes[done], footprints[done]) }

    if scope.has_doubtful_sum() {
      reach.add([footprints[index].column()], footprints[index].covered)
    }
  }

  footprint.spread(footprints, edit reach)
}

fn Turn.stirred_by(self, footprints: [Footprint]) -> Region {
  claim result.includes(@real.stirred) and result.includes(@written)
  claim every each in footprints { @has_stirred(result, each) and each.is_spread_in(result) }

  var stirred = copy @real.stirred
  stirred.add_all(@written)
  for done, each in footprints {
    invariant every earlier in footprints[..done] { @has_stirred(stirred, earlier) }

    each.stir(@written, each.keeper.number == @number, edit stirred)
  }

  footprint.spread(footprints, edit stirred)
  stirred
}

// `earlier` has the scopes after the statement before, and `reach` is the change's reach once this
// one has set its own cells.
pub fn Turn.foresee(
  self,
  earlier: [Scope],
  take reach: Region,
  all_rows: BitSet,
  moves: ProofOnly<Moves>,
) -> Outlook {
  spec is_ready = @is_ready(earlier, old reach, all_rows, moves)
  claim if is_ready { result.is_right(@real, moves) }

  scopes = @keepers.map(keeper => @scope_of(keeper, earlier, reach, all_rows, moves))
  footprints = scopes.map(scope => scope.footprint())
  unsure = unsure_cells(scopes, @real)
  advance(edit reach, scopes, footprints, @real, unsure)
  stirred = @stirred_by(footprints)
  proof if is_ready {
    prove are_found(scopes, footprints, @real, moves)
    sure_cells_are_kept(scopes, unsure, @real, moves)
    unreached_cells_carry_over(scopes, footprints, unsure, old reach, reach, @real, moves)
    reach_is_on_sheet(scopes, footprints, unsure, old reach, reach, @real, moves)
    unstirred_cells_carry_over(self, scopes, footprints, stirred, moves)
  }

  Outlook { scopes, unsure, written: @written, stirred, reach }
}
