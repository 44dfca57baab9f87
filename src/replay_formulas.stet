// Replays the formulas that stand after one statement, for some of their cells.
part of replay

// Sets those of the cells that were really kept, to what they really came to.
fn redo_formulas(real: Standing, cells: Region, edit sheet: Sheet) {
  if cells.is_empty() { return }
  tallies =
    real.totals.map(totals => totals.map(total => Tally { rest: total, rows: BitSet.new() }))
  refresh.work_out(real.footprints(), real.order, cells, tallies, edit sheet) catch _ {
    panic("the logged formulas ran on these cells before")
  }
}

// Puts right, on the rows in `among`, what a filter selects in the changed past.
fn reselect(edit rows: BitSet, among: BitSet, guess: Guess, filter: Filter, imagined: Sheet) {
  var doubts = copy guess.doubts, known = copy guess.known.rows
  doubts.retain_all(among)
  known.retain_all(among)
  known.remove_all(doubts)
  rows.remove_all(among)
  rows.add_all(known)
  rows.add_all(filter.select(imagined, doubts, []).rows)
}

// Finds what a formula keeps and reads in the changed past. If `earlier` has that for the statement
// before, only the rows whose texts have been written since need another look.
fn resolve(scope: Scope, earlier: [Footprint], written: Region, imagined: Sheet) -> Footprint {
  rule = scope.keeper.rule
  (formula, among) = if earlier.first_where(each => each.keeper == scope.keeper) is some(before) {
    (copy before, written.rows_in(rule.tested))
  } else {
    (scope.footprint(), imagined.all_rows())
  }

  if among.first_from(0) is none { return formula }
  var found = formula
  {
    for index, sum in rule.sums {
      reselect(edit found.summed[index], among, scope.summed[index], sum.filter, imagined)
    }

    reselect(edit found.covered, among, scope.covered, rule.filter, imagined)
  } catch RowFault(failure) {
    fail footprint.fault_in(scope.keeper, failure)
  }

  found
}

// A twin's logged total stands for each term that the change hasn't reached.
fn tally_for(
  scope: Scope,
  index: Size,
  formula: Footprint,
  reach: Region,
  real: Standing,
  sheet: Sheet,
) -> Tally {
  position = scope.twin else return Tally { rest: 0, rows: formula.summed[index] }
  var rows = demand.terms(scope, index, reach)
  var real_rows = copy rows
  rows.retain_all(formula.summed[index])
  real_rows.retain_all(real.formulas[position].summed[index].rows)
  column = scope.keeper.rule.sums[index].column
  Tally { rest: real.totals[position][index] - refresh.add_up(sheet, column, real_rows), rows }
}

// Brings the demanded cells up to date in both pasts. `set_cells` are those that the statement set
// in the changed one, and `formulas` are that past's, which this takes past the statement.
fn replay_formulas(
  real: Standing,
  view: Outlook,
  cells: Region,
  set_cells: Region,
  edit formulas: List<Footprint>,
  edit pasts: Pasts,
  edit carried: Carriers,
) {
  formulas = view.scopes.map(scope => resolve(scope, formulas, view.written, pasts.imagined))
  order = footprint.arrange(formulas, set_cells)
  turn = Upkeep { real, view, imagined: formulas, cells: cells.shared_with(view.reach) }
  carried.follow_real_formulas(turn, pasts)
  redo_formulas(real, cells, edit pasts.real)

  tallies = List.filled_by(formulas.size, position => {
    formula = formulas[position]
    if not cells.has_any(formula.column(), formula.covered) { return List<Tally>() }
    List.filled_by(formula.summed.size, index => {
      tally_for(view.scopes[position], index, formula, view.reach, real, pasts.real)
    })
  })

  refresh.work_out(formulas, order, cells, tallies, edit pasts.imagined)
  carried.follow_imagined_formulas(turn, order, pasts)
}

// Notes the cells that each formula, of either past, was replayed for.
fn note_formulas(edit work: Map<Size, Work>, real: Standing, asked: Demand) {
  if asked.cells.is_empty() { return }
  var formulas = real.footprints()
  if asked.outlook is some(view) { formulas.append(view.scopes.map(scope => scope.footprint())) }
  for formula in formulas {
    rows = formula.rows_keeping(asked.cells)
    if rows.is_empty() { continue }
    is_affected = asked.outlook is some(view) and view.reach.has_any(formula.column(), rows)
    role: Role = if is_affected { :affected } else { :supplier }
    note(edit work, formula.keeper.number, Region.of([formula.column()], rows), role)
  }
}
