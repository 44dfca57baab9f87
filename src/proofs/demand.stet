// The terms and lemmas behind the claims of demand.stet.
part of demand

spec fn reads_as_real(reader: Footprint, formula: Coverage, stirred: Region) -> Bool {
  reader.keeper == formula.keeper and every row: Int {
    reader.covered.has(row)
      == (formula.covered.rows.has(row) and stirred.has(formula.keeper.rule.assignment.column, row))
  }
}

spec fn reads_as_scope(reader: Footprint, scope: Scope, view: Outlook) -> Bool {
  reader.keeper == scope.keeper
    and (every row: Int {
      reader.covered.has(row)
        == (scope.covered.has(row) and view.stirred.has(scope.keeper.rule.assignment.column, row))
    })
    and every index, rows in reader.summed, row: Int {
      rows.has(row) == is_term(scope, index, view.reach, row)
    }
}

proof fn real_formulas_are_supplied(
  real: Standing,
  readers: [Footprint],
  stirred: Region,
  wanted: Region,
  cells: Region,
) {
  require wanted.includes(cells), stirred.includes(cells), readers.size == real.formulas.size
  require every position, reader in readers {
    reads_as_real(reader, real.formulas[position], stirred) and reader.is_gathered_in(wanted)
  }

  claim every formula in real.formulas { supplies_real(wanted, cells, formula) }
}

proof fn both_pasts_are_supplied(
  real: Standing,
  view: Outlook,
  real_readers: [Footprint],
  readers: [Footprint],
  wanted: Region,
  cells: Region,
) {
  require wanted.includes(cells), view.stirred.includes(cells)
  require real_readers.size == real.formulas.size, readers.size == view.scopes.size
  require every position, reader in real_readers {
    reads_as_real(reader, real.formulas[position], view.stirred)
  }

  require every position, reader in readers { reads_as_scope(reader, view.scopes[position], view) }
  require every reader in real_readers + readers { reader.is_gathered_in(wanted) }
  claim every formula in real.formulas { supplies_real(wanted, cells, formula) }
  claim every scope in view.scopes { supplies_scope(wanted, cells, scope, view.reach) }
}
