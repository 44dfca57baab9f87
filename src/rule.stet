// A standing *formula*: a `set` of one column that's kept true after every statement. It's what a
// `keep` makes, and has an `Expression` for its value. Five types describe one:
// - A `Rule` is what it says, whichever statement made it.
// - A `Keeper` is a Rule with that statement's number, which tells it from other formulas.
// - A `Coverage` (upkeep.stet) is a Keeper with what its conditions select on one sheet, and what
//   each of them rules out. The log keeps those of the real past.
// - A `Scope` (outlook.stet) is a Keeper of the changed past, as the trace knows it without a
//   sheet: the rows that it's known to select, and those that are in doubt.
// - A `Footprint` (footprint.stet) is a Keeper with just the rows that it keeps and adds up. One is
//   made from a Coverage or a Scope, to put formulas in order and to work them out.
import ./filter { Filter }
import ./region { Region }
import ./statement { Assignment, Sum }

// The conditions read no sums. `inputs` are the columns that the value reads on its own row, and
// `tested` are those that any condition reads, in a sum too. A subtotal's value is nothing but sums
// of its own column, added together.
pub type Rule {
  pub readonly assignment: Assignment,
  pub readonly filter: Filter,
  pub readonly sums: List<Sum>,
  pub readonly inputs: List<Size>,
  pub readonly tested: List<Size>,
  pub readonly is_subtotal: Bool,
}
  claim every column: Size {
    @inputs.has(column) == @assignment.expression.reads_column(column)
  }
  claim every column: Size {
    if @filter.reads_column(column) { @tested.has(column) }
  }
  claim every sum in @sums, column: Size {
    if sum.filter.reads_column(column) { @tested.has(column) }
  }

// What a statement does to the formulas that are standing.
pub type Change = nothing | keep(Frozen<Rule>) | release(number: Size)

// A formula, and the number of the statement that made it.
pub data Keeper { number: Size, rule: Frozen<Rule> }

// A `release` names a formula that isn't standing.
pub data NotStanding { number: Size }

fn without_repeats(columns: [Size]) -> List<Size> {
  claim every column: Size { result.has(column) == columns.has(column) }

  var found = List<Size>()
  for column in columns { found.push_unique(column) }
  found
}

pub fn Rule.new(assignment: Assignment, filter: Filter, sums: [Sum]) -> Rule {
  inputs = without_repeats(assignment.expression.columns())
  tested = without_repeats(filter.columns() + sums.flat_map(sum => sum.filter.columns()))
  is_subtotal =
    assignment.expression.only_adds_sums() and sums.all(sum => sum.column == assignment.column)
  Rule { assignment, filter, sums, inputs, tested, is_subtotal }
}

// Returns the column whose cells it keeps.
pub fn Rule.column(self) -> Size { @assignment.column }

// Returns true if one of its conditions reads one of these cells.
pub fn Rule.tests_any(self, cells: Region) -> Bool {
  claim result or every column in @tested, row: Int { not cells.has(column, row) }

  not cells.rows_in(@tested).is_empty()
}

// The formulas that stand after statement `number`. Releasing one that isn't standing does nothing.
pub spec fn Change.leaves(self, number: Size, keepers: [Keeper]) -> [Keeper] {
  claim every keeper in result { keeper.number == number or keepers.has(keeper) }

  match self {
    :nothing => keepers
    :keep(made) => keepers + [Keeper { number, rule: made }]
    :release(released) => keepers.filter(each => each.number != released)
  }
}

pub spec fn Change.is_stray(self, keepers: [Keeper]) -> Bool {
  self is :release(number) and every keeper in keepers { keeper.number != number }
}

pub fn Change.apply(self, number: Size, edit keepers: List<Keeper>) {
  claim keepers == @leaves(number, old keepers)

  match self {
    :nothing => {}
    :keep(made) => keepers.push(Keeper { number, rule: made })
    :release(released) => keepers.retain(each => each.number != released)
  }
}

pub fn Change.refuse_stray_release(self, keepers: [Keeper]) {
  claim fails == @is_stray(keepers)

  if self is :release(number) and not keepers.any(each => each.number == number) {
    fail NotStanding { number }
  }
}
