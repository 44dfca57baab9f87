// A standing formula: a `set` of one column that's kept true after every statement.
import ./filter { Filter }
import ./statement { Assignment, Sum }

// The conditions read no sums. `inputs` are the columns that the value reads on its own row, and
// `tested` are those that any condition reads, in a sum too.
pub type Rule {
  pub readonly assignment: Assignment,
  pub readonly filter: Filter,
  pub readonly sums: List<Sum>,
  pub readonly inputs: List<Size>,
  pub readonly tested: List<Size>,
}

// What a statement does to the formulas that are standing.
pub type Change = nothing | keep(Frozen<Rule>) | release(number: Size)

// A formula, and the number of the statement that made it.
pub data Keeper { number: Size, rule: Frozen<Rule> }

fn without_repeats(columns: [Size]) -> List<Size> {
  var found = List<Size>()
  for column in columns { found.push_unique(column) }
  found
}

pub fn Rule.new(assignment: Assignment, filter: Filter, sums: [Sum]) -> Rule {
  inputs = without_repeats(assignment.formula.columns())
  tested = without_repeats(filter.columns() + sums.flat_map(sum => sum.filter.columns()))
  Rule { assignment, filter, sums, inputs, tested }
}

// Returns the column whose cells it keeps.
pub fn Rule.column(self) -> Size { @assignment.column }
