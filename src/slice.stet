// Chooses what to replay. Working backward from the cells that are needed at the end, it takes each
// statement that the change could affect, and each one that supplies a needed cell.
import ./demand { Demand }
import ./history { Entry, History }
import ./impact { Impact, SumImpact }
import ./region { Region }
import ./statement { Statement, Sum }
import ./tracing { Trace }

// The work for what one statement sets itself. Once `cells` are worked out, the `needed` cells are
// up to date.
pub data Step { number: Size, impact: Impact?, cells: Region, needed: ProofOnly<Region> }

// All of the work for one statement: its own step, then the formulas that stand after it, and then
// the `loads` from its checkpoint, if it has one. Then the `needed` cells are up to date.
pub data Stage { step: Step, demand: Demand, loads: Region = Region(), needed: ProofOnly<Region> }

// `stages` are in the log's order, and `inputs` are the cells that are needed before the first.
pub data Slice { inputs: Region, stages: List<Stage> }

pub fn Step.is_skipped(self) -> Bool { @impact is none and @cells.is_empty() }

// `inputs` has all that's read to test the sum's rows again, and to correct its total.
pub spec fn has_sum_inputs(inputs: Region, sum: Sum, found: SumImpact) -> Bool {
  (every column: Size, row: Int {
    if found.retested.has(row) and sum.filter.reads_column(column) { inputs.has(column, row) }
  })
    and every row: Int {
      if found.terms.has(row) { inputs.has(sum.column, row) }
    }
}

// `inputs` has all that's read to correct the survey, and the cells that a row keeps if it's no
// longer selected.
pub spec fn has_survey_inputs(inputs: Region, update: Statement, found: Impact) -> Bool {
  (every column: Size, row: Int {
    if found.retested.has(row) and (update.sets(column) or update.filter.reads_column(column)) {
      inputs.has(column, row)
    }
  })
    and every index, sum in update.sums {
      index < found.sums.size and has_sum_inputs(inputs, sum, found.sums[index])
    }
}

// If `inputs` are up to date before the statement, the step has all that it reads. Each cell that's
// needed afterward is worked out, or an input that the statement really left alone.
pub spec fn Step.is_enough(self, entry: Entry, inputs: Region) -> Bool {
  entry.statement.is_supplied(@cells, inputs)
    and (every column: Size, row: Int {
      if @needed.has(column, row) {
        if entry.wrote(column, row) { @cells.has(column, row) } else { inputs.has(column, row) }
      }
    })
    and if @impact is some(found) {
      @cells.includes(found.cells) and has_survey_inputs(inputs, entry.statement, found)
    }
}

// If `inputs` are up to date before the statement, the stage brings its `needed` cells up to date.
pub spec fn Stage.is_enough(self, entry: Entry, inputs: Region) -> Bool {
  @step.is_enough(entry, inputs)
    and @demand.is_enough(entry.standing, @step.needed)
    and every column: Size, row: Int {
      if @needed.has(column, row) { @loads.has(column, row) or @demand.wanted.has(column, row) }
    }
}

// There's a stage for each statement after `number`, in order. Each is enough, given what the one
// before it leaves, and so they lead from the `inputs` to the `wanted` cells.
pub spec fn is_chain(
  past: History,
  number: Int,
  inputs: Region,
  stages: [Stage],
  wanted: Region,
) -> Bool {
  stage = stages.first() else return inputs.includes(wanted)
  stage.step.number == number + 1
    and past.entries.get(number) is some(entry)
    and stage.is_enough(entry, inputs)
    and is_chain(past, number + 1, stage.needed, stages[1..], wanted)
}

// Chooses a statement's work. `needed` starts as the cells that are needed after the statement, and
// ends as those that are needed before it.
pub fn step_back(number: Size, entry: Entry, take affected: Impact?, edit needed: Region) -> Step {
  // It's skipped only if the change can't affect it, and it sets no cell that's needed.
  claim if result.is_skipped() {
    old affected is none and every column: Size, row: Int {
      not (entry.wrote(column, row) and (old needed).has(column, row))
    }
  }

  // Each needed cell is worked out here or asked of an earlier statement, and all that it reads to
  // work one out is asked for too.
  claim result.is_enough(entry, needed) and identical(result.needed, old needed)
  claim result.number == number and identical(result.impact, old affected)

  targets = entry.targets()
  var cells = needed.shared_with(targets)
  needed.remove_all(targets)
  if affected is some(found) {
    cells.add_all(found.cells)
    needed.add_all(inputs_to_retest(entry, found))
  }

  for assignment in entry.statement.assignments {
    needed.add(assignment.expression.columns(), cells.rows_in([assignment.column]))
  }

  Step { number, impact: affected, cells, needed: proof_only(old needed) }
}

// The logged survey answers for every row but these, so a sum doesn't need all of its terms.
fn inputs_to_retest(entry: Entry, found: Impact) -> Region {
  claim has_survey_inputs(result, entry.statement, found)

  // A row that's no longer selected keeps its cells, so those are inputs too.
  var inputs = entry.statement.targets(found.retested)
  inputs.add(entry.statement.filter.columns(), found.retested)
  for index, sum in entry.statement.sums {
    inputs.add(sum.filter.columns(), found.sums[index].retested)
    inputs.add([sum.column], found.sums[index].terms)
  }

  inputs
}

// It has no impact or outlook, and loads nothing.
pub spec fn Stage.is_plain(self) -> Bool {
  @step.impact is none
    and @demand.outlook is none
    and every column: Size, row: Int { not @loads.has(column, row) }
}

// Returns the slice that supplies these real cells after statement `number`, from its checkpoint.
pub fn upstream(past: History, number: Size, take needed: Region) -> Slice {
  claim is_chain(past, past.checkpoint_for(number), result.inputs, result.stages, old needed)
  claim result.stages.size == number - past.checkpoint_for(number)
  claim every stage in result.stages { stage.is_plain() }

  var stages = List<Stage>()
  for index in reverse past.checkpoint_for(number)..number {
    invariant is_chain(past, index, needed, stages.reversed(), old needed)

    entry = past.entries[index]
    spec wanted = needed
    asked = demand.choose(entry.standing, none, edit needed)
    step = step_back(index + 1, entry, none, edit needed)
    stages.push(Stage { step, demand: asked, needed: proof_only(wanted) })
  }

  stages.reverse()
  Slice { inputs: needed, stages }
}

// It has the trace's verdicts, and only loads cells that were out of reach at a checkpoint.
pub spec fn Stage.follows(self, traced: Trace) -> Bool {
  identical(@step.impact, traced.impacts.get(@step.number))
    and identical(@demand.outlook, traced.outlooks.get(@step.number))
    and every column: Size, row: Int {
      if @loads.has(column, row) {
        traced.reach_at_checkpoints.get(@step.number) is some(reach) and not reach.has(column, row)
      }
    }
}

// Returns the slice that takes both pasts from the changed statement to these cells today.
pub fn downstream(past: History, traced: Trace, take needed: Region) -> Slice {
  require traced.changed <= past.entries.size
  claim is_chain(past, traced.changed, result.inputs, result.stages, old needed)
  claim result.stages.size == past.entries.size - traced.changed
  claim every stage in result.stages { stage.follows(traced) }

  var stages = List<Stage>()
  for index in reverse traced.changed..past.entries.size {
    invariant is_chain(past, index, needed, stages.reversed(), old needed)

    number = index + 1
    entry = past.entries[index]
    spec later = stages
    spec wanted = needed

    // A checkpoint is right for both pasts wherever the change hadn't reached.
    var loads = Region()
    if traced.reach_at_checkpoints.get(number) is some(reach) { loads = needed.without(reach) }
    needed.remove_all(loads)

    asked = demand.choose(entry.standing, traced.outlooks.get(number), edit needed)
    step = step_back(number, entry, traced.impacts.get(number), edit needed)
    stages.push(Stage { step, demand: asked, loads, needed: proof_only(wanted) })
    prove identical(stages.reversed()[1..], later.reversed())
  }

  stages.reverse()
  Slice { inputs: needed, stages }
}
