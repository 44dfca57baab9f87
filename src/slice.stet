// Chooses what to replay. Working backward from the cells that are needed at the end, it takes each
// statement that the change could affect, and each one that supplies a needed cell.
part proofs/slice

import bitset { BitSet }
import ./demand { Demand }
import ./history { Entry, History }
import ./impact { Impact, SumImpact }
import ./footprint
import ./keeping
import ./outlook { Outlook, Scope, Turn }
import ./question { Question, moves_lead_on, nothing_is_stale }
import ./region { Region }
import ./rule { Keeper }
import ./semantics
import ./sheet { Pasts }
import ./statement { Statement, Sum }
import ./upkeep { Coverage }

// The work for what one statement sets itself. Once `cells` are worked out, the `needed` cells are
// up to date.
pub data Step { number: Size, impact: Impact?, cells: Region, needed: ProofOnly<Region> }

// All of the work for one statement: its own step, then the formulas that stand after it, and then
// the `loads` from its checkpoint, if it has one. Then the `needed` cells are up to date.
pub data Stage { step: Step, demand: Demand, loads: Region = Region(), needed: ProofOnly<Region> }

// `stages` are in the log's order, and `inputs` are the cells that are needed before the first.
pub data Slice { inputs: Region, stages: List<Stage> }

pub fn Step.is_skipped(self) -> Bool { @impact is none and @cells.is_empty() }

// `inputs` has all that's read to test the sum's rows again, and to correct its total.
pub spec fn has_sum_inputs(inputs: Region, sum: Sum, found: SumImpact) -> Bool {
  (every column: Size, row: Int {
    if found.retested.has(row) and sum.filter.reads_column(column) { inputs.has(column, row) }
  })
    and every row: Int {
      if found.terms.has(row) { inputs.has(sum.column, row) }
    }
}

// `inputs` has all that's read to correct the survey, and the cells that a row keeps if it's no
// longer selected.
pub spec fn has_survey_inputs(inputs: Region, update: Statement, found: Impact) -> Bool {
  (every column: Size, row: Int {
    if found.retested.has(row) and (update.sets(column) or update.filter.reads_column(column)) {
      inputs.has(column, row)
    }
  })
    and every index, sum in update.sums {
      index < found.sums.size and has_sum_inputs(inputs, sum, found.sums[index])
    }
}

// If `inputs` are up to date before the statement, the step has all that it reads. Each cell that's
// needed afterward is worked out, or an input that the statement really left alone.
pub spec fn Step.is_enough(self, entry: Entry, inputs: Region) -> Bool {
  entry.statement.is_supplied(@cells, inputs)
    and (every column: Size, row: Int {
      if @needed.has(column, row) {
        if entry.wrote(column, row) { @cells.has(column, row) } else { inputs.has(column, row) }
      }
    })
    and if @impact is some(found) {
      @cells.includes(found.cells) and has_survey_inputs(inputs, entry.statement, found)
    }
}

// If `inputs` are up to date before the statement, the stage brings its `needed` cells up to date.
pub spec fn Stage.is_enough(self, entry: Entry, inputs: Region) -> Bool {
  @step.is_enough(entry, inputs)
    and @demand.is_enough(entry.standing, @step.needed)
    and every column: Size, row: Int {
      if @needed.has(column, row) { @loads.has(column, row) or @demand.wanted.has(column, row) }
    }
}

// There's a stage for each statement after `number`, in order. Each is enough, given what the one
// before it leaves, and so they lead from the `inputs` to the `wanted` cells.
pub spec fn is_chain(
  past: History,
  number: Int,
  inputs: Region,
  stages: [Stage],
  wanted: Region,
) -> Bool {
  stage = stages.first() else return inputs.includes(wanted)
  stage.step.number == number + 1
    and past.entries.get(number) is some(entry)
    and stage.is_enough(entry, inputs)
    and is_chain(past, number + 1, stage.needed, stages[1..], wanted)
}

// Chooses a statement's work. `needed` starts as the cells that are needed after the statement, and
// ends as those that are needed before it.
pub fn step_back(number: Size, entry: Entry, take affected: Impact?, edit needed: Region) -> Step {
  // It's skipped only if the change can't affect it, and it sets no cell that's needed.
  claim if result.is_skipped() {
    old affected is none and every column: Size, row: Int {
      not (entry.wrote(column, row) and (old needed).has(column, row))
    }
  }

  // Each needed cell is worked out here or asked of an earlier statement, and all that it reads to
  // work one out is asked for too.
  claim result.is_enough(entry, needed) and identical(result.needed, old needed)
  claim result.number == number and identical(result.impact, old affected)

  targets = entry.targets()
  var cells = needed.shared_with(targets)
  needed.remove_all(targets)
  if affected is some(found) {
    cells.add_all(found.cells)
    needed.add_all(inputs_to_retest(entry, found))
  }

  for assignment in entry.statement.assignments {
    needed.add(assignment.expression.columns(), cells.rows_in([assignment.column]))
  }

  Step { number, impact: affected, cells, needed: proof_only(old needed) }
}

// The logged survey answers for every row but these, so a sum doesn't need all of its terms.
fn inputs_to_retest(entry: Entry, found: Impact) -> Region {
  claim has_survey_inputs(result, entry.statement, found)

  // A row that's no longer selected keeps its cells, so those are inputs too.
  var inputs = entry.statement.targets(found.retested)
  inputs.add(entry.statement.filter.columns(), found.retested)
  for index, sum in entry.statement.sums {
    inputs.add(sum.filter.columns(), found.sums[index].retested)
    inputs.add([sum.column], found.sums[index].terms)
  }

  inputs
}

// It has no impact or outlook, and loads nothing.
pub spec fn Stage.is_plain(self) -> Bool {
  @step.impact is none
    and @demand.outlook is none
    and every column: Size, row: Int { not @loads.has(column, row) }
}

// Returns the slice that supplies these real cells after statement `number`, from its checkpoint.
pub fn upstream(past: History, number: Size, take needed: Region) -> Slice {
  claim is_chain(past, past.checkpoint_for(number), result.inputs, result.stages, old needed)
  claim result.stages.size == number - past.checkpoint_for(number)
  claim every stage in result.stages { stage.is_plain() }

  var stages = List<Stage>()
  for index in reverse past.checkpoint_for(number)..number {
    invariant is_chain(past, index, needed, stages.reversed(), old needed)

    entry = past.entries[index]
    spec wanted = needed
    asked = demand.choose(entry.standing, none, edit needed)
    step = step_back(index + 1, entry, none, edit needed)
    stages.push(Stage { step, demand: asked, needed: proof_only(wanted) })
  }

  stages.reverse()
  Slice { inputs: needed, stages }
}

// Where a change to statement `changed` could go. The maps are by statement number, and `reach` is
// today's. There's an outlook wherever a formula stands in either past, and `scopes` has the latest
// of the changed past's formulas.
pub data Trace {
  changed: Size,
  impacts: Map<Size, Impact>,
  outlooks: Map<Size, Frozen<Outlook>>,
  scopes: List<Scope>,
  reach_at_checkpoints: Map<Size, Region>,
  reach: Region,
}

// If the changed past gets as far as statement `number`, the verdicts on it and on its formulas are
// right, and so is the reach that's kept for its checkpoint.
pub spec fn Trace.is_right_about(self, past: History, question: Question, number: Size) -> Bool {
  (if question.runs_until(past, number - 1) {
    (number == question.number
        or impact.foresees(
          @impacts.get(number),
          question.statement_at(past, number),
          question.pasts_after(past, number - 1),
        ))
      and outlook.foresees(
        @outlooks.get(number),
        past.logged_standing(number),
        question.moves_at(past, number),
      )
  })
    and if question.runs_until(past, number) and @reach_at_checkpoints.get(number) is some(reach) {
      question.pasts_after(past, number).differ_only_in(reach)
    }
}

// Its reach and its scopes are those of the pasts after statement `number`.
pub spec fn Trace.is_at(self, past: History, question: Question, number: Size) -> Bool {
  question.pasts_after(past, number).differ_only_in(@reach)
    and outlook.are_scopes_of(
      @scopes,
      question.keepers_after(past, number),
      question.imagined_after(past, number),
    )
}

// It agrees with a full replay of both pasts, as far as statement `last` or until one is refused.
pub spec fn Trace.is_right_until(self, past: History, question: Question, last: Size) -> Bool {
  @changed == question.number
    and (if question.runs_until(past, last) { @is_at(past, question, last) })
    and every number in @changed..=last { @is_right_about(past, question, number) }
}

// Moves the trace through the formulas that stand after statement `number`. In the changed past
// those are `keepers`, and the statement may also have set the `changed` cells.
fn Trace.follow_formulas(
  edit self,
  past: History,
  question: Question,
  number: Size,
  keepers: [Keeper],
  changed: Region,
  all_rows: BitSet,
) {
  proved require impact.spans(all_rows, past.opening.row_count()), not @outlooks.has(number)
  spec is_ready = (old self).is_before_formulas(past, question, number, keepers, changed)
  spec moves = question.moves_at(past, number)
  claim identical(self, Trace { ..old self, outlooks: @outlooks, scopes: @scopes, reach: @reach })
  claim every other: Size {
    other == number or identical(@outlooks.get(other), (old @outlooks).get(other))
  }

  claim if is_ready {
    outlook.foresees(@outlooks.get(number), past.logged_standing(number), moves)
  }

  claim if is_ready and moves.imagined.can_settle() { @is_at(past, question, number) }

  entry = past.entries[number - 1]
  if keepers.is_empty() and entry.standing.formulas.is_empty() {
    @scopes = []
    return
  }

  written = written_by(past, number, changed)
  turn = Turn { number, keepers, real: entry.standing, written }
  proof if is_ready { turn_is_ready(self, past, question, turn, changed, all_rows) }
  found = turn.foresee(@scopes, @reach, all_rows, proof_only(moves))
  proof if is_ready and moves.imagined.can_settle() {
    outlook.outlook_holds_if_settled(found, entry.standing, moves)
  }

  @scopes = found.scopes
  @reach = found.reach
  @outlooks[number] = Frozen.of(found)
}

// Returns the `changed` cells and those that statement `number` really set. A formula that it
// releases stops carrying its cells' differences, so those count too.
fn written_by(past: History, number: Size, changed: Region) -> Region {
  claim is_written_by(result, past, number, changed)

  entry = past.entries[number - 1]
  var written = entry.targets()
  written.add_all(changed)
  if entry.statement.change is :release(released)
      and past.standing_after(number - 1).coverage_of(released) is some(ended) {
    proof if past.is_faithful() { history.standing_is_right(past, number - 1) }
    written.add([ended.keeper.rule.column()], ended.covered.rows)
  }

  written
}

// Moves the trace past statement `number`.
fn Trace.follow(edit self, past: History, question: Question, number: Size, all_rows: BitSet) {
  proved require impact.spans(all_rows, past.opening.row_count())
  proved require 1 <= @changed < number, @ends_before(number)
  claim @changed == old @changed and @ends_before(number + 1)
  spec was_right = past.is_faithful() and (old self).is_right_until(past, question, number - 1)
  claim if was_right { @is_right_until(past, question, number) }

  entry = past.entries[number - 1]
  found = impact.on_statement(entry, @reach, all_rows)
  impact.advance(edit @reach, entry, found)
  spec before = question.pasts_after(past, number - 1)
  spec is_reached = was_right and question.runs_until(past, number - 1)
  prove if is_reached {
    found.covers(entry.statement, before)
      and found.is_within(before.real.row_count())
      and semantics.pasts_after(entry.statement, before).differ_only_in(@reach)
      and if found.is_empty() { semantics.is_unaffected(entry.statement, before) }
  } by {
    impact.trace_keeps_up(entry, old @reach, found, @reach, before)
    impact.empty_impact_is_no_effect(entry, found, before)
  }

  var keepers = @scopes.map(scope => copy scope.keeper)
  prove if is_reached { keepers == question.keepers_after(past, number - 1) }
  entry.statement.change.apply(number, edit keepers)
  proof if is_reached { impact_has_changed_cells(entry, found, before) }
  prove if is_reached {
    @is_before_formulas(past, question, number, keepers, found.cells)
  }

  @follow_formulas(past, question, number, keepers, found.cells, all_rows)

  if not found.is_empty() { @impacts[number] = found }
  if past.checkpoint_for(number) == number { @reach_at_checkpoints[number] = @reach }
  prove if was_right { @is_right_about(past, question, number) }
  proof if was_right {
    earlier_verdicts_stand(old self, self, past, question, number)
  }
}

// What the replacement does: the cells that it sets, the reach once it has, and the formula that it
// makes if it's a `keep`.
pub data Start { reach: Region, set_cells: Region = Region(), made: Coverage? = none }

pub spec fn Start.is_right(self, past: History, question: Question) -> Bool {
  moves = question.moves_at(past, question.number)
  moves.bases().differ_only_in(@reach)
    and (every column: Size, row: Int {
      @set_cells.has(column, row) == moves.imagined.sets(column, row)
    })
    and if @made is some(made) { made.is_on(moves.imagined.before) }
}

// Returns the trace as far as the changed statement and its formulas.
fn Trace.begin(past: History, question: Question, start: Start, all_rows: BitSet) -> Trace {
  proved require impact.spans(all_rows, past.opening.row_count()),
    1 <= question.number <= past.entries.size
  spec is_ready = past.is_faithful() and start.is_right(past, question)
  claim result.changed == question.number and result.ends_before(question.number + 1)
  claim if is_ready { result.is_right_until(past, question, question.number) }

  before = past.standing_after(question.number - 1)
  var scopes = before.formulas.map(formula => Scope.of(formula))
  if start.made is some(made) { scopes.push(Scope.of(made)) }
  proof if is_ready { first_scopes_are_right(past, question, start, scopes) }

  var keepers = before.keepers()
  proof if is_ready { history.standing_is_right(past, question.number - 1) }
  question.replacement.change.apply(question.number, edit keepers)
  var traced = Trace {
    changed: question.number,
    impacts: Map(),
    outlooks: Map(),
    scopes,
    reach_at_checkpoints: Map(),
    reach: start.reach,
  }

  prove if is_ready {
    traced.is_before_formulas(past, question, question.number, keepers, start.set_cells)
  }

  traced.follow_formulas(past, question, question.number, keepers, start.set_cells, all_rows)
  prove if is_ready { traced.is_right_about(past, question, question.number) }
  traced
}

pub fn trace_from(past: History, question: Question, start: Start) -> Trace {
  require 1 <= question.number <= past.entries.size
  spec starts_right = past.is_faithful() and start.is_right(past, question)
  claim result.changed == question.number
  claim if starts_right { result.is_right_until(past, question, past.entries.size) }

  all_rows = past.opening.all_rows()
  var traced = Trace.begin(past, question, start, all_rows)
  for index in question.number..past.entries.size {
    // The reach has every difference so far, and each verdict has been right.
    invariant if starts_right { traced.is_right_until(past, question, index) }

    traced.follow(past, question, index + 1, all_rows)
  }

  traced
}

// It has the trace's verdicts, and only loads cells that were out of reach at a checkpoint.
pub spec fn Stage.follows(self, traced: Trace) -> Bool {
  identical(@step.impact, traced.impacts.get(@step.number))
    and identical(@demand.outlook, traced.outlooks.get(@step.number))
    and every column: Size, row: Int {
      if @loads.has(column, row) {
        traced.reach_at_checkpoints.get(@step.number) is some(reach) and not reach.has(column, row)
      }
    }
}

// Returns the slice that takes both pasts from the changed statement to these cells today.
pub fn downstream(past: History, traced: Trace, take needed: Region) -> Slice {
  require traced.changed <= past.entries.size
  claim is_chain(past, traced.changed, result.inputs, result.stages, old needed)
  claim result.stages.size == past.entries.size - traced.changed
  claim every stage in result.stages { stage.follows(traced) }

  var stages = List<Stage>()
  for index in reverse traced.changed..past.entries.size {
    invariant is_chain(past, index, needed, stages.reversed(), old needed)

    number = index + 1
    entry = past.entries[index]
    spec later = stages
    spec wanted = needed

    // A checkpoint is right for both pasts wherever the change hadn't reached.
    var loads = Region()
    if traced.reach_at_checkpoints.get(number) is some(reach) { loads = needed.without(reach) }
    needed.remove_all(loads)

    asked = demand.choose(entry.standing, traced.outlooks.get(number), edit needed)
    step = step_back(number, entry, traced.impacts.get(number), edit needed)
    stages.push(Stage { step, demand: asked, loads, needed: proof_only(wanted) })
    prove identical(stages.reversed()[1..], later.reversed())
  }

  stages.reverse()
  Slice { inputs: needed, stages }
}
