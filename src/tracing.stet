// Traces a change forward through the log, without reading any sheet. It takes each statement in
// turn: first what that sets itself (impact.stet), and then the formulas after it (outlook.stet).
part proofs/tracing

import bitset { BitSet }
import ./footprint
import ./history { Entry, History }
import ./impact { Impact }
import ./keeping
import ./outlook { Outlook, Scope, Turn }
import ./question { Question, moves_lead_on, nothing_is_stale }
import ./region { Region }
import ./rule { Keeper }
import ./semantics
import ./sheet { Pasts }
import ./statement { Statement }
import ./upkeep { Coverage }

// Where a change to statement `changed` could go. The maps are by statement number, and `reach` is
// today's. There's an outlook wherever a formula stands in either past, and `scopes` has the latest
// of the changed past's formulas.
pub data Trace {
  changed: Size,
  impacts: Map<Size, Impact>,
  outlooks: Map<Size, Frozen<Outlook>>,
  scopes: List<Scope>,
  reach_at_checkpoints: Map<Size, Region>,
  reach: Region,
}

// If the changed past gets as far as statement `number`, the verdicts on it and on its formulas are
// right, and so is the reach that's kept for its checkpoint.
pub spec fn Trace.is_right_about(self, past: History, question: Question, number: Size) -> Bool {
  (if question.runs_until(past, number - 1) {
    (number == question.number
        or impact.foresees(
          @impacts.get(number),
          question.statement_at(past, number),
          question.pasts_after(past, number - 1),
        ))
      and outlook.foresees(
        @outlooks.get(number),
        past.logged_standing(number),
        question.moves_at(past, number),
      )
  })
    and if question.runs_until(past, number) and @reach_at_checkpoints.get(number) is some(reach) {
      question.pasts_after(past, number).differ_only_in(reach)
    }
}

// Its reach and its scopes are those of the pasts after statement `number`.
pub spec fn Trace.is_at(self, past: History, question: Question, number: Size) -> Bool {
  question.pasts_after(past, number).differ_only_in(@reach)
    and outlook.are_scopes_of(
      @scopes,
      question.keepers_after(past, number),
      question.imagined_after(past, number),
    )
}

// It agrees with a full replay of both pasts, as far as statement `last` or until one is refused.
pub spec fn Trace.is_right_until(self, past: History, question: Question, last: Size) -> Bool {
  @changed == question.number
    and (if question.runs_until(past, last) { @is_at(past, question, last) })
    and every number in @changed..=last { @is_right_about(past, question, number) }
}

// Moves the trace through the formulas that stand after statement `number`. In the changed past
// those are `keepers`, and the statement may also have set the `changed` cells.
fn Trace.follow_formulas(
  edit self,
  past: History,
  question: Question,
  number: Size,
  keepers: [Keeper],
  changed: Region,
  all_rows: BitSet,
) {
  proved require impact.spans(all_rows, past.opening.row_count()), not @outlooks.has(number)
  spec is_ready = (old self).is_before_formulas(past, question, number, keepers, changed)
  spec moves = question.moves_at(past, number)
  claim identical(self, Trace { ..old self, outlooks: @outlooks, scopes: @scopes, reach: @reach })
  claim every other: Size {
    other == number or identical(@outlooks.get(other), (old @outlooks).get(other))
  }

  claim if is_ready {
    outlook.foresees(@outlooks.get(number), past.logged_standing(number), moves)
  }

  claim if is_ready and moves.imagined.can_settle() { @is_at(past, question, number) }

  entry = past.entries[number - 1]
  if keepers.is_empty() and entry.standing.formulas.is_empty() {
    @scopes = []
    return
  }

  written = written_by(past, number, changed)
  turn = Turn { number, keepers, real: entry.standing, written }
  proof if is_ready { turn_is_ready(self, past, question, turn, changed, all_rows) }
  found = turn.foresee(@scopes, @reach, all_rows, proof_only(moves))
  proof if is_ready and moves.imagined.can_settle() {
    outlook.outlook_holds_if_settled(found, entry.standing, moves)
  }

  @scopes = found.scopes
  @reach = found.reach
  @outlooks[number] = Frozen.of(found)
}

// Returns the `changed` cells and those that statement `number` really set. A formula that it
// releases stops carrying its cells' differences, so those count too.
fn written_by(past: History, number: Size, changed: Region) -> Region {
  claim is_written_by(result, past, number, changed)

  entry = past.entries[number - 1]
  var written = entry.targets()
  written.add_all(changed)
  if entry.statement.change is :release(released)
      and past.standing_after(number - 1).coverage_of(released) is some(ended) {
    proof if past.is_faithful() { history.standing_is_right(past, number - 1) }
    written.add([ended.keeper.rule.column()], ended.covered.rows)
  }

  written
}

// Moves the trace past statement `number`.
fn Trace.follow(edit self, past: History, question: Question, number: Size, all_rows: BitSet) {
  proved require impact.spans(all_rows, past.opening.row_count())
  proved require 1 <= @changed < number, @ends_before(number)
  claim @changed == old @changed and @ends_before(number + 1)
  spec was_right = past.is_faithful() and (old self).is_right_until(past, question, number - 1)
  claim if was_right { @is_right_until(past, question, number) }

  entry = past.entries[number - 1]
  found = impact.on_statement(entry, @reach, all_rows)
  impact.advance(edit @reach, entry, found)
  spec before = question.pasts_after(past, number - 1)
  spec is_reached = was_right and question.runs_until(past, number - 1)
  prove if is_reached {
    found.covers(entry.statement, before)
      and found.is_within(before.real.row_count())
      and semantics.pasts_after(entry.statement, before).differ_only_in(@reach)
      and if found.is_empty() { semantics.is_unaffected(entry.statement, before) }
  } by {
    impact.trace_keeps_up(entry, old @reach, found, @reach, before)
    impact.empty_impact_is_no_effect(entry, found, before)
  }

  var keepers = @scopes.map(scope => copy scope.keeper)
  prove if is_reached { keepers == question.keepers_after(past, number - 1) }
  entry.statement.change.apply(number, edit keepers)
  proof if is_reached { impact_has_changed_cells(entry, found, before) }
  prove if is_reached {
    @is_before_formulas(past, question, number, keepers, found.cells)
  }

  @follow_formulas(past, question, number, keepers, found.cells, all_rows)

  if not found.is_empty() { @impacts[number] = found }
  if past.checkpoint_for(number) == number { @reach_at_checkpoints[number] = @reach }
  prove if was_right { @is_right_about(past, question, number) }
  proof if was_right {
    earlier_verdicts_stand(old self, self, past, question, number)
  }
}

// What the replacement does: the cells that it sets, the reach once it has, and the formula that it
// makes if it's a `keep`.
pub data Start { reach: Region, set_cells: Region = Region(), made: Coverage? = none }

pub spec fn Start.is_right(self, past: History, question: Question) -> Bool {
  moves = question.moves_at(past, question.number)
  moves.bases().differ_only_in(@reach)
    and (every column: Size, row: Int {
      @set_cells.has(column, row) == moves.imagined.sets(column, row)
    })
    and if @made is some(made) { made.is_on(moves.imagined.before) }
}

// Returns the trace as far as the changed statement and its formulas.
fn Trace.begin(past: History, question: Question, start: Start, all_rows: BitSet) -> Trace {
  proved require impact.spans(all_rows, past.opening.row_count()),
    1 <= question.number <= past.entries.size
  spec is_ready = past.is_faithful() and start.is_right(past, question)
  claim result.changed == question.number and result.ends_before(question.number + 1)
  claim if is_ready { result.is_right_until(past, question, question.number) }

  before = past.standing_after(question.number - 1)
  var scopes = before.formulas.map(formula => Scope.of(formula))
  if start.made is some(made) { scopes.push(Scope.of(made)) }
  proof if is_ready { first_scopes_are_right(past, question, start, scopes) }

  var keepers = before.keepers()
  proof if is_ready { history.standing_is_right(past, question.number - 1) }
  question.replacement.change.apply(question.number, edit keepers)
  var traced = Trace {
    changed: question.number,
    impacts: Map(),
    outlooks: Map(),
    scopes,
    reach_at_checkpoints: Map(),
    reach: start.reach,
  }

  prove if is_ready {
    traced.is_before_formulas(past, question, question.number, keepers, start.set_cells)
  }

  traced.follow_formulas(past, question, question.number, keepers, start.set_cells, all_rows)
  prove if is_ready { traced.is_right_about(past, question, question.number) }
  traced
}

pub fn trace_from(past: History, question: Question, start: Start) -> Trace {
  require 1 <= question.number <= past.entries.size
  spec starts_right = past.is_faithful() and start.is_right(past, question)
  claim result.changed == question.number
  claim if starts_right { result.is_right_until(past, question, past.entries.size) }

  all_rows = past.opening.all_rows()
  var traced = Trace.begin(past, question, start, all_rows)
  for index in question.number..past.entries.size {
    // The reach has every difference so far, and each verdict has been right.
    invariant if starts_right { traced.is_right_until(past, question, index) }

    traced.follow(past, question, index + 1, all_rows)
  }

  traced
}
