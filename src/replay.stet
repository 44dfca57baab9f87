// Answers a what-if question by replaying its slice on two private sheets, one for each past.
//
// `answer` goes through these phases:
// 1. Find what the replacement would have selected and added up (replay_fork.stet).
// 2. Trace the change forward, to the cells that could differ today (tracing.stet).
// 3. Work backward from those, to choose what to replay (slice.stet).
// 4. Replay the changed statement in both its versions (replay_fork.stet).
// 5. Replay each later one that was chosen (replay_step.stet), and the formulas after it
//    (replay_formulas.stet).
// 6. List the cells that differ (difference.stet).
part replay_fork
part replay_step
part replay_formulas
part proofs/replay
part proofs/replay_step
part proofs/replay_formulas

import bitset { BitSet }
import ./carriers { Carriers, Counterparts }
import ./demand { Demand }
import ./difference { Difference }
import ./filter { Filter, RowFault, Selection, same_inputs_give_same_test }
import ./footprint { Conflict, Footprint }
import ./expression
import ./history { Entry, History }
import ./impact { Impact, SumImpact }
import ./keeping { Move, Moves }
import ./outlook { Guess, Outlook, Scope }
import ./question { Question, moves_lead_on }
import ./refresh { Aim, Tally }
import ./region { Region }
import ./rule { Keeper, NotStanding, Rule }
import ./semantics
import ./sheet { Pasts, Sheet }
import ./slice { Slice, Stage, Step }
import ./statement { Statement, Sum, Survey }
import ./subtotal
import ./tracing { Start, Trace }
import ./upkeep { Coverage, Standing }

// A formula that's replayed for several reasons has the first of them.
pub type Role = changed | affected | supplier

// Why a statement was replayed, and which cells it was replayed for.
pub data Work { role: Role, cells: Region }

pub data Answer {
  selected: Size,                 // how many rows the replacement selects or covers
  differences: List<Difference>,  // in order of row and column
  subtotals: Region,              // today's, in either past
  work: Map<Size, Work>,          // by statement number
}

pub type Obstacle = fault(RowFault) | conflict(Conflict) | stray_release(NotStanding)

// Statement `number` couldn't have run in the changed past.
pub data ImpossiblePast { number: Size, cause: Obstacle }

// A full replay of the changed past gets as far as that statement, which is refused for that cause.
pub spec fn ImpossiblePast.is_true(self, past: History, question: Question) -> Bool {
  move = question.move_at(past, @number)
  question.number <= @number <= past.entries.size
    and question.runs_until(past, @number - 1)
    and match @cause {
      :fault(fault) => semantics.fails_on(move.update, move.before, fault.row)
      :conflict(conflict) => conflict.is_true_of(move)
      :stray_release(_) => @number == question.number and question.is_stray(past)
    }
}

// What the claims assume of the files: the log's surveys, and the checkpoints that have been
// read, are those of a full replay.
spec fn is_reliable(past: History) -> Bool {
  past.is_faithful()
    and every read_checkpoint(number, _) returned saved { saved == past.real_after(number) }
}

// After the changed statement and as far as `last`, each one was replayed or is unaffected.
spec fn has_all_affected(
  work: Map<Size, Work>,
  past: History,
  question: Question,
  last: Size,
) -> Bool {
  every number in question.number + 1..=last {
    work.has(number)
      or semantics.is_unaffected(
        question.statement_at(past, number),
        question.pasts_after(past, number - 1),
      )
  }
}

// The formula was replayed, or else each cell that it keeps on this sheet is the same in both
// pasts, or is left as it was by the formulas of both.
spec fn has_if_affected(work: Map<Size, Work>, keeper: Keeper, base: Sheet, moves: Moves) -> Bool {
  (column, before, after) = (keeper.rule.assignment.column, moves.bases(), moves.after())
  work.has(keeper.number) or every row in 0..base.row_count() {
    if keeping.admits(keeper.rule.filter, base, row) {
      after.real.cell(column, row) == after.imagined.cell(column, row)
        or (after.real.cell(column, row) == before.real.cell(column, row)
          and after.imagined.cell(column, row) == before.imagined.cell(column, row))
    }
  }
}

spec fn has_affected_formulas(work: Map<Size, Work>, moves: Moves) -> Bool {
  (every keeper in moves.real.keepers { has_if_affected(work, keeper, moves.real.base(), moves) })
    and every keeper in moves.imagined.keepers {
      has_if_affected(work, keeper, moves.imagined.base(), moves)
    }
}

spec fn has_all_affected_formulas(
  work: Map<Size, Work>,
  past: History,
  question: Question,
  last: Size,
) -> Bool {
  every number in question.number..=last {
    has_affected_formulas(work, question.moves_at(past, number))
  }
}

spec fn are_subtotals(cells: Region, past: History, question: Question) -> Bool {
  last = past.entries.size
  today = question.pasts_after(past, last)
  every column: Size, row: Int {
    cells.has(column, row)
      == (subtotal.is_at(past.keepers_after(last), today.real, column, row)
        or subtotal.is_at(question.keepers_after(past, last), today.imagined, column, row))
  }
}

// A replay from the changed statement on. `formulas` are those that stand in the changed past.
data Replay {
  pasts: Pasts,
  formulas: List<Footprint> = [],
  carried: Carriers,
  work: Map<Size, Work>,
}

// `checkpoint` returns the real sheet after a statement whose number is a multiple of the interval.
pub fn answer<E>(
  past: History,
  question: Question,
  checkpoint: fn(Size) -> Sheet fails E,
) -> Answer {
  require 1 <= question.number <= past.entries.size
  spec last = past.entries.size

  // The differences are exactly those of a full replay, in which every statement can run and no
  // kept cell is ever stale.
  claim if succeeds and is_reliable(past) {
    question.runs_until(past, last)
      and not question.is_stray(past)
      and difference.lists_exactly(
        result.differences,
        question.pasts_after(past, last),
        past.schema.label_column(),
      )
  }

  // The subtotals are exactly those that a full replay ends with, in either past.
  claim if succeeds and is_reliable(past) { are_subtotals(result.subtotals, past, question) }

  // A later statement is skipped only if the change can't affect it.
  claim if succeeds and is_reliable(past) { has_all_affected(result.work, past, question, last) }

  // A formula is skipped only if it never works out a cell differently in the two pasts.
  claim if succeeds and is_reliable(past) {
    has_all_affected_formulas(result.work, past, question, last)
  }

  // A past is called impossible only at the first statement that a full replay couldn't run.
  claim if fails ImpossiblePast(failure) {
    if is_reliable(past) { failure.is_true(past, question) }
  }

  var work = Map<Size, Work>()
  replacement = find_replacement(past, question, edit work, checkpoint)
  traced = tracing.trace_from(past, question, replacement.start)
  to_report = cells_to_report(past, traced.reach)
  spec wanted = to_report
  later = slice.downstream(past, traced, to_report)

  var state = replay_changed(past, question, replacement, traced, later.inputs, work, checkpoint)
  state.replay_later(past, question, later, checkpoint, proof_only(traced), proof_only(wanted))

  Answer {
    selected: replacement.line_count(),
    differences: state.differences(past, traced.reach, proof_only(question), proof_only(wanted)),
    subtotals: state.subtotals(past, proof_only(question)),
    work: state.work,
  }
}

// Takes both pasts from the changed statement to today, where the `wanted` cells are up to date.
fn Replay.replay_later<E>(
  edit self,
  past: History,
  question: Question,
  later: Slice,
  checkpoint: fn(Size) -> Sheet fails E,
  traced: ProofOnly<Trace>,
  wanted: ProofOnly<Region>,
) {
  spec number = question.number
  spec last = past.entries.size
  proved require 1 <= number <= last, later.stages.size == last - number
  proved require slice.is_chain(past, number, later.inputs, later.stages, wanted)
  proved require every stage in later.stages { stage.follows(traced) }
  spec is_ready = past.is_faithful()
    and traced.is_right_until(past, question, last)
    and (old self).is_at(number, past, question, later.inputs)
  claim if succeeds and is_ready and is_reliable(past) { @is_at(last, past, question, wanted) }
  claim if fails ImpossiblePast(failure) {
    if is_ready and is_reliable(past) { failure.is_true(past, question) }
  }

  spec var inputs = later.inputs
  for done, stage in later.stages {
    // The `inputs` are up to date in both pasts, and are all that the remaining stages need.
    invariant slice.is_chain(past, number + done, inputs, later.stages[done..], wanted)
    invariant if is_ready and is_reliable(past) { @is_at(number + done, past, question, inputs) }

    prove stage.step.number == number + done + 1
      and stage.is_enough(past.entries[number + done], inputs)
    @replay_stage(past, question, stage, proof_only(Plan { traced, inputs }))
    spec replayed = self
    spec real = past.real_after(stage.step.number)
    if not stage.loads.is_empty() {
      @load(read_checkpoint(stage.step.number, checkpoint), stage.loads, proof_only(real))
    } else {
      prove @has_loaded(stage.loads, real, replayed)
    }

    proof if is_ready and is_reliable(past) {
      loads_complete_stage(past, question, traced, stage, replayed, self)
    }

    spec inputs = stage.needed
  }

  prove inputs.includes(wanted)
}

// Returns today's differences, once the last statement has been replayed for the `wanted` cells.
fn Replay.differences(
  self,
  past: History,
  reach: Region,
  question: ProofOnly<Question>,
  wanted: ProofOnly<Region>,
) -> List<Difference> {
  spec today = question.pasts_after(past, past.entries.size)
  spec is_ready = @pasts.agree_on(today, wanted)
    and today.differ_only_in(reach)
    and can_report(wanted, past, reach)
  claim if is_ready {
    difference.lists_exactly(result, today, past.schema.label_column())
  }

  labels = past.schema.label_column()
  listed = difference.list_within(reach, @pasts, @carried, labels)
  proof if is_ready {
    listing_is_exact(listed, reach, labels, wanted, @pasts, today)
  }

  listed
}

// Returns today's subtotals in either past, once the last statement has been replayed.
fn Replay.subtotals(self, past: History, question: ProofOnly<Question>) -> Region {
  claim if past.is_faithful() and @has_formulas_after(past.entries.size, past, question) {
    are_subtotals(result, past, question)
  }

  proof if past.is_faithful() { history.standing_is_right(past, past.entries.size) }
  var cells = subtotal.kept_by(past.standing_after(past.entries.size).footprints())
  cells.add_all(subtotal.kept_by(@formulas))
  cells
}

// The cells include the reach, and the label of each of its rows.
spec fn can_report(cells: Region, past: History, reach: Region) -> Bool {
  every column: Size, row: Int {
    if reach.has(column, row) {
      cells.has(column, row)
        and if past.schema.label_column() is some(labels) { cells.has(labels, row) }
    }
  }
}

fn cells_to_report(past: History, reach: Region) -> Region {
  claim can_report(result, past, reach)

  var cells = copy reach
  if past.schema.label_column() is some(column) { cells.add([column], reach.rows()) }
  cells
}

fn note(edit work: Map<Size, Work>, number: Size, cells: Region, role: Role) {
  claim every other: Size {
    work.has(other) == ((old work).has(other) or other == number)
  }

  edit done = work.get_or_insert(number, Work { role, cells: Region() })
  done.cells.add_all(cells)
  if Int(role) < Int(done.role) { done.role = role }
}

// Replays a later statement, unless it's skipped, and then its formulas.
fn Replay.replay_stage(
  edit self,
  past: History,
  question: Question,
  stage: Stage,
  plan: ProofOnly<Plan>,
) {
  spec is_ready = plan.leads_to(stage, past, question, old self)
  claim if is_ready and succeeds {
    @is_at(stage.step.number, past, question, stage.demand.wanted)
  }

  claim if fails ImpossiblePast(failure) {
    if is_ready { failure.is_true(past, question) }
  }

  (step, number) = (stage.step, stage.step.number)
  entry = past.entries[number - 1]
  spec known = Known { whole: question.pasts_after(past, number - 1), inputs: plan.inputs }
  proof if is_ready { step_is_ready(past, question, plan, stage, self) }
  var corrected: Survey? = none
  if not step.is_skipped() {
    corrected = replay_step(
      entry,
      step,
      edit @pasts,
      edit @carried,
      proof_only(known),
    ) catch cause {
      fail ImpossiblePast { number, cause: :fault(cause) }
    }

    note(edit @work, number, step.cells, if step.impact is none { :supplier } else { :affected })
  } else {
    proof if is_ready { skipping_changes_nothing(entry, step, @pasts, known) }
  }

  survey = corrected else entry.survey
  spec upto = Upto { moves: question.moves_at(past, number), inputs: step.needed }
  prove if is_ready { has_all_affected(@work, past, question, number) }
  prove if is_ready {
    upto.is_ready(entry.standing, entry.statement, survey, stage.demand, self)
  }

  @keep_up(entry.standing, entry.statement, survey, stage.demand, proof_only(upto)) catch cause {
    fail ImpossiblePast { number, cause: :conflict(cause) }
  }

  prove if is_ready { upto.moves.imagined.can_run() }
  proof if is_ready {
    more_work_has_them_too(old @work, @work, past, question, number - 1)
  }
}

// Every checkpoint is read through here, so that claims can name what it returned.
fn read_checkpoint<E>(number: Size, checkpoint: fn(Size) -> Sheet fails E) -> Sheet {
  checkpoint(number)
}

// `real` is the real budget at the checkpoint, by a full replay.
fn Replay.load(edit self, checkpoint: Sheet, cells: Region, real: ProofOnly<Sheet>) {
  claim if checkpoint == real { @has_loaded(cells, real, old self) }

  @pasts.real.take_cells(checkpoint, cells)
  @pasts.imagined.take_cells(checkpoint, cells)
}
