// Answers a what-if question by replaying its slice on two private sheets, one for each past.
part replay_step, replay_formulas, proofs/replay, proofs/replay_step

import bitset { BitSet }
import ./carriers { Carriers, Upkeep }
import ./demand { Demand }
import ./difference { Difference }
import ./filter { Filter, RowFault, Selection }
import ./footprint { Conflict, Footprint }
import ./formula
import ./history { Entry, History }
import ./impact { Impact, SumImpact }
import ./outlook { Guess, Outlook, Scope }
import ./question { Question }
import ./refresh { Tally }
import ./region { Region }
import ./rule { Keeper, NotStanding }
import ./semantics
import ./sheet { Pasts, Sheet }
import ./slice { Stage, Start, Step, Trace }
import ./statement { Statement, Sum, Survey }
import ./upkeep { Coverage, Standing }

// A formula that's replayed for several reasons has the first of them.
pub type Role = changed | affected | supplier

// Why a statement was replayed, and which cells it was replayed for.
pub data Work { role: Role, cells: Region }

pub data Answer {
  selected: Size,                 // how many rows the replacement selects or covers
  differences: List<Difference>,  // in order of row and column
  work: Map<Size, Work>,          // by statement number
}

pub type Obstacle = fault(RowFault) | conflict(Conflict) | stray_release(NotStanding)

// Statement `number` couldn't have run in the changed past.
pub data ImpossiblePast { number: Size, cause: Obstacle }

// A full replay of the changed past gets as far as that statement, which fails on that row.
pub spec fn ImpossiblePast.is_true(self, past: History, question: Question) -> Bool {
  question.number <= @number <= past.entries.size
    and question.runs_until(past, @number - 1)
    and @cause is :fault(fault)
    and semantics.fails_on(
      question.statement_at(past, @number),
      question.imagined_after(past, @number - 1),
      fault.row,
    )
}

// What the claims assume of the files: the log's surveys, and the checkpoints that have been
// read, are those of a full replay.
spec fn is_reliable(past: History) -> Bool {
  past.is_faithful()
    and every read_checkpoint(number, _) returned saved { saved == past.real_after(number) }
}

// After the changed statement and as far as `last`, each one was replayed or is unaffected.
spec fn has_all_affected(
  work: Map<Size, Work>,
  past: History,
  question: Question,
  last: Size,
) -> Bool {
  every number in question.number + 1..=last {
    work.has(number)
      or semantics.is_unaffected(
        question.statement_at(past, number),
        question.pasts_after(past, number - 1),
      )
  }
}

// `checkpoint` returns the real sheet after a statement whose number is a multiple of the interval.
pub fn answer<E>(
  past: History,
  question: Question,
  checkpoint: fn(Size) -> Sheet fails E,
) -> Answer {
  require 1 <= question.number <= past.entries.size
  spec last = past.entries.size

  // The differences are exactly those of a full replay, in which every statement can run.
  claim if succeeds and is_reliable(past) {
    question.runs_until(past, last)
      and difference.lists_exactly(
        result.differences,
        question.pasts_after(past, last),
        past.schema.label_column(),
      )
  }

  // A later statement is skipped only if the change can't affect it.
  claim if succeeds and is_reliable(past) { has_all_affected(result.work, past, question, last) }

  // A past is called impossible only at the first statement that a full replay couldn't run.
  claim if fails ImpossiblePast(failure) {
    if is_reliable(past) { failure.is_true(past, question) }
  }

  number = question.number
  original = past.entries[number - 1]
  var work = Map<Size, Work>()
  made = replacement_formula(past, question, edit work, checkpoint)
  survey = survey_replacement(past, question, edit work, checkpoint)
  replacement = Entry { ..original, statement: question.replacement, survey }

  first_reach = impact.first_reach(original, replacement)
  spec whole = past.real_after(number - 1)
  proof if is_reliable(past) {
    impact.first_reach_has_every_difference(original, replacement, first_reach, whole)
  }

  prove if is_reliable(past) {
    question.pasts_after(past, number).differ_only_in(first_reach)
  }

  start = Start { reach: first_reach, set_cells: replacement.targets(), made }
  traced = slice.trace_from(past, question, start)
  to_report = cells_to_report(past, traced.reach)
  spec wanted = to_report
  later = slice.downstream(past, traced, to_report)

  var needed = copy later.inputs
  first_demand = demand.choose(original.standing, traced.outlooks.get(number), edit needed)

  // The replacement could fail on any cell that it changes, even one that's overwritten later.
  needed.add_all(first_reach)
  var pasts = fork(past, question, replacement, needed, edit work, checkpoint)
  proof if is_reliable(past) {
    kept_cells_cannot_fail(original, replacement, first_reach, needed, whole)
  }

  var carried = Carriers(number, first_reach, pasts), formulas = List<Footprint>()
  keep_up(
    number,
    original,
    survey,
    question.replacement,
    first_demand,
    edit formulas,
    edit pasts,
    edit carried,
  )
  note_formulas(edit work, original.standing, first_demand)

  spec var inputs = later.inputs
  for done, stage in later.stages {
    // The `inputs` are up to date in both pasts, and are all that the remaining steps need.
    invariant slice.is_chain(past, number + done, inputs, later.stages[done..], wanted)
    invariant if is_reliable(past) { traced.is_right_until(past, question, last) }
    invariant if is_reliable(past) {
      is_replayed_until(number + done, past, question, pasts, inputs, work)
    }

    step = stage.step
    entry = past.entries[step.number - 1]
    spec known = Known { whole: question.pasts_after(past, number + done), inputs }
    prove step.number == number + done + 1 and step.is_enough(entry, inputs)
    proof if is_reliable(past) { step_is_ready(past, question, traced, stage, pasts, known) }
    var corrected: Survey? = none
    if not step.is_skipped() {
      corrected = replay_step(
        entry,
        step,
        edit pasts,
        edit carried,
        proof_only(known),
      ) catch cause {
        fail ImpossiblePast { number: step.number, cause: :fault(cause) }
      }

      note(
        edit work,
        step.number,
        step.cells,
        if step.impact is none { :supplier } else { :affected },
      )
    } else {
      proof if is_reliable(past) { skipping_changes_nothing(entry, step, pasts, known) }
    }

    prove if is_reliable(past) { known.is_advanced_by(entry, step, pasts) }
    keep_up(
      step.number,
      entry,
      corrected else entry.survey,
      entry.statement,
      stage.demand,
      edit formulas,
      edit pasts,
      edit carried,
    )
    note_formulas(edit work, entry.standing, stage.demand)

    spec after = question.pasts_after(past, step.number)
    prove identical(after, semantics.pasts_after(entry.statement, known.whole))
    if not stage.loads.is_empty() {
      load(read_checkpoint(step.number, checkpoint), stage.loads, edit pasts)
    }

    prove if is_reliable(past) { pasts.agree_on(after, step.needed) }
    spec inputs = step.needed
  }

  prove if is_reliable(past) { pasts.agree_on(question.pasts_after(past, last), wanted) }
  Answer {
    selected: history.line_count(question.replacement, survey, made),
    differences: difference.list_within(traced.reach, pasts, carried, past.schema.label_column()),
    work,
  }
}

fn cells_to_report(past: History, reach: Region) -> Region {
  claim every column: Size, row: Int {
    if reach.has(column, row) {
      result.has(column, row)
        and if past.schema.label_column() is some(labels) { result.has(labels, row) }
    }
  }

  var cells = copy reach
  if past.schema.label_column() is some(column) { cells.add([column], reach.rows()) }
  cells
}

fn note(edit work: Map<Size, Work>, number: Size, cells: Region, role: Role) {
  claim every other: Size {
    work.has(other) == ((old work).has(other) or other == number)
  }

  edit done = work.get_or_insert(number, Work { role, cells: Region() })
  done.cells.add_all(cells)
  if Int(role) < Int(done.role) { done.role = role }
}

// Replays the formulas after statement `number`, which in the changed past was `update`, with this
// survey.
fn keep_up(
  number: Size,
  entry: Entry,
  survey: Survey,
  update: Statement,
  asked: Demand,
  edit formulas: List<Footprint>,
  edit pasts: Pasts,
  edit carried: Carriers,
) {
  view = asked.outlook else {
    formulas = []
    return
  }

  set_cells = update.targets(survey.selection.rows)
  replay_formulas(
    entry.standing,
    view.value,
    asked.cells,
    set_cells,
    edit formulas,
    edit pasts,
    edit carried,
  ) catch cause {
    fail ImpossiblePast { number, cause: :conflict(cause) }
  }
}

// Every checkpoint is read through here, so that claims can name what it returned.
fn read_checkpoint<E>(number: Size, checkpoint: fn(Size) -> Sheet fails E) -> Sheet {
  checkpoint(number)
}

fn load(checkpoint: Sheet, cells: Region, edit pasts: Pasts) {
  claim pasts.real.has_cells_of(checkpoint, cells, (old pasts).real)
  claim pasts.imagined.has_cells_of(checkpoint, cells, (old pasts).imagined)

  pasts.real.take_cells(checkpoint, cells)
  pasts.imagined.take_cells(checkpoint, cells)
}

// ## As far as the changed statement

// Returns a sheet in which the needed cells are as they really were after statement `number`.
fn recover<E>(
  past: History,
  number: Size,
  needed: Region,
  edit work: Map<Size, Work>,
  checkpoint: fn(Size) -> Sheet fails E,
) -> Sheet {
  claim if succeeds and is_reliable(past) { result.agrees_on(past.real_after(number), needed) }

  start = past.checkpoint_for(number)
  var sheet = read_checkpoint(start, checkpoint)
  chosen = slice.upstream(past, number, needed)
  spec reliable = is_reliable(past)
  spec var inputs = chosen.inputs
  for done, stage in chosen.stages {
    invariant slice.is_chain(past, start + done, inputs, chosen.stages[done..], needed)
    invariant if reliable { sheet.agrees_on(past.real_after(start + done), inputs) }

    step = stage.step
    spec goal = Goal { whole: past.real_after(start + done), inputs, needed: step.needed }
    entry = past.entries[step.number - 1]
    prove step.number == start + done + 1 and step.is_enough(entry, inputs)
    prove if reliable {
      goal.is_met_by(entry.statement, entry.survey, step.cells, sheet)
    }

    spec inputs = step.needed
    if not step.is_skipped() {
      redo(entry, step.cells, edit sheet, proof_only(goal))
      note(edit work, step.number, step.cells, :supplier)
    }

    redo_formulas(entry.standing, stage.demand.cells, edit sheet)
    note_formulas(edit work, entry.standing, stage.demand)
  }

  sheet
}

// Returns what the replacement's formula would have covered, if it's a `keep`. Unlike a later
// statement, it can't release a formula that isn't standing.
fn replacement_formula<E>(
  past: History,
  question: Question,
  edit work: Map<Size, Work>,
  checkpoint: fn(Size) -> Sheet fails E,
) -> Coverage? {
  Question { number, replacement } = question
  replacement.change.refuse_stray_release(past.standing_after(number - 1).keepers()) catch cause {
    fail ImpossiblePast { number, cause: :stray_release(cause) }
  }

  :keep(made) = replacement.change else return none
  sheet = recover(
    past,
    number - 1,
    Region.of(made.tested, past.opening.all_rows()),
    edit work,
    checkpoint,
  )
  upkeep.cover(Keeper { number, rule: made }, sheet) catch cause {
    fail ImpossiblePast { number, cause: :conflict(cause) }
  }
}

// Returns what the replacement would have found.
fn survey_replacement<E>(
  past: History,
  question: Question,
  edit work: Map<Size, Work>,
  checkpoint: fn(Size) -> Sheet fails E,
) -> Survey {
  claim if succeeds and is_reliable(past) {
    semantics.is_outcome(result, question.replacement, past.real_after(question.number - 1))
  }

  claim if fails ImpossiblePast(failure) {
    if is_reliable(past) { failure.is_true(past, question) }
  }

  Question { number, replacement } = question
  original = past.entries[number - 1]
  if replacement.surveys_like(original.statement) { return original.survey }

  inputs = Region.of(replacement.surveyed_columns(), past.opening.all_rows())
  sheet = recover(past, number - 1, inputs, edit work, checkpoint)
  proof if is_reliable(past) {
    same_inputs_give_same_survey(replacement, sheet, past.real_after(number - 1))
  }

  replacement.survey(sheet) catch cause { fail ImpossiblePast { number, cause: :fault(cause) } }
}

// Returns the two pasts just after the changed statement.
fn fork<E>(
  past: History,
  question: Question,
  replacement: Entry,
  needed: Region,
  edit work: Map<Size, Work>,
  checkpoint: fn(Size) -> Sheet fails E,
) -> Pasts {
  proved require identical(replacement.statement, question.replacement)
  spec whole = past.real_after(question.number - 1)
  spec is_surveyed = semantics.is_outcome(replacement.survey, question.replacement, whole)
  claim if succeeds and is_reliable(past) and is_surveyed {
    result.agree_on(question.pasts_after(past, question.number), needed)
      and can_set(question.replacement, needed, whole)
  }

  claim if fails ImpossiblePast(failure) {
    if is_reliable(past) and is_surveyed { failure.is_true(past, question) }
  }

  number = question.number
  original = past.entries[number - 1]
  var inputs = copy needed, replacement_inputs = copy needed
  real_step = slice.step_back(number, original, none, edit inputs)
  imagined_step = slice.step_back(number, replacement, none, edit replacement_inputs)
  inputs.add_all(replacement_inputs)

  before = recover(past, number - 1, inputs, edit work, checkpoint)
  var pasts = Pasts { real: before, imagined: before }
  spec goal = Goal { whole, inputs, needed }
  prove if is_reliable(past) and is_surveyed {
    goal.is_met_by(original.statement, original.survey, real_step.cells, pasts.real)
      and goal.is_met_by(
        replacement.statement, replacement.survey, imagined_step.cells, pasts.imagined,
      )
  }

  redo(original, real_step.cells, edit pasts.real, proof_only(goal))
  write_part(
    replacement.statement,
    replacement.survey,
    imagined_step.cells,
    edit pasts.imagined,
    proof_only(goal),
  ) catch cause {
    fail ImpossiblePast { number, cause: :fault(cause) }
  }

  note(edit work, number, real_step.cells, :changed)
  note(edit work, number, imagined_step.cells, :changed)
  pasts
}
