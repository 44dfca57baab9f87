// Replays as far as the changed statement, where the two pasts fork.
part of replay

// What the replacement would have found, and where the trace starts from.
data Replacement { entry: Entry, start: Start }

spec fn Replacement.is_right(self, past: History, question: Question) -> Bool {
  semantics.is_outcome(@entry.survey, question.replacement, past.real_after(question.number - 1))
    and impact.starts_as(@start.reach, past.entries[question.number - 1], @entry)
    and @start.is_right(past, question)
}

fn Replacement.line_count(self) -> Size {
  history.line_count(@entry.statement, @entry.survey, @start.made)
}

fn find_replacement<E>(
  past: History,
  question: Question,
  edit work: Map<Size, Work>,
  checkpoint: fn(Size) -> Sheet fails E,
) -> Replacement {
  proved require 1 <= question.number <= past.entries.size
  claim if succeeds { identical(result.entry.statement, question.replacement) }
  claim if succeeds and is_reliable(past) {
    result.is_right(past, question) and not question.is_stray(past)
  }

  claim if fails ImpossiblePast(failure) {
    if is_reliable(past) { failure.is_true(past, question) }
  }

  original = past.entries[question.number - 1]
  made = replacement_formula(past, question, edit work, checkpoint)
  survey = survey_replacement(past, question, edit work, checkpoint)
  entry = Entry { ..original, statement: question.replacement, survey }

  reach = impact.first_reach(original, entry)
  spec whole = past.real_after(question.number - 1)
  proof if is_reliable(past) {
    impact.first_reach_has_every_difference(original, entry, reach, whole)
  }

  start = Start { reach, set_cells: entry.targets(), made }
  Replacement { entry, start }
}

// Returns both pasts after the changed statement and its formulas, with the `wanted` cells up to
// date.
fn replay_changed<E>(
  past: History,
  question: Question,
  replacement: Replacement,
  traced: Trace,
  wanted: Region,
  take work: Map<Size, Work>,
  checkpoint: fn(Size) -> Sheet fails E,
) -> Replay {
  proved require 1 <= question.number <= past.entries.size
  proved require identical(replacement.entry.statement, question.replacement)
  spec is_ready = replacement.is_right(past, question)
    and traced.is_right_until(past, question, past.entries.size)
  claim if succeeds and is_ready and is_reliable(past) {
    result.is_at(question.number, past, question, wanted)
  }

  claim if fails ImpossiblePast(failure) {
    if is_ready and is_reliable(past) { failure.is_true(past, question) }
  }

  number = question.number
  original = past.entries[number - 1]
  (entry, reach) = (replacement.entry, replacement.start.reach)
  var needed = copy wanted
  asked = demand.choose(original.standing, traced.outlooks.get(number), edit needed)

  // The replacement could fail on any cell that it changes, even one that's overwritten later.
  needed.add_all(reach)
  pasts = fork(past, question, entry, needed, edit work, checkpoint)
  spec is_right = is_ready and is_reliable(past)
  proof if is_right {
    unchanged_cells_cannot_fail(original, entry, reach, needed, past.real_after(number - 1))
  }

  var state = Replay { carried: Carriers(number, reach, pasts), pasts, work }
  spec upto = Upto { moves: question.moves_at(past, number), inputs: needed }
  proof if is_right {
    first_formulas_are_ready(past, question, traced, asked, entry.survey, state, needed)
  }

  state.keep_up(
    original.standing,
    question.replacement,
    entry.survey,
    asked,
    proof_only(upto),
  ) catch cause {
    fail ImpossiblePast { number, cause: :conflict(cause) }
  }

  proof if is_right {
    first_stage_is_done(past, question, upto, asked, state, wanted)
  }

  state
}

// Returns a sheet in which the needed cells are as they really were after statement `number`.
fn recover<E>(
  past: History,
  number: Size,
  needed: Region,
  edit work: Map<Size, Work>,
  checkpoint: fn(Size) -> Sheet fails E,
) -> Sheet {
  claim if succeeds and is_reliable(past) { result.agrees_on(past.real_after(number), needed) }

  start = past.checkpoint_for(number)
  var sheet = read_checkpoint(start, checkpoint)
  chosen = slice.upstream(past, number, needed)
  spec reliable = is_reliable(past)
  spec var inputs = chosen.inputs
  for done, stage in chosen.stages {
    invariant slice.is_chain(past, start + done, inputs, chosen.stages[done..], needed)
    invariant if reliable { sheet.agrees_on(past.real_after(start + done), inputs) }

    step = stage.step
    spec goal = Goal { whole: past.real_after(start + done), inputs, needed: step.needed }
    entry = past.entries[step.number - 1]
    prove step.number == start + done + 1 and stage.is_enough(entry, inputs) and stage.is_plain()
    prove if reliable {
      goal.is_met_by(entry.statement, entry.survey, step.cells, sheet)
    }

    spec inputs = stage.needed
    if not step.is_skipped() {
      redo(entry, step.cells, edit sheet, proof_only(goal))
      note(edit work, step.number, step.cells, :supplier)
    }

    spec move = past.move_at(step.number)
    prove if reliable {
      sheet.agrees_on(move.base(), step.needed) and entry.standing.is_true_of(move)
    }

    redo_formulas(
      entry.standing,
      stage.demand,
      edit sheet,
      proof_only(move),
      proof_only(step.needed),
    )
    note_formulas(edit work, entry.standing, stage.demand)
    prove if reliable {
      sheet.agrees_on(past.real_after(step.number), stage.demand.wanted)
    }
  }

  sheet
}

// Returns what the replacement's formula would have covered, if it's a `keep`. Unlike a later
// statement, it can't release a formula that isn't standing.
fn replacement_formula<E>(
  past: History,
  question: Question,
  edit work: Map<Size, Work>,
  checkpoint: fn(Size) -> Sheet fails E,
) -> Coverage? {
  proved require 1 <= question.number <= past.entries.size
  claim if succeeds and is_reliable(past) {
    not question.is_stray(past)
      and if result is some(made) { made.is_on(past.real_after(question.number - 1)) }
  }

  claim if fails ImpossiblePast(failure) {
    if is_reliable(past) { failure.is_true(past, question) }
  }

  Question { number, replacement } = question
  replacement.change.refuse_stray_release(past.standing_after(number - 1).keepers()) catch cause {
    fail ImpossiblePast { number, cause: :stray_release(cause) }
  }

  :keep(made) = replacement.change else return none
  sheet = recover(
    past,
    number - 1,
    Region.of(made.tested, past.opening.all_rows()),
    edit work,
    checkpoint,
  )
  spec whole = past.real_after(number - 1)
  proof if is_reliable(past) { same_texts_select_alike(made.value, sheet, whole) }
  coverage = upkeep.cover(Keeper { number, rule: made }, sheet) catch cause {
    proof if is_reliable(past) { failed_test_refuses_keep(past, question, made, cause, sheet) }
    fail ImpossiblePast { number, cause: :conflict(cause) }
  }

  proof if is_reliable(past) { upkeep.same_tests_keep_coverage(coverage, sheet, whole) }
  coverage
}

// Returns what the replacement would have found.
fn survey_replacement<E>(
  past: History,
  question: Question,
  edit work: Map<Size, Work>,
  checkpoint: fn(Size) -> Sheet fails E,
) -> Survey {
  claim if succeeds and is_reliable(past) {
    semantics.is_outcome(result, question.replacement, past.real_after(question.number - 1))
  }

  claim if fails ImpossiblePast(failure) {
    if is_reliable(past) { failure.is_true(past, question) }
  }

  Question { number, replacement } = question
  original = past.entries[number - 1]
  if replacement.surveys_like(original.statement) { return original.survey }

  inputs = Region.of(replacement.surveyed_columns(), past.opening.all_rows())
  sheet = recover(past, number - 1, inputs, edit work, checkpoint)
  proof if is_reliable(past) {
    same_inputs_give_same_survey(replacement, sheet, past.real_after(number - 1))
  }

  replacement.survey(sheet) catch cause { fail ImpossiblePast { number, cause: :fault(cause) } }
}

// Returns the two pasts once the changed statement has set its own cells.
fn fork<E>(
  past: History,
  question: Question,
  replacement: Entry,
  needed: Region,
  edit work: Map<Size, Work>,
  checkpoint: fn(Size) -> Sheet fails E,
) -> Pasts {
  proved require identical(replacement.statement, question.replacement)
  spec whole = past.real_after(question.number - 1)
  spec is_surveyed = semantics.is_outcome(replacement.survey, question.replacement, whole)
  claim if succeeds and is_reliable(past) and is_surveyed {
    result.agree_on(question.moves_at(past, question.number).bases(), needed)
      and can_set(question.replacement, needed, whole)
  }

  claim if fails ImpossiblePast(failure) {
    if is_reliable(past) and is_surveyed { failure.is_true(past, question) }
  }

  number = question.number
  original = past.entries[number - 1]
  var inputs = copy needed, replacement_inputs = copy needed
  real_step = slice.step_back(number, original, none, edit inputs)
  imagined_step = slice.step_back(number, replacement, none, edit replacement_inputs)
  inputs.add_all(replacement_inputs)

  before = recover(past, number - 1, inputs, edit work, checkpoint)
  var pasts = Pasts { real: before, imagined: before }
  spec goal = Goal { whole, inputs, needed }
  prove if is_reliable(past) and is_surveyed {
    goal.is_met_by(original.statement, original.survey, real_step.cells, pasts.real)
      and goal.is_met_by(
        replacement.statement, replacement.survey, imagined_step.cells, pasts.imagined,
      )
  }

  redo(original, real_step.cells, edit pasts.real, proof_only(goal))
  write_part(
    replacement.statement,
    replacement.survey,
    imagined_step.cells,
    edit pasts.imagined,
    proof_only(goal),
  ) catch cause {
    fail ImpossiblePast { number, cause: :fault(cause) }
  }

  note(edit work, number, real_step.cells, :changed)
  note(edit work, number, imagined_step.cells, :changed)
  pasts
}
