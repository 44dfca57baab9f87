// Replays as far as the changed statement, where the two pasts fork.
part of replay

// Returns a sheet in which the needed cells are as they really were after statement `number`.
fn recover<E>(
  past: History,
  number: Size,
  needed: Region,
  edit work: Map<Size, Work>,
  checkpoint: fn(Size) -> Sheet fails E,
) -> Sheet {
  claim if succeeds and is_reliable(past) { result.agrees_on(past.real_after(number), needed) }

  start = past.checkpoint_for(number)
  var sheet = read_checkpoint(start, checkpoint)
  chosen = slice.upstream(past, number, needed)
  spec reliable = is_reliable(past)
  spec var inputs = chosen.inputs
  for done, stage in chosen.stages {
    invariant slice.is_chain(past, start + done, inputs, chosen.stages[done..], needed)
    invariant if reliable { sheet.agrees_on(past.real_after(start + done), inputs) }

    step = stage.step
    spec goal = Goal { whole: past.real_after(start + done), inputs, needed: step.needed }
    entry = past.entries[step.number - 1]
    prove step.number == start + done + 1 and stage.is_enough(entry, inputs) and stage.is_plain()
    prove if reliable {
      goal.is_met_by(entry.statement, entry.survey, step.cells, sheet)
    }

    spec inputs = stage.needed
    if not step.is_skipped() {
      redo(entry, step.cells, edit sheet, proof_only(goal))
      note(edit work, step.number, step.cells, :supplier)
    }

    spec move = past.move_at(step.number)
    prove if reliable {
      sheet.agrees_on(move.base(), step.needed) and entry.standing.is_true_of(move)
    }

    redo_formulas(
      entry.standing,
      stage.demand,
      edit sheet,
      proof_only(move),
      proof_only(step.needed),
    )
    note_formulas(edit work, entry.standing, stage.demand)
    prove if reliable {
      sheet.agrees_on(past.real_after(step.number), stage.demand.wanted)
    }
  }

  sheet
}

// Returns what the replacement's formula would have covered, if it's a `keep`. Unlike a later
// statement, it can't release a formula that isn't standing.
fn replacement_formula<E>(
  past: History,
  question: Question,
  edit work: Map<Size, Work>,
  checkpoint: fn(Size) -> Sheet fails E,
) -> Coverage? {
  proved require 1 <= question.number <= past.entries.size
  claim if succeeds and is_reliable(past) {
    not question.is_stray(past)
      and if result is some(made) { made.is_on(past.real_after(question.number - 1)) }
  }

  claim if fails ImpossiblePast(failure) {
    if is_reliable(past) { failure.is_true(past, question) }
  }

  Question { number, replacement } = question
  proof if past.is_faithful() { history.standing_is_right(past, number - 1) }
  replacement.change.refuse_stray_release(past.standing_after(number - 1).keepers()) catch cause {
    fail ImpossiblePast { number, cause: :stray_release(cause) }
  }

  :keep(made) = replacement.change else return none
  sheet = recover(
    past,
    number - 1,
    Region.of(made.tested, past.opening.all_rows()),
    edit work,
    checkpoint,
  )
  spec whole = past.real_after(number - 1)
  proof if is_reliable(past) { same_texts_select_alike(made.value, sheet, whole) }
  coverage = upkeep.cover(Keeper { number, rule: made }, sheet) catch cause {
    proof if is_reliable(past) { failed_test_refuses_keep(past, question, made, cause, sheet) }
    fail ImpossiblePast { number, cause: :conflict(cause) }
  }

  proof if is_reliable(past) { upkeep.same_tests_keep_coverage(coverage, sheet, whole) }
  coverage
}

// Returns what the replacement would have found.
fn survey_replacement<E>(
  past: History,
  question: Question,
  edit work: Map<Size, Work>,
  checkpoint: fn(Size) -> Sheet fails E,
) -> Survey {
  claim if succeeds and is_reliable(past) {
    semantics.is_outcome(result, question.replacement, past.real_after(question.number - 1))
  }

  claim if fails ImpossiblePast(failure) {
    if is_reliable(past) { failure.is_true(past, question) }
  }

  Question { number, replacement } = question
  original = past.entries[number - 1]
  if replacement.surveys_like(original.statement) { return original.survey }

  inputs = Region.of(replacement.surveyed_columns(), past.opening.all_rows())
  sheet = recover(past, number - 1, inputs, edit work, checkpoint)
  proof if is_reliable(past) {
    same_inputs_give_same_survey(replacement, sheet, past.real_after(number - 1))
  }

  replacement.survey(sheet) catch cause { fail ImpossiblePast { number, cause: :fault(cause) } }
}

// Returns the two pasts once the changed statement has set its own cells.
fn fork<E>(
  past: History,
  question: Question,
  replacement: Entry,
  needed: Region,
  edit work: Map<Size, Work>,
  checkpoint: fn(Size) -> Sheet fails E,
) -> Pasts {
  proved require identical(replacement.statement, question.replacement)
  spec whole = past.real_after(question.number - 1)
  spec is_surveyed = semantics.is_outcome(replacement.survey, question.replacement, whole)
  claim if succeeds and is_reliable(past) and is_surveyed {
    result.agree_on(question.moves_at(past, question.number).bases(), needed)
      and can_set(question.replacement, needed, whole)
  }

  claim if fails ImpossiblePast(failure) {
    if is_reliable(past) and is_surveyed { failure.is_true(past, question) }
  }

  number = question.number
  original = past.entries[number - 1]
  var inputs = copy needed, replacement_inputs = copy needed
  real_step = slice.step_back(number, original, none, edit inputs)
  imagined_step = slice.step_back(number, replacement, none, edit replacement_inputs)
  inputs.add_all(replacement_inputs)

  before = recover(past, number - 1, inputs, edit work, checkpoint)
  var pasts = Pasts { real: before, imagined: before }
  spec goal = Goal { whole, inputs, needed }
  prove if is_reliable(past) and is_surveyed {
    goal.is_met_by(original.statement, original.survey, real_step.cells, pasts.real)
      and goal.is_met_by(
        replacement.statement, replacement.survey, imagined_step.cells, pasts.imagined,
      )
  }

  redo(original, real_step.cells, edit pasts.real, proof_only(goal))
  write_part(
    replacement.statement,
    replacement.survey,
    imagined_step.cells,
    edit pasts.imagined,
    proof_only(goal),
  ) catch cause {
    fail ImpossiblePast { number, cause: :fault(cause) }
  }

  note(edit work, number, real_step.cells, :changed)
  note(edit work, number, imagined_step.cells, :changed)
  pasts
}
