// A question, and the changed past that it's about.
import ./history { History }
import ./keeping { Move }
import ./rule { Keeper }
import ./semantics
import ./sheet { Pasts, Sheet }
import ./statement { Statement }

// What if statement `number` had been `replacement`? To drop the statement, replace it with
// `Statement {}`, which has neither assignments nor a `change`.
pub data Question { number: Size, replacement: Statement }

// Statement `number` of the changed past.
pub spec fn Question.statement_at(self, past: History, number: Int) -> Statement {
  if number == @number { return @replacement }
  past.entries.get(number - 1)?.statement else Statement {}
}

// The formulas that stand after statement `number` of the changed past.
pub spec fn Question.keepers_after(self, past: History, number: Int) -> [Keeper] {
  claim if number < @number { result == past.keepers_after(number) }

  if not (1 <= number <= past.entries.size) { return [] }
  @statement_at(past, number).change.leaves(number, @keepers_after(past, number - 1))
}

// The budget after statement `number` of the changed past, by a full replay from the opening one.
pub spec fn Question.imagined_after(self, past: History, number: Int) -> Sheet {
  claim result.has_shape_of(past.opening)
  claim if number < @number { result == past.real_after(number) }

  if not (1 <= number <= past.entries.size) { return past.opening }
  keeping.settled(
    @keepers_after(past, number),
    semantics.sheet_after(@statement_at(past, number), @imagined_after(past, number - 1)),
  )
}

// Statement `number` of the changed past, in a full replay.
pub spec fn Question.move_at(self, past: History, number: Int) -> Move {
  Move {
    update: @statement_at(past, number),
    keepers: @keepers_after(past, number),
    before: @imagined_after(past, number - 1),
  }
}

pub spec fn Question.moves_at(self, past: History, number: Int) -> keeping.Moves {
  keeping.Moves { real: past.move_at(number), imagined: @move_at(past, number) }
}

pub spec fn Question.pasts_after(self, past: History, number: Int) -> Pasts {
  Pasts { real: past.real_after(number), imagined: @imagined_after(past, number) }
}

pub proof fn moves_lead_on(past: History, question: Question, number: Size) {
  require past.is_faithful(), 1 <= number <= past.entries.size

  spec moves = question.moves_at(past, number)
  claim identical(moves.after(), question.pasts_after(past, number))
  claim past.logged_standing(number).is_true_of(moves.real)
}

// The replacement releases a formula that isn't standing.
pub spec fn Question.is_stray(self, past: History) -> Bool {
  @replacement.change.is_stray(past.keepers_after(@number - 1))
}

// The changed statement can run, and so can each later one as far as statement `last`. None of them
// conflicts with a formula, or leaves a kept cell stale.
pub spec fn Question.runs_until(self, past: History, last: Int) -> Bool {
  every number in @number..=last { @move_at(past, number).can_run() }
}

// If it gets as far as statement `number`, no kept cell is stale after it.
pub proof fn nothing_is_stale(past: History, question: Question, number: Size) {
  require past.is_faithful(), 1 <= question.number, number <= past.entries.size
  require question.runs_until(past, number)
  claim every keeper in question.keepers_after(past, number) {
    keeping.is_kept_up(keeper.rule.value, question.imagined_after(past, number))
  }

  if number >= question.number { prove question.move_at(past, number).can_run() }
}
