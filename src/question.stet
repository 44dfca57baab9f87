// A question, and the changed past that it's about.
import ./history { History }
import ./semantics
import ./sheet { Pasts, Sheet }
import ./statement { Statement }

// What if statement `number` had been `replacement`? One with no assignments drops the statement.
pub data Question { number: Size, replacement: Statement }

// Statement `number` of the changed past.
pub spec fn Question.statement_at(self, past: History, number: Int) -> Statement {
  if number == @number { return @replacement }
  past.entries.get(number - 1)?.statement else Statement {}
}

// The budget after statement `number` of the changed past, by a full replay from the opening one.
pub spec fn Question.imagined_after(self, past: History, number: Int) -> Sheet {
  claim result.has_shape_of(past.opening)
  claim if number < @number { result == past.real_after(number) }

  if not (1 <= number <= past.entries.size) { return past.opening }
  semantics.sheet_after(@statement_at(past, number), @imagined_after(past, number - 1))
}

pub spec fn Question.pasts_after(self, past: History, number: Int) -> Pasts {
  Pasts { real: past.real_after(number), imagined: @imagined_after(past, number) }
}

// The changed statement can run, and so can each later one as far as statement `last`.
pub spec fn Question.runs_until(self, past: History, last: Int) -> Bool {
  every number in @number..=last {
    semantics.can_run(@statement_at(past, number), @imagined_after(past, number - 1))
  }
}
