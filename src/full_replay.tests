import ./replay
import ./samples { history_of }
import ./statement { Statement }

test "an answer that misses a cell, or is a cent out, isn't confirmed" {
  past = history_of(["set rate = 550 where line = 1", "set total = rate * days"])
  question = Question { number: 1, replacement: Statement {} }
  var cells = replay.answer(past, question, _ => copy past.opening).differences
  expect confirms(past, question, cells)
  expect not confirms(past, question, cells[1..])
  cells[1].imagined += 1
  expect not confirms(past, question, cells)
}

test "no answer is confirmed for a past that couldn't have run" {
  past = history_of(["set days = 1", "set total = rate / days", "set total = 0, days = 1"])
  expect not confirms(past, Question { number: 1, replacement: Statement {} }, [])
}

test "an answer that leaves a kept cell stale isn't confirmed" {
  past = history_of(["keep total = rate * days", "set rate = 550 where line = 1"])
  question = Question { number: 2, replacement: Statement {} }
  cells = replay.answer(past, question, _ => copy past.opening).differences
  expect cells.size == 2 and confirms(past, question, cells)
  expect not confirms(past, question, cells[..1])
}
