import ./samples { cell_names, history_of }

// Returns the reach after a statement, when before it only the first line's rate could differ.
fn reach_after(source: Str) -> Text {
  past = history_of([source])
  var reach = Region.of([2], BitSet.of([0]))
  advance(
    edit reach,
    past.entries[0],
    on_statement(past.entries[0], reach, past.opening.all_rows()),
  )
  cell_names(past, reach)
}

fn reach_of_change(original: Str, replacement: Str) -> Text {
  past = history_of([original])
  cell_names(past, first_reach(past.entries[0], history_of([replacement]).entries[0]))
}

test "a change spreads through expressions, on its own rows" {
  expect reach_after("set total = rate * days") == "rate1 total1"
  expect reach_after("set total = rate * days where dept = 'Grip'") == "rate1"
  expect reach_after("set days = days + 1") == "rate1"
}

test "a change spreads through a condition, unless another rules the row out" {
  expect reach_after("set days = 0 where rate > 9000") == "rate1 days1"
  expect reach_after("set days = 0 where rate > 9000 and dept = 'Grip'") == "rate1"
}

test "a change spreads to other rows through a sum that could include it" {
  expect reach_after("set total = sum(rate) where line = 4") == "rate1 total4"
  expect reach_after("set total = sum(days where rate < 1) where line = 4") == "rate1 total4"
  expect reach_after("set total = sum(rate where dept = 'Grip')") == "rate1"
  expect reach_after("set days = 1 where sum(rate) < 0 and line > 2") == "rate1 days3 days4"
}

test "a change ends where it's sure to be overwritten" {
  expect reach_after("set rate = 450 where dept = 'Camera'") == ""
  expect reach_after("set rate = 450 where rate > 450") == "rate1"
}

test "a change starts with only the cells that the two versions treat differently" {
  expect reach_of_change("set rate = 1 where line < 3", "set rate = 1 where line > 1")
    == "rate1 rate3 rate4"
  expect reach_of_change("set rate = 1, days = 2 where line = 1", "set rate = 1 where line = 1")
    == "days1"
  expect reach_of_change(
    "set total = sum(rate) where line = 4",
    "set total = sum(days) where line = 4",
  ) == "total4"
}
