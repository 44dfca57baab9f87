import ./question { Question }
import ./samples { cell_names, history_of }
import ./statement { Statement }
import ./tracing { Start }

const top_sheet: List<Str> = [
  "keep total = sum(total where dept = 'Camera') where line = 4",
  "keep total = rate * days where line < 4",
]

// Returns today's reach, had statement `number` been dropped from the formulas and these
// statements.
fn reach_without(number: Size, later: [Str]) -> Text {
  var sources = copy top_sheet
  sources.extend(later)
  past = history_of(sources)
  start = Start { reach: past.entries[number - 1].targets() }
  cell_names(
    past,
    tracing.trace_from(past, Question { number, replacement: Statement {} }, start).reach,
  )
}

test "a change spreads through older formulas, to just the cells that read it" {
  expect reach_without(3, ["set rate = 1 where line = 1"]) == "rate1 total1 total4"
  expect reach_without(3, ["set rate = 1 where line = 3"]) == "rate3 total3"
}

test "a kept cell leaves the reach with its inputs, unless it has been released" {
  expect reach_without(3, ["set rate = 1 where line = 1", "set rate = 2"]) == ""
  expect reach_without(3, ["set rate = 1 where line = 1", "release 2", "set rate = 2"])
    == "total1 total4"
}

test "a change of text reaches the formulas that test it" {
  expect reach_without(3, ["set dept = 'Camera' where line = 3"]) == "dept3 total4"
  expect reach_without(3, ["set dept = 'A' where line = 3", "keep days = 1 where dept = 'A'"])
    == "dept3 days3 total3 total4"
  expect reach_without(3, [
    "set dept = 'A' where line = 3",
    "keep days = 1 where dept = 'A' and line < 3",
  ]) == "dept3 total4"
}

test "a formula that stands in only one past puts its own cells in the reach" {
  expect reach_without(1, []) == "total4"
  expect reach_without(3, ["release 1", "set dept = 'Grip'"]) == "total4"
  expect reach_without(3, ["keep days = 1 where dept = 'Grip'"]) == "days3 total3"
}
