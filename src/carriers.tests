import ./parser
import ./question { Question }
import ./replay
import ./samples { history_of }

// Lists the carriers of each difference, had the first line's rate been set to 600 and not 500 just
// before these statements.
fn carriers_after(later: [Str]) -> Text {
  var sources: List<Str> = ["set rate = 500 where line = 1"]
  sources.extend(later)
  var past = history_of(sources)
  replacement = parser.parse("set rate = 600 where line = 1", edit past.schema)
  answer = replay.answer(past, Question { number: 1, replacement }, _ => copy past.opening)
  answer.differences
    .map(cell => {
      "{past.schema.columns[cell.column].name}{past.line_number(cell.row)} {cell.carriers}"
    })
    .join(" ")
}

test "a difference is carried by formulas and sums, but not by what only supplies them" {
  expect carriers_after([
    "set days = 3",
    "set total = rate * days",
    "set total = sum(total) where line = 4",
  ]) == "rate1 [1] total1 [1, 3] total4 [1, 3, 4]"
}

test "a statement carries a difference by no longer selecting a line" {
  expect carriers_after(["set rate = rate + 1 where line = 1", "set days = 0 where rate < 550"])
    == "rate1 [1, 2] days1 [1, 2, 3]"
}

test "a statement that could have carried a difference, but didn't, isn't listed" {
  expect carriers_after(["set rate = 0 where rate > 9000"]) == "rate1 [1]"
  expect carriers_after(["set days = min(rate, 20)", "set total = rate * days"])
    == "rate1 [1] total1 [1, 3]"
}

test "a difference that was overwritten leaves no carriers behind" {
  expect carriers_after(["set days = rate", "set days = 7", "set total = rate * days"])
    == "rate1 [1] total1 [1, 4]"
}

test "a sum whose differences cancel out carries nothing" {
  expect carriers_after([
    "set rate = 2000 - sum(rate where line = 1) where line = 2",
    "set total = sum(rate) + rate where line = 1",
  ]) == "rate1 [1] total1 [1, 3] rate2 [1, 2]"
}

test "a line that leaves a sum brings the carriers of why it left" {
  expect carriers_after([
    "set days = rate where line = 1",
    "set total = sum(line where days < 550) where line = 4",
  ]) == "rate1 [1] days1 [1, 2] total4 [1, 2, 3]"
}
