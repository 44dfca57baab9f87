import ./rule { NotStanding }
import ./samples

const crew = """
  line,dept,rate,days,total
  1,Camera,500,10,0
  2,Camera,333.33,1.5,0
  3,Grip,400,5,0
  4,Sum,0,0,0
  5,Sum,0,0,0
  """

// The formulas are made before those that feed them.
const top_sheet: List<Text> = [
  "keep total = 10% * sum(total where dept <> 'Sum') where line = 5",
  "keep total = sum(total where dept = 'Camera') where line = 4",
  "keep total = rate * days where dept <> 'Sum'",
]

// Returns the totals after the three formulas, and then these statements.
fn totals_after(later: [Text]) -> Text {
  recorded = samples.record(crew, top_sheet + later)
  recorded.today.columns[4].map(cell => recorded.past.schema.cell_text(4, cell)).join(" ")
}

test "kept cells follow each statement, and are rounded as a set rounds" {
  expect totals_after([]) == "5000.00 500.00 2000.00 5500.00 750.00"
  expect totals_after(["set days = 11 where line = 1"]) == "5500.00 500.00 2000.00 6000.00 800.00"
  expect totals_after(["set rate = 0 where line = 3", "set days = 0 where total = 500"])
    == "5000.00 0.00 0.00 5000.00 500.00"
}

test "a line joins or leaves by its text, and one that leaves holds its last figure" {
  expect totals_after(["set dept = 'Camera' where line = 3"])
    == "5000.00 500.00 2000.00 7500.00 750.00"
  expect totals_after(["set dept = 'Sum', rate = 1 where line = 1"])
    == "5000.00 500.00 2000.00 500.00 250.00"
  expect totals_after([
    "set dept = 'Sum', total = 7 where line = 1",
    "set dept = 'Grip' where line = 1",
  ]) == "5000.00 500.00 2000.00 500.00 750.00"
}

test "a released formula's cells hold their figures, and can be set" {
  expect totals_after(["release 3", "set rate = 1"]) == "5000.00 500.00 2000.00 5500.00 750.00"
  expect totals_after(["release 3", "set total = 1 where line = 1"])
    == "1.00 500.00 2000.00 501.00 250.10"
}

test "only a standing formula can be released" {
  for number in [0, 4, 5, 6] {
    expect totals_after(["set rate = 1", "release {number}"]) fails NotStanding { .. }
  }

  expect totals_after(["release 2", "release 2"]) fails NotStanding { number: 2 }
}

test "a statement is refused if a cell that it set would be kept, even at the same figure" {
  expect totals_after(["set total = total where line = 3"]) fails Conflict {
    number: 3,
    row: 2,
    trouble: :set_by_hand,
  }

  expect totals_after([
    "set dept = 'Sum' where line = 3",
    "set dept = 'A', total = 1 where line = 3",
  ]) fails Conflict { number: 3, row: 2, trouble: :set_by_hand }
}

test "a change of text is refused if it makes two formulas meet, or closes a loop" {
  expect totals_after(["set dept = 'Grip' where line = 4"]) fails Conflict {
    number: 3,
    row: 3,
    trouble: :kept_twice(2),
  }

  expect totals_after(["release 3", "set dept = 'Grip' where line = 5"]) fails Conflict {
    number: 1,
    row: 4,
    trouble: :feeds_itself,
  }
}

test "a fault counts only on the up-to-date figures" {
  // Line 5's rate reads two cells that only agree once both have been worked out.
  ratio =
    "keep rate = 1 / (1 + sum(total where line = 4) - sum(total where line < 3)) where line = 5"
  expect totals_after([ratio, "set rate = rate - 0.1 where line = 1"]).starts_with("4999.00")
  expect totals_after(["keep days = 1 / total where line = 4", "set rate = 0"]) fails Conflict {
    number: 4,
    row: 3,
    trouble: :fault(:division_by_zero),
  }

  expect totals_after(["set rate = 90000000000000000 where line = 3"]) fails Conflict {
    number: 3,
    row: 2,
    trouble: :fault(:too_large),
  }
}

test "a fault in a condition counts once its line's text lets it" {
  source = each(
    "keep days = 1 where dept = 'Cast' and 1 / (line - 3) > 0",
    "keep days = sum(rate where dept = 'Cast' and 1 / (line - 3) > 0) where line = 0",
  )

  expect totals_after([source]) == totals_after([])
  expect totals_after([source, "set dept = 'Cast' where line = 3"]) fails Conflict {
    number: 4,
    row: 2,
    trouble: :fault(:division_by_zero),
  }
}
