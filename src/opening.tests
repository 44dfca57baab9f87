fn refusal(text: Str) -> Text? {
  _ = read(text) catch e { return e.message }
  none
}

test "columns get their kinds, and rows are put in order" {
  budget =
    read("Line,Job Title,rate,fx:4,code:text,kit\n20,\"Grip, key\",,1.2734,7,\n10, DP ,-9.5,1,A,\n")
  expect budget.schema.columns.map(column => copy column.name)
    == ["line", "job_title", "rate", "fx", "code", "kit"]
  shown = List.filled_by(2, row => {
    List
      .filled_by(6, column => budget.schema.cell_text(column, budget.sheet.columns[column][row]))
      .join("|")
  })

  expect shown == ["10|DP|-9.50|1.0000|A|0.00", "20|Grip, key|0.00|1.2734|7|0.00"]
}

test "a budget that could be misread is refused" {
  expect refusal("line,rate\n") == "the budget has no lines"
  expect refusal("line,rate\n1,5\n1,6") == "two lines are numbered 1"
  expect refusal("line,rate,Rate\n1,5,6") == "two columns are called rate"
  expect refusal("line,where\n1,5") == "'where' can't be a column's name"
  expect refusal("line:text,rate\nA,5") == "the first column must be line numbers"
  expect refusal("line,fx:19\n1,5") == "'fx:19' should end in :text, or in :0 to :18"
  expect refusal("line,rate\n,5") == "line 2: the line '' isn't a whole number that can name a line"
  expect refusal("line,rate\n1,5.005")
    == "line 2: the rate '5.005' doesn't fit a column of 2 decimal places"
  expect refusal("line,rate\n1,5\n2,$6")
    == "line 3: the rate '$6' isn't a plain number. If the column is text, head it rate:text"
  expect refusal("line,rate\n1") is not none
}
