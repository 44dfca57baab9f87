const start = Sheet { columns: [[1, 2, 3], [10, 20, 30], [5, 0, 2]] }

fn whole(number: Int) -> Expression { :constant(fraction.Fraction { numerator: number }) }
fn cell(column: Size) -> Expression { :cell(column, 1) }

fn set(column: Size, expression: Expression) -> Assignment {
  Assignment { column, scale: 1, expression }
}

test "assignments read the sheet as it was" {
  var sheet = copy start
  _ = Statement { assignments: [set(1, cell(2)), set(2, cell(1))] }.run(edit sheet)
  expect sheet.columns == [[1, 2, 3], [5, 0, 2], [10, 20, 30]]
}

test "a survey has the selected rows and the sums" {
  var sheet = copy start
  survey = Statement {
    assignments: [set(1, :sum(0, 1))],
    filter: Filter { conditions: [:binary(:equal, cell(0), whole(1))] },
    sums: [
      Sum { column: 1, filter: Filter { conditions: [:binary(:greater, cell(2), whole(0))] } },
    ],
  }.run(edit sheet)

  expect sheet.columns[1] == [40, 20, 30]
  expect survey.selection.rows.list() == [0] and survey.selection.ruled_out[0].list() == [1, 2]
  expect survey.summed[0].rows.list() == [0, 2] and survey.totals == [40]
}

test "a fault stops the statement, unless its row is ruled out" {
  var sheet = copy start
  quotient = Expression.binary(:divided_by, cell(1), cell(2))
  var statement = Statement { assignments: [set(1, quotient)] }
  expect statement.run(edit sheet) fails RowFault { row: 1, fault: :division_by_zero }

  statement.filter.conditions.push(:binary(:greater, quotient, whole(2)))
  expect statement.run(edit sheet) fails RowFault { row: 1, fault: :division_by_zero }

  statement.filter.conditions.push(:binary(:unequal, cell(2), whole(0)))
  _ = statement.run(edit sheet)
  expect sheet.columns[1] == [10, 20, 15]
}
