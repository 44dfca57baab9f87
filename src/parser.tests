import random
import unicode
import ./opening
import ./spellings { random_run }

const crew = """
  line,dept,rate,days,sum
  10,Camera,500,10,0
  20,Camera,333.33,3,0
  30,Director's unit,200,0,0
  """

// Returns a column's cells after the statement has run.
fn after(source: Str, column: Size = 2) -> Text {
  var budget = opening.read(crew)
  _ = parse(source, edit budget.schema).run(edit budget.sheet)
  budget.sheet.columns[column].map(cell => budget.schema.cell_text(column, cell)).join(" ")
}

fn refusal(source: Str) -> Text? {
  var budget = opening.read(crew)
  _ = parse(source, edit budget.schema) catch e { return e.message }
  none
}

test "expressions" {
  expect after("SET Rate = rate * 105% # the union's rise") == "525.00 350.00 210.00"
  expect after("set rate = 1 + days * 2 - 8 / 4 / 2") == "20.00 6.00 0.00"
  expect after("set rate = -(days - .5) - -1") == "-8.50 -1.50 1.50"
  expect after("set rate = min(max(rate, 250), 400)") == "400.00 333.33 250.00"
  expect after("set rate = sum + sum(rate where dept = 'Camera') * days / sum(days)")
    == "641.02 192.31 0.00"
  expect after("set dept = 'B #2' where line > 10", 1) == "Camera B #2 B #2"
}

test "conditions" {
  expect after("set rate = 0 where line between 20 and 30 and days <> 0") == "500.00 0.00 200.00"
  expect after("set rate = 0 where line not in (10, 30)") == "500.00 0.00 200.00"
  expect after("set rate = 0 where dept = 'Director''s unit'") == "500.00 333.33 0.00"
  expect after("set rate = 0 where line = 10 or not days >= 3 and rate < 300") == "0.00 333.33 0.00"
  expect after("set rate = 0 where line in ({"1, ".repeat(5000)}10)") == "0.00 333.33 200.00"
}

// Returns what the expression stores on the first line, whose rate is 500 and which has 10 days.
fn worth(expression: Str) -> Text { after("set rate = {expression}").cut(' ').0 }

test "a lone percentage is one of all that's to its left, if that names a column" {
  expect worth("rate + 5%") == "525.00"
  expect worth("rate * days - 2.5%") == "4875.00"
  expect worth("rate + -5%") == "475.00" and worth("rate - -5%") == "525.00"
  expect worth("rate + days + 10%") == "561.00"
  expect worth("rate + (days + 10%)") == "511.00"
  expect worth("rate + 10% + 25") == "575.00"
  expect worth("rate + 10% + 10%") == "605.00"
  expect worth("100 + 10% + rate + 10%") == "660.11"
  expect worth("-rate + 5%") == "-525.00"
  expect worth("max(600, rate) + 5%") == "630.00"
  expect worth("sum(days) + 10%") == "14.30"
  expect worth("line + 5%") == "10.50"
}

test "any other percentage is a plain number" {
  expect worth("rate + 5% * days") == "500.50" and worth("rate + days * 5%") == "500.50"
  expect worth("rate + 5% / 1") == "500.05"
  expect worth("5% + rate") == "500.05"
  expect worth("rate * (1 + 20% + 2.5%)") == "612.50"
  expect worth("rate + (2%)") == "500.02"
  expect worth("rate + (-2%)") == "499.98" and worth("rate + -(2%)") == "499.98"
  expect worth("rate + min(2%, 3%)") == "500.02"
  expect worth("770 + 5%") == "770.05"
}

test "conditions read percentages in the same way" {
  expect after("set rate = 0 where rate + 10% = 550") == "0.00 333.33 200.00"
  expect after("set rate = 0 where rate < 490 + 10%") == "500.00 0.00 0.00"
  expect after("set rate = 0 where 210 between rate - 5% and rate + 5%") == "500.00 333.33 0.00"
  expect after("set rate = 0 where 190 in (1, rate - 5%)") == "500.00 333.33 0.00"
  expect worth("sum(days where rate - 10% > 300)") == "10.00"
}

test "a run of percentages is rounded once, and can be as long as any other" {
  expect worth("rate / 50000 + 40% + 40%") == "0.02"
  expect worth("rate{" + 25% - 20%".repeat(490)}") == "500.00"
  expect refusal("set rate = rate{" + 0%".repeat(5000)}") == "the formula is nested too deeply"
}

// Reads the template with the expression in place of F. A sum can't be inside another.
fn read_template(dialect: Dialect, template: Str, expression: Str) -> Statement {
  fitted = if template.contains("sum(") { expression.replace("sum(", "(") } else { copy expression }
  var budget = opening.read(crew)
  read_in(dialect, template.replace("F", fitted), edit budget.schema).statement
}

test "wherever a drawn expression stands, it's read just as its longhand is" (seed: u64) {
  var rng = random.new(seed)
  for template in [
    "set days = F",
    "keep days = F",
    "set days = 1 where F > F",
    "set days = sum(days where 1 in (2, F))",
  ] {
    for _ in 0..10 {
      drawn = random_run(edit rng, 2)
      now = read_template(current_dialect, template, drawn.typed)
      earlier = read_template(:plain_percentages, template, drawn.typed)
      for dialect in Dialect.all {
        expect now == read_template(dialect, template, drawn.longhand)
        expect earlier == read_template(dialect, template, drawn.bracketed)
      }
    }
  }
}

test "only a number can be raised" {
  expect refusal("set rate = dept + 5%") == "expected a number, but found a text"
  expect refusal("set rate = (days > 1) + 5%") == "expected a number, but found a condition"
}

test "mistakes are refused" {
  expect refusal("rate = 1") == "expected set, keep or release"
  expect refusal("set rat = 1") == "there's no column called rat"
  expect refusal("set line = 1") == "a line's number can't be changed"
  expect refusal("set rate = 1, rate = 2") == "this column is set twice"
  expect refusal("set rate = dept") == "expected a number, but found a text"
  expect refusal("set rate = 1 where days") == "expected a condition, but found a number"
  expect refusal("set rate = 1 where dept < 'D'") == "expected a number, but found a text"
  expect refusal("set rate = 1 where") == "expected a column or a value"
  expect refusal("set dept = 'A") == "a quote isn't closed"
  expect refusal("set rate = 1.2.3") == "expected a number of up to 18 digits"
  expect refusal("set rate = sum(dept)") == "a column of text has no sum"
  expect refusal("set rate = sum(rate where sum(days) > 1)") == "a sum can't be inside another"
  expect refusal("set rate = 1 #\nwhere line = 10") == "a statement must be on one line"
  expect refusal("set rate = 1 wher line = 10") is not none
  expect refusal("set rate = 1,200") is not none
  expect refusal("set rate = {"(".repeat(5000)}") == "the formula is nested too deeply"
  expect refusal("set rate = {"1 + ".repeat(5000)}1") == "the formula is nested too deeply"
}

test "a keep and a release set nothing themselves, and columns may have their names" {
  var budget = opening.read("line,dept,keep,release\n1,Grip,2,3")
  kept =
    parse("KEEP keep = release + sum(keep where dept = 'A') where line > 1", edit budget.schema)
  expect kept.assignments.is_empty()
    and kept.change is :keep(made)
    and (made.column(), made.inputs, made.tested) == (2, [3], [0, 1])
  expect parse("Release 12  # done", edit budget.schema) == Statement { change: :release(12) }

  _ = parse("set keep = release, release = keep", edit budget.schema).run(edit budget.sheet)
  expect budget.sheet.columns[2..] == [[3_00], [2_00]]
}

test "a formula keeps one column of amounts, on lines that no figure chooses" {
  expect refusal("keep rate = 1, days = 2") == "a formula keeps just one column"
  expect refusal("keep dept = 'A'") == "a formula can't keep a column of text"
  expect refusal("keep line = 1") == "a line's number can't be changed"
  expect refusal("keep rate = 1 where line < sum(line)")
    == "a formula's conditions can't contain a sum"
  for source in [
    "keep rate = 1 where line = 1 or days > 0",
    "keep rate = sum(days where sum > 0)",
  ] {
    expect refusal(source)
      == "a formula's conditions can only name the line number and columns of text"
  }
}

test "a release takes one whole number" {
  for source in ["release", "release -1", "release rate", "release {"9".repeat(20)}"] {
    expect refusal(source) == "expected a statement's number"
  }

  for source in ["release 1.5", "release 1, 2", "release 1 where line = 1", "release1"] {
    expect refusal(source) is not none
  }
}

test "an ordinary amount isn't too large because its factors have many decimal places" {
  var budget = opening.read("""
    line,pay,rate,overtime,days,fx:8,fringe:4,euro:12,pound:12
    1,0,545.53,81.83,30.25,1.27345679,1.2237,1.273456789013,0.912345678917
    """)
  (basic, extra) =
    ("rate * days * fx * fringe * 107.65%", "overtime * days * fx * fringe * 107.65%")
  (source, column, expected) = each(
    ("set pay = {basic} + {extra}", 1, "31835.77"),
    ("set pay = max({basic}, {extra})", 1, "27683.26"),
    ("set pay = 1 where {basic} > {extra}", 1, "1.00"),
    ("set euro = euro * pound * 102.13%", 7, "1.186579837357"),
  )

  _ = parse(source, edit budget.schema).run(edit budget.sheet)
  expect budget.schema.cell_text(column, budget.sheet.columns[column][0]) == expected
}

test "any letter can start a name, and any letter or combining mark can follow" {
  set_time_limit(120s)
  category = each("L", "M")
  ranges = unicode.category_ranges(category) else panic("Unicode has this category")
  for range in ranges.chunks(2) {
    for code in range[0]..=range[1] {
      char = Char.of(u32(code)) else panic("it's a character")
      for name in ["x{char}", "{char}x"] {
        text = "line,{name}\n1,5"
        if category == "M" and not name.starts_with("x") {
          expect opening.read(text) fails opening.InvalidBudget { .. }
          expect refusal("set {name} = 1") == "expected a column or a value"
        } else {
          var budget = opening.read(text)
          source = "set {name} = {budget.schema.columns[1].name} + 1"
          _ = parse(source, edit budget.schema).run(edit budget.sheet)
          expect budget.sheet.columns[1] == [6_00]
        }
      }
    }
  }
}

test "names ignore case, and are otherwise compared as written" {
  var budget = opening.read("line,dia,d\u{ed}a,di\u{301}a,in\u{303}\n1,1,2,3,4")
  _ = parse("set DI\u{301}A = D\u{cd}A * IN\u{303}", edit budget.schema).run(edit budget.sheet)
  expect budget.sheet.columns[1..].map(cells => cells[0]) == [1_00, 2_00, 8_00, 4_00]
}
