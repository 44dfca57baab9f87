import random

fn refusal(text: Str) -> Text? {
  _ = read(text) catch e { return e.message }
  none
}

test "columns get their kinds, and rows are put in order" {
  budget =
    read("Line,Job Title,rate,fx:4,code:text,kit\n20,\"Grip, key\",,1.2734,7,\n10, DP ,-9.5,1,A,\n")
  expect budget.schema.columns.map(column => copy column.name)
    == ["line", "job_title", "rate", "fx", "code", "kit"]
  shown = List.filled_by(2, row => {
    List
      .filled_by(6, column => budget.schema.cell_text(column, budget.sheet.columns[column][row]))
      .join("|")
  })

  expect shown == ["10|DP|-9.50|1.0000|A|0.00", "20|Grip, key|0.00|1.2734|7|0.00"]
}

test "a budget that could be misread is refused" {
  expect refusal("line,rate\n") == "the budget has no lines"
  expect refusal("line,rate\n1,5\n1,6") == "two lines are numbered 1"
  expect refusal("line,rate,Rate\n1,5,6") == "two columns are called rate"
  expect refusal("line,where\n1,5") == "'where' can't be a column's name"
  expect refusal("line:text,rate\nA,5") == "the first column must be line numbers"
  expect refusal("line,fx:19\n1,5") == "'fx:19' should end in :text, or in :0 to :18"
  expect refusal("line,rate\n,5") == "line 2: the line '' isn't a whole number that can name a line"
  expect refusal("line,rate\n1,5.005")
    == "line 2: the rate '5.005' doesn't fit a column of 2 decimal places"
  expect refusal("line,rate\n1,5\n2,$6")
    == "line 3: the rate '$6' isn't a plain number. If the column is text, head it rate:text"
  expect refusal("line,rate\n1") is not none
}

// ## Exporting

const spaces: List<Text> = [
  " ",
  "\t",
  "\n",
  "\r",
  "\r\n",
  "\u{85}",
  "\u{a0}",
  "\u{2028}",
  "\u{3000}",
]

const other_pieces: List<Text> = [
  "a",
  "0",
  "1.5",
  "-",
  "=",
  "'",
  "\"",
  ",",
  ":",
  "#",
  "\\.",
  "é",
  "\u{0}",
  "\u{1b}",
  "\u{301}",
  "\u{feff}",
]

fn random_text(edit rng: random.Rng) -> Text {
  pieces = List.filled_by(rng.below(5), _ => {
    choices = if rng.below(8) == 0 { spaces } else { other_pieces }
    copy choices[rng.below(choices.size)]
  })

  pieces.join("")
}

fn random_units(edit rng: random.Rng) -> Int {
  [Int.min_value(), -100_000, -1, 1234, Int.max_value() - 2][rng.below(5)] + rng.below(3)
}

fn random_budget(edit rng: random.Rng) -> Opening {
  lines = Set.of(List.filled_by(1 + rng.below(3), _ => random_units(edit rng))).keys().sorted()
  var layout = Schema { columns: [Column { name: "line", kind: :number(0) }] }
  var columns: List<List<Int>> = [lines]
  for name in ["text", "i\u{307}ş", "_1", "οδος"][..rng.below(5)] {
    kind: Kind = if rng.below(2) == 0 { :text } else { :number(rng.below(19)) }
    layout.columns.push(Column { name, kind })
    columns.push(lines.map(_ => {
      if kind is :text { layout.intern(random_text(edit rng)) } else { random_units(edit rng) }
    }))
  }

  Opening { schema: layout, sheet: Sheet { columns } }
}

fn first_padded_text(budget: Opening) -> AlteredText? {
  for row, line in budget.sheet.columns[0] {
    for index, column in budget.schema.columns {
      text = budget.schema.cell_text(index, budget.sheet.columns[index][row])
      if spaces.any(space => text.starts_with(space) or text.ends_with(space)) {
        return AlteredText { line, column: column.name }
      }
    }
  }

  none
}

test "a drawn budget reads back from its export, unless a text has space around it" (seed: u64) {
  var rng = random.new(seed)
  for _ in 0..20 {
    budget = random_budget(edit rng)
    padded = first_padded_text(budget)
    text = export(budget.schema, budget.sheet) catch cell {
      expect padded == cell
      continue
    }

    again = read(text)
    expect padded is none and again.schema.columns == budget.schema.columns
    for index, cells in budget.sheet.columns {
      if budget.schema.columns[index].kind is :text {
        expect again.sheet.columns[index].map(cell => copy again.schema.texts.key_at(cell))
          == cells.map(cell => copy budget.schema.texts.key_at(cell))
      } else {
        expect again.sheet.columns[index] == cells
      }
    }
  }
}

test "an export quotes only a text with a comma, a double quote or a line break" {
  cell = each(`"a,b"`, `"a""b"`, "\"a\nb\"", "\"a\rb\"", "a b", "-x", "=A1", "\u{feff}a", `\.`, "")
  text = "line,note:text\n1,{cell}\n"
  budget = read(text)
  expect export(budget.schema, budget.sheet) == text
}
