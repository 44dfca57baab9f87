// Reads the opening budget from CSV, and writes a budget as CSV that can open another.
import csv
import decimal { Places }
import unicode
import ./schema { Column, Kind, Schema }
import ./sheet { Sheet }

// The budget before any update. Its rows are in the order of their line numbers.
pub data Opening { schema: Schema, sheet: Sheet }

pub data InvalidBudget { message: Text }

data Record { file_line: Size, cells: List<Text> }

const cents: Kind = :number(2)

fn is_number(cell: Str) -> Bool {
  decimal.split(cell) is not none and not cell.bytes.any(byte => byte.is_letter())
}

// A heading is a name, which ":text" or a number of decimal places may follow. Without one, a
// column is text only if it has no numbers, so that one mistyped rate can't turn them all into
// text.
fn read_column(heading: Str, index: Size, records: [Record]) -> Column {
  (title, suffix) = heading.cut(':')
  name = unicode.lower(unicode.trim(title)).replace(" ", "_")
  if not schema.is_name(name) {
    fail InvalidBudget { message: "'{title}' can't be a column's name" }
  }

  if index == 0 {
    if suffix is not none {
      fail InvalidBudget { message: "the first column must be line numbers" }
    }

    return Column { name, kind: :number(0) }
  }

  declared = suffix?.trim() else {
    has_numbers = records.any(record => is_number(record.cells[index]))
    is_blank = records.all(record => record.cells[index].is_empty())
    return Column { name, kind: if has_numbers or is_blank { cents } else { :text } }
  }

  if declared == "text" { return Column { name, kind: :text } }
  places = Places.of(declared.to_int() else -1)
    else fail InvalidBudget { message: "'{heading}' should end in :text, or in :0 to :18" }
  Column { name, kind: :number(places) }
}

fn read_number(record: Record, index: Size, name: Str, places: Places) -> Int {
  cell = record.cells[index]
  if cell.is_empty() and index > 0 { return 0 }
  if is_number(cell) and decimal.read(cell, places) is some(units) { return units }

  problem = if index == 0 {
    "isn't a whole number that can name a line"
  } else if is_number(cell) {
    "doesn't fit a column of {places.with_noun("decimal place", "decimal places")}"
  } else {
    "isn't a plain number. If the column is text, head it {name}:text"
  }

  fail InvalidBudget { message: "line {record.file_line}: the {name} '{cell}' {problem}" }
}

fn cell_as_read(cell: Str) -> Str { unicode.trim(cell) }

fn read_records(text: Str) -> (List<Text>, List<Record>) {
  var reader = csv.named_reader(text, ','), records = List<Record>()
  while reader.next() {
    cells: List<Text> = reader.row.map(cell => copy cell_as_read(cell))
    records.push(Record { file_line: reader.line, cells })
  }

  (reader.names, records)
}

pub fn read(text: Str) -> Opening {
  (headings, records) = read_records(text) catch e { fail InvalidBudget { message: "{e}" } }
  if records.is_empty() { fail InvalidBudget { message: "the budget has no lines" } }

  var layout = Schema { columns: [] }
  for index, heading in headings {
    column = read_column(heading, index, records)
    if layout.columns.any(earlier => earlier.name == column.name) {
      fail InvalidBudget { message: "two columns are called {column.name}" }
    }

    layout.columns.push(column)
  }

  var rows = List<List<Int>>(), lines = Set<Int>()
  for record in records {
    row = List.filled_by(headings.size, index => match layout.columns[index].kind {
      :number(places) => read_number(record, index, layout.columns[index].name, places)
      :text => layout.intern(record.cells[index])
    })

    if not lines.add(row[0]) {
      fail InvalidBudget { message: "two lines are numbered {row[0]}" }
    }

    rows.push(row)
  }

  rows.sort_by_int(row => row[0])
  columns = List.filled_by(headings.size, index => rows.map(row => row[index]))
  Opening { schema: layout, sheet: Sheet { columns } }
}

// ## Exporting

// `read` would change the text in this cell.
pub data AlteredText { line: Int, column: Text }

fn heading_with_kind(column: Column) -> Text {
  match column.kind {
    :number(places) => "{column.name}:{places}"
    :text => "{column.name}:text"
  }
}

const needs_quotes = ascii_set(",\"\r\n")

// csv.Writer would also quote a text that starts with a byte-order mark.
fn quoted_if_needed(take cell: Text) -> Text {
  if cell.find_in(needs_quotes) is none { return cell }
  `"` + cell.replace(`"`, `""`) + `"`
}

// Returns CSV from which `read` gets the same columns, kinds, lines, texts and figures.
pub fn export(layout: Schema, sheet: Sheet) -> Text {
  var text = copy layout.columns[0].name
  for column in layout.columns[1..] { text.add(",{heading_with_kind(column)}") }
  for row in 0..sheet.height() {
    for index, column in layout.columns {
      cell = layout.cell_text(index, sheet.columns[index][row])
      if cell_as_read(cell) != cell {
        fail AlteredText { line: sheet.columns[0][row], column: column.name }
      }

      text.push(if index == 0 { '\n' } else { ',' })
      text.add(quoted_if_needed(cell))
    }
  }

  text + "\n"
}
