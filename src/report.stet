// What the commands print.
import csv
import unicode { Align }
import ./history { Entry }
import ./schema { Schema }
import ./sheet { Sheet }

pub type Format = table | csv

// The first row has the headings.
fn tabulate(rows: [List<Text>], alignments: [Align], format: Format) -> Text {
  if format is :table { return unicode.format_table(rows, alignments) }
  var writer = csv.Writer.for_people(',', line_ending: :lf)
  for row in rows { writer.write_row(row) }
  writer.take_text()
}

pub fn budget(layout: Schema, sheet: Sheet, format: Format) -> Text {
  var rows: List<List<Text>> = [layout.columns.map(column => copy column.name)]
  for row in 0..sheet.height() {
    rows.push(List.filled_by(sheet.columns.size, column => {
      layout.cell_text(column, sheet.columns[column][row])
    }))
  }

  alignments = layout.columns.map(column => if column.kind is :text { Align.left } else { :right })
  tabulate(rows, alignments, format)
}

// Lists statements, of which the first has the number `first`.
pub fn statements(entries: [Entry], first: Size) -> Text {
  var rows: List<List<Text>> = [["statement", "lines", "text"]]
  for offset, entry in entries {
    rows.push(["{first + offset}", "{entry.survey.selection.rows.count()}", entry.source])
  }

  tabulate(rows, [:right, :right], :table)
}
