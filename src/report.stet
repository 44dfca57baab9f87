// What the commands print.
import bitset { BitSet }
import csv
import decimal
import unicode { Align }
import ./difference { Difference }
import ./history { History }
import ./region { Region }
import ./replay { Answer }
import ./schema { Schema }
import ./sheet { Sheet }
import ./subtotal
import ./wording

pub type Format = table | csv

// The first row has the headings.
fn tabulate(rows: [List<Text>], alignments: [Align], format: Format) -> Text {
  if format is :table { return unicode.format_table(rows, alignments) }
  var writer = csv.Writer.for_people(',', line_ending: :lf)
  for row in rows { writer.write_row(row) }
  writer.take_text()
}

pub fn budget(layout: Schema, sheet: Sheet, format: Format) -> Text {
  var rows: List<List<Text>> = [layout.columns.map(column => copy column.name)]
  for row in 0..sheet.height() {
    rows.push(List.filled_by(sheet.columns.size, column => {
      layout.cell_text(column, sheet.columns[column][row])
    }))
  }

  alignments = layout.columns.map(column => if column.kind is :text { Align.left } else { :right })
  tabulate(rows, alignments, format)
}

// Each row has some numbers and then a statement, which `tabulate` would alter.
fn statement_table(rows: [(List<Text>, Text)]) -> Text {
  var text = ""
  for index, numbers in tabulate(rows.map(row => copy row.0), [:right, :right], :table).lines() {
    text.add("{numbers}  {wording.shown(rows[index].1)}\n")
  }

  text
}

pub fn statements(past: History, numbers: [Size]) -> Text {
  var rows: List<(List<Text>, Text)> = [(["statement", "lines"], "text")]
  for number in numbers {
    entry = past.entries[number - 1]
    rows.push((["{number}", "{entry.line_count()}"], entry.restated))
  }

  statement_table(rows)
}

pub fn statements_after(past: History, number: Size) -> Text {
  statements(past, List.filled_by(past.entries.size - number, offset => number + offset + 1))
}

// ## Answers

// Returns the change with its sign, or nothing for a column of text.
fn change_text(layout: Schema, column: Size, change: i128) -> Text {
  :number(places) = layout.columns[column].kind else return ""
  sign = if change > 0 { "+" } else { "" }
  sign + decimal.text(change, places)
}

pub fn differences(past: History, cells: [Difference], format: Format) -> Text {
  layout = past.schema
  label_heading = layout.label_column().map(column => copy layout.columns[column].name) else "label"
  var rows: List<List<Text>> = [
    [layout.columns[0].name, label_heading, "column", "real", "what if", "change", "carried by"],
  ]
  for cell in cells {
    rows.push([
      "{past.line_number(cell.row)}",
      if cell.label is some(label) { layout.texts.key_at(label) } else { "" },
      layout.columns[cell.column].name,
      layout.cell_text(cell.column, cell.real),
      layout.cell_text(cell.column, cell.imagined),
      change_text(layout, cell.column, cell.change()),
      cell.carriers.map(number => "{number}").join(" "),
    ])
  }

  tabulate(rows, [:right, :left, :left, :right, :right, :right], format)
}

fn net_changes(layout: Schema, cells: [Difference], subtotals: Region) -> Text {
  var text = ""
  for index, column in layout.columns {
    if column.kind is :text or not cells.any(cell => cell.column == index) { continue }
    net = subtotal.net_change(cells, index, subtotals)
    text.add("Net change in {column.name}: {change_text(layout, index, net.units)}")
    if net.left_out > 0 {
      text.add(" ({net.left_out.with_noun("subtotal", "subtotals")} left out)")
    }

    text.add("\n")
  }

  text
}

fn carrying_statements(past: History, changed: Size, cells: [Difference]) -> Text {
  var numbers = BitSet.new()
  for cell in cells { numbers.add_all(BitSet.of(cell.carriers)) }
  var rows: List<(List<Text>, Text)> = [(["carrier"], "text")]
  for number in numbers.list().sorted_by(number => number != changed) {
    rows.push((["{number}"], past.entries[number - 1].restated))
  }

  statement_table(rows)
}

fn version(text: Str, selected: Size) -> Text {
  "{wording.shown(text)}  [{selected.with_noun("line", "lines")}]"
}

// `replacement` is none if the question drops statement `number`.
pub fn answer(past: History, number: Size, replacement: Str?, found: Answer) -> Text {
  original = past.entries[number - 1]
  imagined =
    replacement.map(source => version(source, found.selected)) else "it had never been made"
  var text = "Statement {number}\n"
  text.add("  real:    {version(original.restated, original.line_count())}\n")
  text.add("  what if: {imagined}\n\n")

  cells = found.differences
  if cells.size > 0 {
    text.add("{differences(past, cells, :table)}\n{carrying_statements(past, number, cells)}\n")
  }

  text.add("{cells.size.with_noun("cell", "cells")} would be different today.\n")
  text.add(net_changes(past.schema, cells, found.subtotals))
  logged = past.entries.size.with_noun("statement", "statements")
  text + "Replayed {found.work.size.with_commas()} of {logged}.\n"
}

// Names each run of adjacent rows by its first and last line, as in "10-30, 90".
fn line_ranges(past: History, rows: BitSet) -> Text {
  var text = ""
  for row in rows.iter() {
    if not rows.has(row - 1) {
      text.add("{if text.is_empty() { "" } else { ", " }}{past.line_number(row)}")
    } else if not rows.has(row + 1) {
      text.add("-{past.line_number(row)}")
    }
  }

  text
}

fn cell_ranges(past: History, cells: Region) -> Text {
  var parts = List<Text>()
  for index, column in past.schema.columns {
    rows = cells.rows_in([index])
    if not rows.is_empty() { parts.push("{column.name} {line_ranges(past, rows)}") }
  }

  parts.join("; ")
}

// Says why each statement was replayed, and for which columns and lines.
pub fn explanation(past: History, found: Answer) -> Text {
  var rows: List<List<Text>> = [["statement", "role", "replayed for"]]
  for number in 1..=past.entries.size {
    if found.work.get(number) is some(work) {
      rows.push(["{number}", work.role.name, cell_ranges(past, work.cells)])
    } else {
      rows.push(["{number}", "skipped"])
    }
  }

  tabulate(rows, [:right], :table)
}
