// The opening budget and every statement since. Statements are numbered from 1, so statement n is
// `entries[n - 1]`, and "after 0" is the opening budget.
import ./parser
import ./region { Region }
import ./schema { Schema }
import ./sheet { Sheet }
import ./statement { Statement, Survey }

// How many statements there are from one checkpoint to the next.
pub type Interval = Int where it >= 1

// A statement as it was written, and what it found when it really ran.
pub data Entry { source: Text, statement: Statement, survey: Survey }

pub data History { schema: Schema, opening: Sheet, interval: Interval, entries: List<Entry> = [] }

pub spec fn Entry.wrote(self, column: Size, row: Int) -> Bool {
  @statement.sets(column) and @survey.selection.rows.has(row)
}

// Returns the cells that it really set.
pub fn Entry.targets(self) -> Region { @statement.targets(@survey.selection.rows) }

pub fn History.line_number(self, row: Size) -> Int { @opening.columns[0][row] }

// Returns the number of the latest checkpoint that isn't past statement `number`.
pub fn History.checkpoint_for(self, number: Size) -> Size { number - number % @interval }

// Runs a new statement on `today`, the latest sheet, and adds it to the history.
pub fn History.add(edit self, source: Str, edit today: Sheet) {
  parsed = parser.parse(source, edit @schema)
  survey = parsed.run(edit today)
  @entries.push(Entry { source, statement: parsed, survey })
}

// Takes the sheet after statement `from` to the one after statement `to`, running each in full.
pub fn History.roll_forward(self, edit sheet: Sheet, from: Size, to: Size) {
  for entry in @entries[from..to] {
    _ = entry.statement.run(edit sheet) catch _ {
      panic("a logged statement ran on this sheet before")
    }
  }
}
