// The opening budget and every statement since. Statements are numbered from 1, so statement n is
// `entries[n - 1]`, and "after 0" is the opening budget.
import ./keeping { Move }
import ./parser
import ./region { Region }
import ./rule { Keeper }
import ./schema { Schema }
import ./semantics
import ./sheet { Sheet }
import ./statement { Statement, Survey }
import ./upkeep { Coverage, Standing }

// How many statements there are from one checkpoint to the next.
pub type Interval = Int where it >= 1

// A statement, what it found when it really ran, and the formulas that it left. `restated` is its
// text as it would be typed today, so for a new statement that's just its source.
pub data Entry { restated: Text, statement: Statement, survey: Survey, standing: Standing }

pub data History { schema: Schema, opening: Sheet, interval: Interval, entries: List<Entry> = [] }

pub spec fn Entry.wrote(self, column: Size, row: Int) -> Bool {
  @statement.sets(column) and @survey.selection.rows.has(row)
}

// The statement can run on this sheet, and its survey is what it finds there.
pub spec fn Entry.is_true_of(self, sheet: Sheet) -> Bool {
  semantics.can_run(@statement, sheet)
    and semantics.is_outcome(@survey, @statement, sheet)
    and @survey.is_of(@statement, sheet)
}

// The formulas that really stand after statement `number`, by the statements' texts.
pub spec fn History.keepers_after(self, number: Int) -> [Keeper] {
  if not (1 <= number <= @entries.size) { return [] }
  @entries[number - 1].statement.change.leaves(number, @keepers_after(number - 1))
}

// The real budget after statement `number`, by a full replay from the opening budget.
pub spec fn History.real_after(self, number: Int) -> Sheet {
  claim result.has_shape_of(@opening)

  if not (1 <= number <= @entries.size) { return @opening }
  keeping.settled(
    @keepers_after(number),
    semantics.sheet_after(@entries[number - 1].statement, @real_after(number - 1)),
  )
}

// Statement `number` of the real past, in a full replay.
pub spec fn History.move_at(self, number: Int) -> Move {
  Move {
    update: @entries.get(number - 1)?.statement else Statement {},
    keepers: @keepers_after(number),
    before: @real_after(number - 1),
  }
}

// What's logged with each statement is what it and its formulas find in a full replay.
pub spec fn History.is_faithful(self) -> Bool {
  every index, entry in @entries {
    entry.is_true_of(@real_after(index)) and entry.standing.is_true_of(@move_at(index + 1))
  }
}

pub spec fn History.logged_standing(self, number: Int) -> Standing {
  @entries.get(number - 1)?.standing else Standing {}
}

// The log's formulas after a statement are those that stand there, and none of their cells is
// stale.
pub proof fn standing_is_right(past: History, number: Size) {
  require past.is_faithful(), number <= past.entries.size

  spec standing = past.logged_standing(number)
  claim standing.is_left_on(past.real_after(number))
  claim standing.formulas.map(each => each.keeper) == past.keepers_after(number)
  claim every keeper in past.keepers_after(number) {
    keeping.is_kept_up(keeper.rule.value, past.real_after(number))
  }
}

// It's faithful, and a full replay of it ends with this sheet.
pub spec fn History.leads_to(self, today: Sheet) -> Bool {
  @is_faithful() and today == @real_after(@entries.size)
}

// Returns the cells that it really set.
pub fn Entry.targets(self) -> Region { @statement.targets(@survey.selection.rows) }

// Returns how many lines a statement set, or how many the formula that it `made` covered.
pub fn line_count(update: Statement, survey: Survey, made: read Coverage?) -> Size {
  match update.change {
    :nothing => survey.selection.rows.count()
    :keep(_) => (made else panic("a keep makes a formula")).covered.rows.count()
    :release(_) => 0
  }
}

pub fn Entry.line_count(self) -> Size { line_count(@statement, @survey, @standing.formulas.last()) }

const no_formulas = Standing {}

// Returns the log's account of the formulas after statement `number`.
pub fn History.standing_after(self, number: Size) -> read Standing {
  claim identical(result, @logged_standing(number))

  if number == 0 { no_formulas } else { @entries[number - 1].standing }
}

pub fn History.line_number(self, row: Size) -> Int { @opening.columns[0][row] }

// Returns the number of the latest checkpoint that isn't past statement `number`.
pub fn History.checkpoint_for(self, number: Size) -> Size { number - number % @interval }

// Runs a new statement on `today`, the latest sheet, and adds it to the history.
pub fn History.add(edit self, source: Str, edit today: Sheet) {
  claim if succeeds and (old self).leads_to(old today) { @leads_to(today) }

  // The statement goes at the end, and the history before it stays as it was.
  claim @opening == old @opening and @interval == old @interval
  claim if fails { identical(@entries, old @entries) and today == old today }
  claim if succeeds {
    @entries.size == old @entries.size + 1
      and identical(@entries[..@entries.size - 1], old @entries)
      and @entries[@entries.size - 1].restated == source
  }

  parsed = parser.parse(source, edit @schema)
  proof if @is_faithful() { standing_is_right(self, @entries.size) }
  earlier = @standing_after(@entries.size)
  var keepers = earlier.keepers()
  parsed.change.refuse_stray_release(keepers)
  parsed.change.apply(@entries.size + 1, edit keepers)
  (survey, standing) = upkeep.run(parsed, keepers, earlier, edit today)
  @entries.push(Entry { restated: source, statement: parsed, survey, standing })
  prove every number in 0..@entries.size {
    @keepers_after(number) == (old self).keepers_after(number)
  }

  prove every number in 0..@entries.size { @real_after(number) == (old self).real_after(number) }
}

// Takes the sheet after statement `from` to the one after statement `to`, running each in full.
pub fn History.roll_forward(self, edit sheet: Sheet, from: Size, to: Size) {
  require from <= to
  claim if old sheet == @real_after(from) { sheet == @real_after(to) }

  var keepers = List<Keeper>(), standing = Standing {}
  for index, entry in @entries[..to] {
    invariant keepers == @keepers_after(index)
    invariant if old sheet == @real_after(from) {
      sheet == @real_after(max(index, from)) and standing.is_left_on(sheet)
    }

    entry.statement.change.apply(index + 1, edit keepers)
    if index < from { continue }
    standing = upkeep.run(entry.statement, keepers, standing, edit sheet).1 catch _ {
      panic("a logged statement ran on this sheet before")
    }
  }
}
