// The log's records, and the history that's read back from them.
part of store

data FirstRecord { opening: Opening, interval: Interval }

// `source` is the text as it was typed, by the rules of its `dialect`. The defaults are what a
// record means if it's from before those fields were added.
data StatementRecord {
  source: Text,
  survey: Survey,
  standing: StandingRecord? = none,
  dialect: Dialect = :plain_percentages,
}

FirstRecord is Bytes { is_saved = true }
StatementRecord is Bytes { is_saved = true }

// Returns the history in the committed part of a log, and the checksum at the end of each record.
fn read_history(log: [u8]) -> (History, List<u64>) {
  var at = 0
  first = bytes.try_decode_at<FirstRecord>(log, edit at) else fail StoreError.damaged_log
  var past = History {
    schema: first.opening.schema,
    opening: first.opening.sheet,
    interval: first.interval,
  }

  var checksums: List<u64> = [crc.crc64(0, log[..at])]
  while at < log.size {
    start = at
    record = bytes.try_decode_at<StatementRecord>(log, edit at) else fail StoreError.damaged_log
    checksums.push(crc.crc64(checksums[past.entries.size], log[start..at]))
    record.add_to(edit past)
  }

  (past, checksums)
}

// Reads its statement again, and adds that to the history with the formulas that it left standing.
fn StatementRecord.add_to(take self, edit past: History) {
  reading = parser.read_in(@dialect, @source, edit past.schema) catch _ {
    fail StoreError.damaged_log
  }

  earlier = past.standing_after(past.entries.size)
  var keepers = earlier.keepers()
  reading.statement.change.apply(past.entries.size + 1, edit keepers)
  standing =
    (@standing else StandingRecord {}).restore(keepers, earlier) else fail StoreError.damaged_log
  past.entries.push(Entry {
    restated: reading.restated,
    statement: reading.statement,
    survey: @survey,
    standing,
  })
}

// Returns the record of the history's last statement, which has just been typed as `source`.
fn record_of_last(past: History, source: Str) -> StatementRecord {
  number = past.entries.size
  entry = past.entries[number - 1]
  standing = standing_record.of(entry.standing, past.standing_after(number - 1))
  StatementRecord { source, survey: entry.survey, standing, dialect: parser.current_dialect }
}
