// A budget's files, which are all in one folder:
// - `log` has the opening budget, and then a record for each statement (store/records.stet).
// - `head` says how much of the log is committed (store/head.stet).
// - `set-aside-N` has the texts of statements that were found past the head (store/unsettled.stet).
// - `checkpoint-N` has the sheet after statement N (store/checkpoints.stet).
//
// Statements are added in batches (store/batch.stet). Nothing that's committed ever changes, so a
// reader needs no lock.
part store/records, store/head, store/unsettled, store/checkpoints, store/batch

import bytes { Bytes }
import crc
import file_details
import io
import printf
import system
import unix { Stderr }
import ./history { Entry, History, Interval }
import ./opening { Opening }
import ./parser { Dialect }
import ./schema { Schema }
import ./sheet { Sheet }
import ./standing_record { StandingRecord }
import ./statement { Survey }

pub table StoreError | message: Str {
  no_budget          | "there's no budget in that folder"
  occupied           | "that folder already has a budget's files"
  missing_head       | "the file called head is missing, so run repair"
  needs_backup       | "the log can't show what was confirmed, so the head needs a backup"
  damaged_head       | "the file called head is damaged"
  stale_head         | "the file called head is older than the log, so run repair"
  damaged_log        | "the file called log is damaged"
}

// `checksums[n]` covers the log up to the end of statement n.
pub type Store {
  folder: Path,
  pub readonly history: History,
  checksums: List<u64>,
  ending: Ending,
  unsettled: List<Text>,
}

fn with_checksum(take contents: List<u8>) -> List<u8> {
  contents.put_le64(crc.crc64(0, contents))
  contents
}

// Returns what `with_checksum` was given, or none if the file is damaged.
fn verified(file: [u8]) -> [u8]? {
  size = try Size.of(file.size - 8)
  if file.le64(size) == crc.crc64(0, file[..size]) { file[..size] } else { none }
}

pub fn open(folder: Path) -> Store {
  claim if succeeds {
    last read_head returned head and result.ending.head.log_size == head.log_size
  }

  // It has every batch that the log's seal says was committed.
  claim if succeeds {
    last read_seal returned seal and (seal?.log_size else 0) <= result.ending.head.log_size
  }

  // A logged statement is never read by newer rules than it was recorded with.
  claim before parser.read_in(dialect, source, _) {
    last bytes.try_decode_at<StatementRecord> returned some(record)
      and record.source == source
      and record.dialect == dialect
  }

  _ = read_head(folder)  // Otherwise a folder that has no budget would be said to lack a log.
  file = io.open("{folder}/log")
  (ending, log) = read_committed(folder, file)
  (past, checksums) = read_history(log)
  unsettled = read_unsettled(file, ending.head, past.schema)
  warn_of_unsettled(unsettled.size)
  Store { folder, history: past, checksums, ending, unsettled }
}

pub fn create(folder: Path, opening: Opening, interval: Interval) {
  io.make_folders(folder)
  _lock = io.lock("{folder}/")
  start_log(folder, bytes.encode(FirstRecord { opening, interval }))
}
