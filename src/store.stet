// A budget's files, which are all in one folder:
// - `log` has the opening budget, and then a record for each statement. Those only grow.
// - `head` says how much of the log is committed.
// - `set-aside-N` has the texts of unsettled statements that a later batch has dropped.
// - `checkpoint-N` has the sheet after statement N. It can always be made again from the log.
//
// Nothing that's committed ever changes, so a reader needs no lock.
part store/records, store/head, store/checkpoints

import bytes { Bytes }
import crc
import file_details
import io
import printf
import system
import unix { Stderr }
import ./history { Entry, History, Interval }
import ./opening { Opening }
import ./parser { Dialect }
import ./schema { Schema }
import ./sheet { Sheet }
import ./standing_record { StandingRecord }
import ./statement { Survey }

pub table StoreError | message: Str {
  no_budget          | "there's no budget in that folder"
  occupied           | "that folder already has a budget's files"
  missing_head       | "the file called head is missing, so run repair"
  needs_backup       | "the log can't show what was confirmed, so the head needs a backup"
  damaged_head       | "the file called head is damaged"
  stale_head         | "the file called head is older than the log, so run repair"
  damaged_log        | "the file called log is damaged"
}

// Unsettled statements couldn't be saved, or the user couldn't be told, so the log is as it was.
pub data NotSetAside { cause: io.Error }

// `checksums[n]` covers the log up to the end of statement n.
pub type Store {
  folder: Path,
  pub readonly history: History,
  checksums: List<u64>,
  ending: Ending,
  unsettled: List<Text>,
}

fn with_checksum(take contents: List<u8>) -> List<u8> {
  contents.put_le64(crc.crc64(0, contents))
  contents
}

// Returns what `with_checksum` was given, or none if the file is damaged.
fn verified(file: [u8]) -> [u8]? {
  size = try Size.of(file.size - 8)
  if file.le64(size) == crc.crc64(0, file[..size]) { file[..size] } else { none }
}

// ## Reading

// Returns the texts of the whole statements that are past the head, as they would be typed today.
fn read_unsettled(log: io.File, head: Head, budget: Schema) -> List<Text> {
  size = Size.of(log.size() - head.log_size) else fail StoreError.damaged_log
  tail = log.read_exact(head.log_size, size) else return []  // A writer has just cut it off.

  // No checksum covers these bytes. Trying every offset keeps a damaged record from hiding others.
  var sources = List<Text>()
  var layout = Schema { columns: budget.columns }  // Their texts get no numbers in the budget.
  for start in 0..tail.size {
    var at: Int = start
    if bytes.try_decode_at<StatementRecord>(tail, edit at) is some(record) {
      // One that can't be read is kept as it is, and `apply` would refuse it.
      sources.push(parser.read_in(record.dialect, record.source, edit layout).restated catch _ {
        copy record.source
      })
    }
  }

  sources
}

pub fn open(folder: Path) -> Store {
  claim if succeeds {
    last read_head returned head and result.ending.head.log_size == head.log_size
  }

  // It has every batch that the log's seal says was committed.
  claim if succeeds {
    last read_seal returned seal and (seal?.log_size else 0) <= result.ending.head.log_size
  }

  // A logged statement is never read by newer rules than it was recorded with.
  claim before parser.read_in(dialect, source, _) {
    last bytes.try_decode_at<StatementRecord> returned some(record)
      and record.source == source
      and record.dialect == dialect
  }

  _ = read_head(folder)  // Otherwise a folder that has no budget would be said to lack a log.
  file = io.open("{folder}/log")
  (ending, log) = read_committed(folder, file)
  (past, checksums) = read_history(log)
  unsettled = read_unsettled(file, ending.head, past.schema)
  if not unsettled.is_empty() {
    count = system.unquoted_line(unsettled.size.with_noun("statement", "statements"))
    Log.line(
      "retake: the budget leaves out {count} past the log's head, which may have been confirmed"
    )
  }

  Store { folder, history: past, checksums, ending, unsettled }
}

// ## Writing

pub fn create(folder: Path, opening: Opening, interval: Interval) {
  io.make_folders(folder)
  _lock = io.lock("{folder}/")
  start_log(folder, bytes.encode(FirstRecord { opening, interval }))
}

// Saves the unsettled statements' texts in a new file, and tells the user its name.
fn Store.set_aside(self) {
  var number = 1
  while io.exists("{@folder}/set-aside-{number}") { number += 1 }
  path: Path = "{@folder}/set-aside-{number}"
  io.save_new(path, @unsettled.join("\n") + "\n")

  // Log.line wouldn't say whether this got through.
  notice = "retake: what was left out is saved in {printf.replace_control_chars(path.display())}\n"
  if Stderr.write(notice) is :failed(reason) { fail io.Error { path: "standard error", reason } }
}

// Statements that are recorded together or not at all. Other writers wait until it's dropped.
pub unique type Batch {
  log: io.Appender,
  pub readonly store: Store,
  today: Sheet,
  records: List<u8> = [],
}

spec fn Batch.is_right(self) -> Bool { @store.history.leads_to(@today) }

pub fn begin(folder: Path) -> Batch {
  // It builds on a head that was read after other writers were locked out.
  claim before open(_) { io.open_appender returned _ }
  claim if succeeds {
    last read_head returned head and result.store.ending.head.log_size == head.log_size
  }

  // It knows of each statement that was found past that head.
  claim if succeeds {
    last read_unsettled returned found and result.store.unsettled == found
  }

  claim if succeeds
      and result.store.history.is_faithful()
      and checkpoints_are_right(result.store.history) {
    result.is_right()
  }

  _ = read_head(folder)  // Otherwise the next line would put a log in a folder that has no budget.
  log = io.open_appender("{folder}/log")
  store = open(folder)
  today = store.sheet_after(store.history.entries.size)
  Batch { log, store, today }
}

// If this fails, drop the batch, since the refused statement's texts may have been given numbers.
pub fn Batch.add(edit self, source: Str) {
  // The survey that it logs, and any checkpoint that it saves, are those of a full replay.
  spec was_right = (old self).is_right()
  claim if was_right and succeeds { @is_right() }
  claim before Store.save_checkpoint(saver, number, saved) {
    if was_right { saved == saver.history.real_after(number) }
  }

  claim @store.unsettled == old @store.unsettled

  // The statement is read by today's rules, and its record says so.
  claim before bytes.encode<StatementRecord>(logged) {
    parser.parse(logged.source, _) returned _
      and last parser.read_in(logged.dialect, logged.source, _) returned _
      and logged.dialect == parser.current_dialect
  }

  @store.history.add(source, edit @today)
  number = @store.history.entries.size
  record = bytes.encode(record_of_last(@store.history, source))
  @store.checksums.push(crc.crc64(@store.checksums[number - 1], record))
  @records.extend(record)

  // Nobody reads a checkpoint that's past the head, and the next batch to get this far replaces it.
  if @store.history.checkpoint_for(number) != number { return }
  @store.save_checkpoint(number, @today) catch e {
    // Something that's stuck in its place would otherwise stop every batch from here on.
    is_stuck = e.reason is :is_folder | :denied and io.exists(@store.checkpoint_path(number))
    if not is_stuck { fail e }
    warn_not_replaced(number, e)
  }
}

pub fn Batch.commit(take self) {
  // The head never counts a record that isn't on the disk yet.
  claim before save_head(_, saved) {
    last io.Appender.add(_, (old self).records) returned _
      and last io.Appender.sync(synced) returned _
      and synced.size == saved.log_size
  }

  claim before io.Appender.sync(_) { io.Appender.add returned _ }
  claim if succeeds { io.save returned _ }

  // Only a batch that's committed gets a seal, and the earlier one never goes behind a new head.
  claim before Head.seal(sealed) {
    save_head(_, sealed) returned _
      or (sealed == (old self).store.ending.seal and save_head never called)
  }

  // Nothing that was committed is cut off, and the new head counts the whole batch.
  spec committed = (old self).store.ending.head.log_size
  claim before io.Appender.cut_to(_, size) { size >= committed }
  claim before save_head(_, saved) { saved.log_size == committed + (old self).records.size }

  // Unsettled statements are cut off only once their texts are saved, and the user has been told.
  spec unsettled = (old self).store.unsettled
  claim before io.Appender.cut_to(_, _) {
    if not unsettled.is_empty() {
      Stderr.write returned :done
        and any io.save_new(_, saved, _) returned _ { saved == (unsettled.join("\n") + "\n").bytes }
    }
  }

  if not @store.unsettled.is_empty() {
    @store.set_aside() catch e { fail NotSetAside { cause: e } }
  }

  log_checksum = @store.checksums[@store.history.entries.size]
  @store.ending.append(@store.folder, edit @log, @records, log_checksum)
}
