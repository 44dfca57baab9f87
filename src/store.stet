// A budget's files, which are all in one folder:
// - `log` has the opening budget, and then a record for each statement. Those only grow.
// - `head` has the size and checksum of the committed part of the log. Saving it is what commits a
//   batch, so anything past that size is no part of the budget, and anything wrong before it is
//   damage.
// - A new log ends in a *seal*, which is a copy of the head, and gets another once a batch is
//   committed. A head that is behind it is out of date. The next batch writes over it, so after a
//   crash the log may have none. Whole statements past the head are then *unsettled*: either a
//   crash left them, or they were confirmed and the head is an older one.
// - `set-aside-N` has the texts of unsettled statements that a later batch has dropped.
// - `checkpoint-N` has the sheet after statement N. It can always be made again from the log.
//
// Nothing that's committed ever changes, so a reader needs no lock.
part store/checkpoints

import bytes { Bytes }
import crc
import file_details
import io
import printf
import system
import unix { Stderr }
import ./history { Entry, History, Interval }
import ./opening { Opening }
import ./parser { Dialect }
import ./schema { Schema }
import ./sheet { Sheet }
import ./standing_record { StandingRecord }
import ./statement { Survey }

data FirstRecord { opening: Opening, interval: Interval }

// The defaults are what a record means if it's from before those fields were added.
data StatementRecord {
  source: Text,
  survey: Survey,
  standing: StandingRecord? = none,
  dialect: Dialect = :plain_percentages,
}

data Head { log_size: Size, log_checksum: u64 }

FirstRecord is Bytes { is_saved = true }
StatementRecord is Bytes { is_saved = true }
Head is Bytes { is_saved = true }

pub table StoreError | message: Str {
  no_budget          | "there's no budget in that folder"
  occupied           | "that folder already has a budget's files"
  missing_head       | "the file called head is missing, so run repair"
  needs_backup       | "the log can't show what was confirmed, so the head needs a backup"
  damaged_head       | "the file called head is damaged"
  stale_head         | "the file called head is older than the log, so run repair"
  damaged_log        | "the file called log is damaged"
}

// Unsettled statements couldn't be saved, or the user couldn't be told, so the log is as it was.
pub data NotSetAside { cause: io.Error }

// `checksums[n]` covers the log up to the end of statement n.
pub type Store {
  folder: Path,
  pub readonly history: History,
  checksums: List<u64>,
  log_size: Size,
  seal: Head?,
  unsettled: List<Text>,
}

fn with_checksum(take contents: List<u8>) -> List<u8> {
  contents.put_le64(crc.crc64(0, contents))
  contents
}

// Returns what `with_checksum` was given, or none if the file is damaged.
fn verified(file: [u8]) -> [u8]? {
  size = try Size.of(file.size - 8)
  if file.le64(size) == crc.crc64(0, file[..size]) { file[..size] } else { none }
}

// A seal has a fixed size, so that it can be found from the end of the log.
const seal_size = 24

fn Head.seal(self) -> List<u8> {
  var contents = List<u8>()
  contents.put_le64(u64(@log_size))
  contents.put_le64(@log_checksum)
  with_checksum(contents)
}

fn Head.is_behind(self, seal: Head?) -> Bool {
  seal is some(sealed) and @log_size < sealed.log_size
}

// ## Reading

// Returns none if the log doesn't end in a seal.
fn read_seal(log: io.File) -> Head? {
  log_size = try Size.of(log.size() - seal_size)
  ending = try log.read_exact(log_size, seal_size)
  head = Head { log_size, log_checksum: try ending.le64(8) }
  if ending == head.seal() { head } else { none }
}

fn read_head(folder: Path) -> Head {
  file = io.read("{folder}/head") catch io.Error { reason: :missing, .. } {
    fail if io.exists("{folder}/log") { StoreError.missing_head } else { StoreError.no_budget }
  }

  contents = verified(file) else fail StoreError.damaged_head
  bytes.try_decode<Head>(contents) else fail StoreError.damaged_head
}

// Returns the texts of the whole statements that are past the head, as they would be typed today.
fn read_unsettled(log: io.File, head: Head, budget: Schema) -> List<Text> {
  size = Size.of(log.size() - head.log_size) else fail StoreError.damaged_log
  tail = log.read_exact(head.log_size, size) else return []  // A writer has just cut it off.

  // No checksum covers these bytes. Trying every offset keeps a damaged record from hiding others.
  var sources = List<Text>()
  var layout = Schema { columns: budget.columns }  // Their texts get no numbers in the budget.
  for start in 0..tail.size {
    var at: Int = start
    if bytes.try_decode_at<StatementRecord>(tail, edit at) is some(record) {
      // One that can't be read is kept as it is, and `apply` would refuse it.
      sources.push(parser.read_in(record.dialect, record.source, edit layout).restated catch _ {
        copy record.source
      })
    }
  }

  sources
}

pub fn open(folder: Path) -> Store {
  claim if succeeds {
    last read_head returned head and result.log_size == head.log_size
  }

  // It has every batch that the log's seal says was committed.
  claim if succeeds {
    last read_seal returned seal and (seal?.log_size else 0) <= result.log_size
  }

  // A logged statement is never read by newer rules than it was recorded with.
  claim before parser.read_in(dialect, source, _) {
    last bytes.try_decode_at<StatementRecord> returned some(record)
      and record.source == source
      and record.dialect == dialect
  }

  _ = read_head(folder)  // Otherwise a folder that has no budget would be said to lack a log.
  file = io.open("{folder}/log")

  // The seal is read before the head and written after it, so no writer can put it ahead.
  seal = read_seal(file)
  head = read_head(folder)
  if head.is_behind(seal) { fail StoreError.stale_head }
  log = file.read_exact(0, head.log_size) else fail StoreError.damaged_log
  if crc.crc64(0, log) != head.log_checksum { fail StoreError.damaged_log }

  var at = 0
  first = bytes.try_decode_at<FirstRecord>(log, edit at) else fail StoreError.damaged_log
  var past = History {
    schema: first.opening.schema,
    opening: first.opening.sheet,
    interval: first.interval,
  }

  var checksums: List<u64> = [crc.crc64(0, log[..at])]
  while at < log.size {
    start = at
    record = bytes.try_decode_at<StatementRecord>(log, edit at) else fail StoreError.damaged_log
    reading = parser.read_in(record.dialect, record.source, edit past.schema) catch _ {
      fail StoreError.damaged_log
    }

    checksums.push(crc.crc64(checksums[past.entries.size], log[start..at]))

    earlier = past.standing_after(past.entries.size)
    var keepers = earlier.keepers()
    reading.statement.change.apply(past.entries.size + 1, edit keepers)
    standing = (record.standing else StandingRecord {}).restore(keepers, earlier)
      else fail StoreError.damaged_log
    past.entries.push(Entry {
      source: reading.restated,
      statement: reading.statement,
      survey: record.survey,
      standing,
    })
  }

  unsettled = read_unsettled(file, head, past.schema)
  if not unsettled.is_empty() {
    count = system.unquoted_line(unsettled.size.with_noun("statement", "statements"))
    Log.line(
      "retake: the budget leaves out {count} past the log's head, which may have been confirmed"
    )
  }

  Store { folder, history: past, checksums, log_size: log.size, seal, unsettled }
}

// ## Writing

fn save_head(folder: Path, head: Head) {
  io.save("{folder}/head", with_checksum(bytes.encode(head)))
}

// Saves the unsettled statements' texts in a new file, and tells the user its name.
fn Store.set_aside(self) {
  var number = 1
  while io.exists("{@folder}/set-aside-{number}") { number += 1 }
  path: Path = "{@folder}/set-aside-{number}"
  io.save_new(path, @unsettled.join("\n") + "\n")

  // Log.line wouldn't say whether this got through.
  notice = "retake: what was left out is saved in {printf.replace_control_chars(path.display())}\n"
  if Stderr.write(notice) is :failed(reason) { fail io.Error { path: "standard error", reason } }
}

pub fn create(folder: Path, opening: Opening, interval: Interval) {
  io.make_folders(folder)
  _lock = io.lock("{folder}/")
  if io.exists("{folder}/head") { fail StoreError.occupied }

  // A log with no head may be someone's history, unless it's what an interrupted try of this left.
  // An earlier version's would have no seal.
  first = bytes.encode(FirstRecord { opening, interval })
  head = Head { log_size: first.size, log_checksum: crc.crc64(0, first) }
  log = first + head.seal()
  if io.exists("{folder}/log") {
    found = io.read("{folder}/log")
    if found != log and found != first { fail StoreError.occupied }
  }

  io.save("{folder}/log", log)
  save_head(folder, head)
}

// Makes the head again from the log's seal if it's missing, damaged or older. Returns true if so.
pub fn repair_head(folder: Path) -> Bool {
  // It never guesses at a head.
  claim before save_head(_, saved) { last read_seal returned some(seal) and saved == seal }

  log = io.open("{folder}/log") catch io.Error { reason: :missing, .. } { return false }
  _lock = io.lock("{folder}/")  // An `init` that has saved only its log gets to finish.
  log.lock(shared: true)        // This keeps a batch from being committed meanwhile.
  seal = read_seal(log)
  is_wrong = read_head(folder).is_behind(seal) catch StoreError(_) { true }
  if is_wrong { save_head(folder, seal else fail StoreError.needs_backup) }
  is_wrong
}

// Statements that are recorded together or not at all. Other writers wait until it's dropped.
pub unique type Batch {
  log: io.Appender,
  pub readonly store: Store,
  today: Sheet,
  records: List<u8> = [],
}

spec fn Batch.is_right(self) -> Bool { @store.history.leads_to(@today) }

pub fn begin(folder: Path) -> Batch {
  // It builds on a head that was read after other writers were locked out.
  claim before open(_) { io.open_appender returned _ }
  claim if succeeds {
    last read_head returned head and result.store.log_size == head.log_size
  }

  // It knows of each statement that was found past that head.
  claim if succeeds {
    last read_unsettled returned found and result.store.unsettled == found
  }

  claim if succeeds
      and result.store.history.is_faithful()
      and checkpoints_are_right(result.store.history) {
    result.is_right()
  }

  _ = read_head(folder)  // Otherwise the next line would put a log in a folder that has no budget.
  log = io.open_appender("{folder}/log")
  store = open(folder)
  today = store.sheet_after(store.history.entries.size)
  Batch { log, store, today }
}

// If this fails, drop the batch, since the refused statement's texts may have been given numbers.
pub fn Batch.add(edit self, source: Str) {
  // The survey that it logs, and any checkpoint that it saves, are those of a full replay.
  spec was_right = (old self).is_right()
  claim if was_right and succeeds { @is_right() }
  claim before Store.save_checkpoint(saver, number, saved) {
    if was_right { saved == saver.history.real_after(number) }
  }

  claim @store.unsettled == old @store.unsettled

  // The statement is read by today's rules, and its record says so.
  claim before bytes.encode<StatementRecord>(logged) {
    parser.parse(logged.source, _) returned _
      and last parser.read_in(logged.dialect, logged.source, _) returned _
      and logged.dialect == parser.current_dialect
  }

  @store.history.add(source, edit @today)
  number = @store.history.entries.size
  entry = @store.history.entries[number - 1]
  standing = standing_record.of(entry.standing, @store.history.standing_after(number - 1))
  record = bytes.encode(StatementRecord {
    source,
    survey: entry.survey,
    standing,
    dialect: parser.current_dialect,
  })

  @store.checksums.push(crc.crc64(@store.checksums[number - 1], record))
  @records.extend(record)

  // Nobody reads a checkpoint that's past the head, and the next batch to get this far replaces it.
  if @store.history.checkpoint_for(number) != number { return }
  @store.save_checkpoint(number, @today) catch e {
    // Something that's stuck in its place would otherwise stop every batch from here on.
    is_stuck = e.reason is :is_folder | :denied and io.exists(@store.checkpoint_path(number))
    if not is_stuck { fail e }
    warn_not_replaced(number, e)
  }
}

// It isn't UTF-8, so it can't pass for a statement.
const filler: u8 = 0xff

// Leaves the log as it was before a batch that couldn't be written.
fn Batch.restore_seal(edit self) {
  earlier = @store.seal else return
  @log.cut_to(@store.log_size)
  @log.add(earlier.seal())
  @log.sync()
}

pub fn Batch.commit(take self) {
  // The head never counts a record that isn't on the disk yet.
  claim before save_head(_, saved) {
    last io.Appender.add(_, (old self).records) returned _
      and last io.Appender.sync(synced) returned _
      and synced.size == saved.log_size
  }

  claim before io.Appender.sync(_) { io.Appender.add returned _ }
  claim if succeeds { io.save returned _ }

  // Only a batch that's committed gets a seal, and the earlier one never goes behind a new head.
  claim before Head.seal(sealed) {
    save_head(_, sealed) returned _ or (sealed == (old self).store.seal and save_head never called)
  }

  // Nothing that was committed is cut off, and the new head counts the whole batch.
  spec committed = (old self).store.log_size
  claim before io.Appender.cut_to(_, size) { size >= committed }
  claim before save_head(_, saved) { saved.log_size == committed + (old self).records.size }

  // Unsettled statements are cut off only once their texts are saved, and the user has been told.
  spec unsettled = (old self).store.unsettled
  claim before io.Appender.cut_to(_, _) {
    if not unsettled.is_empty() {
      Stderr.write returned :done
        and any io.save_new(_, saved, _) returned _ { saved == (unsettled.join("\n") + "\n").bytes }
    }
  }

  if not @store.unsettled.is_empty() {
    @store.set_aside() catch e { fail NotSetAside { cause: e } }
  }

  // A log that's over a size limit couldn't get its seal back, so first see that the batch and the
  // next seal will fit.
  if @store.seal is not none { @log.add(List.filled(@records.size, filler)) }

  {
    @log.cut_to(@store.log_size)
    @log.add(@records)
    @log.sync()
  } catch e {
    @restore_seal() catch _ {}  // The log is then as a crash would leave it.
    fail e
  }

  head = Head { log_size: @log.size, log_checksum: @store.checksums[@store.history.entries.size] }
  save_head(@store.folder, head)
  @log.add(head.seal())
  @log.sync()
}
