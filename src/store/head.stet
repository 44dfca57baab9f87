// How much of the log is committed. Only this file writes the log, the head or a seal.
//
// `head` has the size and checksum of the committed part. Saving it is what commits a batch, so
// anything past that size is no part of the budget, and anything wrong before it is damage.
//
// A *seal* is a copy of the head at the very end of the log. It shows that a head is out of date,
// and a lost head is made again from it. Whether a log has one depends on what last wrote to it:
// - `start_log` seals a new log.
// - `Ending.append` writes a batch over the seal, and adds a new one once it has saved the head.
// - If it can't write the batch, it puts the earlier seal back, if there was one.
// - So there's none if it can't do that either, if it fails once the batch is in the log, or if
//   it's killed partway. Earlier versions also left none after `init` or a failed batch.
// Reading and repairing never add or remove one.
part of store

data Head { log_size: Size, log_checksum: u64 }

Head is Bytes { is_saved = true }

// The head, and the log's seal if it had one, as they were when the budget was opened.
data Ending { head: Head, seal: Head? }

// A seal has a fixed size, so that it can be found from the end of the log.
const seal_size = 24

fn Head.seal(self) -> List<u8> {
  var contents = List<u8>()
  contents.put_le64(u64(@log_size))
  contents.put_le64(@log_checksum)
  with_checksum(contents)
}

fn Head.is_behind(self, seal: Head?) -> Bool {
  seal is some(sealed) and @log_size < sealed.log_size
}

// ## Reading

// Returns none if the log doesn't end in a seal.
fn read_seal(log: io.File) -> Head? {
  log_size = try Size.of(log.size() - seal_size)
  ending = try log.read_exact(log_size, seal_size)
  head = Head { log_size, log_checksum: try ending.le64(8) }
  if ending == head.seal() { head } else { none }
}

fn read_head(folder: Path) -> Head {
  file = io.read("{folder}/head") catch io.Error { reason: :missing, .. } {
    fail if io.exists("{folder}/log") { StoreError.missing_head } else { StoreError.no_budget }
  }

  contents = verified(file) else fail StoreError.damaged_head
  bytes.try_decode<Head>(contents) else fail StoreError.damaged_head
}

// Also returns the committed part of the log, which has been checked against the head.
fn read_committed(folder: Path, log: io.File) -> (Ending, List<u8>) {
  // The seal is read before the head and written after it, so no writer can put it ahead.
  seal = read_seal(log)
  head = read_head(folder)
  if head.is_behind(seal) { fail StoreError.stale_head }
  committed = log.read_exact(0, head.log_size) else fail StoreError.damaged_log
  if crc.crc64(0, committed) != head.log_checksum { fail StoreError.damaged_log }
  (Ending { head, seal }, committed)
}

// ## Writing

fn save_head(folder: Path, head: Head) {
  io.save("{folder}/head", with_checksum(bytes.encode(head)))
}

// Saves a sealed log that has only its `first` record, and then its head.
fn start_log(folder: Path, first: [u8]) {
  if io.exists("{folder}/head") { fail StoreError.occupied }

  // A log with no head may be someone's history, unless it's what an interrupted try of this left.
  // An earlier version's would have no seal.
  head = Head { log_size: first.size, log_checksum: crc.crc64(0, first) }
  log = first + head.seal()
  if io.exists("{folder}/log") {
    found = io.read("{folder}/log")
    if found != log and found != first { fail StoreError.occupied }
  }

  io.save("{folder}/log", log)
  save_head(folder, head)
}

// It isn't UTF-8, so it can't pass for a statement.
const filler: u8 = 0xff

// Commits these records, in place of anything that's past the head. `log_checksum` covers them too.
fn Ending.append(self, folder: Path, edit log: io.Appender, records: [u8], log_checksum: u64) {
  // A log that's over a size limit couldn't get its seal back, so first see that the batch and the
  // next seal will fit.
  if @seal is not none { log.add(List.filled(records.size, filler)) }

  {
    log.cut_to(@head.log_size)
    log.add(records)
    log.sync()
  } catch e {
    @restore_seal(edit log) catch _ {}  // The log is then as a crash would leave it.
    fail e
  }

  head = Head { log_size: log.size, log_checksum }
  save_head(folder, head)
  log.add(head.seal())
  log.sync()
}

// Leaves the log as it was before a batch that couldn't be written.
fn Ending.restore_seal(self, edit log: io.Appender) {
  earlier = @seal else return
  log.cut_to(@head.log_size)
  log.add(earlier.seal())
  log.sync()
}

// Makes the head again from the log's seal if it's missing, damaged or older. Returns true if so.
pub fn repair_head(folder: Path) -> Bool {
  // It never guesses at a head.
  claim before save_head(_, saved) { last read_seal returned some(seal) and saved == seal }

  log = io.open("{folder}/log") catch io.Error { reason: :missing, .. } { return false }
  _lock = io.lock("{folder}/")  // An `init` that has saved only its log gets to finish.
  log.lock(shared: true)        // This keeps a batch from being committed meanwhile.
  seal = read_seal(log)
  is_wrong = read_head(folder).is_behind(seal) catch StoreError(_) { true }
  if is_wrong { save_head(folder, seal else fail StoreError.needs_backup) }
  is_wrong
}
