// Whole statements past the head are *unsettled*: either a crash left them, or they were confirmed
// and the head is an older one. With no seal there's no telling which, so they stay out of the
// budget, and the next batch saves their texts in `set-aside-N` before it drops them.
part of store

// Unsettled statements couldn't be saved, or the user couldn't be told, so the log is as it was.
pub data NotSetAside { cause: io.Error }

// Returns the texts of the whole statements that are past the head, as they would be typed today.
fn read_unsettled(log: io.File, head: Head, budget: Schema) -> List<Text> {
  size = Size.of(log.size() - head.log_size) else fail StoreError.damaged_log
  tail = log.read_exact(head.log_size, size) else return []  // A writer has just cut it off.

  // No checksum covers these bytes. Trying every offset keeps a damaged record from hiding others.
  var texts = List<Text>()
  var layout = Schema { columns: budget.columns }  // Their texts get no numbers in the budget.
  for start in 0..tail.size {
    var at: Int = start
    if bytes.try_decode_at<StatementRecord>(tail, edit at) is some(record) {
      // One that can't be read is kept as it is, and `apply` would refuse it.
      texts.push(parser.read_in(record.dialect, record.source, edit layout).restated catch _ {
        copy record.source
      })
    }
  }

  texts
}

fn warn_of_unsettled(count: Size) {
  if count == 0 { return }
  counted = system.unquoted_line(count.with_noun("statement", "statements"))
  Log.line(
    "retake: the budget leaves out {counted} past the log's head, which may have been confirmed"
  )
}

// Saves the unsettled statements' texts in a new file, and tells the user its name.
fn Store.set_aside(self) {
  var number = 1
  while io.exists("{@folder}/set-aside-{number}") { number += 1 }
  path: Path = "{@folder}/set-aside-{number}"
  io.save_new(path, @unsettled.join("\n") + "\n")

  // Log.line wouldn't say whether this got through.
  notice = "retake: what was left out is saved in {printf.replace_control_chars(path.display())}\n"
  if Stderr.write(notice) is :failed(reason) { fail io.Error { path: "standard error", reason } }
}
