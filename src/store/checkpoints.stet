// `checkpoint-N` has the sheet after statement N. It can always be made again from the log, so one
// that's missing or damaged is passed over until `repair` replaces it.
part of store

// `log_checksum` covers the log up to its statement, so it can't pass for another history's.
data Checkpoint { log_checksum: u64, sheet: Sheet }

Checkpoint is Bytes { is_saved = true }

// ## Reading

fn Store.checkpoint_path(self, number: Size) -> Path { "{@folder}/checkpoint-{number}" }

// Returns none if the file can't be read for any reason, since the log can stand in for it.
fn read_if_possible(path: Path) -> List<u8>? {
  io.read(path) catch _ { return none }
}

// Returns none if the file is unreadable or damaged, or belongs to another history.
fn Store.saved_checkpoint(self, number: Size) -> Sheet? {
  file = try read_if_possible(@checkpoint_path(number))
  checkpoint = try bytes.try_decode<Checkpoint>(try verified(file))
  if checkpoint.log_checksum == @checksums[number] { checkpoint.sheet } else { none }
}

// Each saved checkpoint that has been accepted so far had the sheet that a full replay gives.
spec fn checkpoints_are_right(past: History) -> Bool {
  every Store.saved_checkpoint(_, number) returned found {
    if found is some(saved) { saved == past.real_after(number) }
  }
}

// The real budget as it was after statement `number`. One that's kept from call to call saves going
// back over the same statements when checkpoints need repair.
pub type Position { number: Size, pub readonly sheet: Sheet }

pub spec fn Position.is_in(self, past: History) -> Bool { @sheet == past.real_after(@number) }

pub fn Store.start(self) -> Position {
  claim result.is_in(@history)

  Position { number: 0, sheet: @history.opening }
}

// Moves to just after statement `number`, by way of the latest good checkpoint if that's nearer.
pub fn Store.seek(self, edit position: Position, number: Size) {
  require number <= @history.entries.size
  claim if succeeds and (old position).is_in(@history) and checkpoints_are_right(@history) {
    position.number == number and position.is_in(@history)
  }

  if number < position.number { position = @start() }
  var checkpoint = @history.checkpoint_for(number)
  while checkpoint > position.number {
    if take @saved_checkpoint(checkpoint) is some(sheet) {
      position = Position { number: checkpoint, sheet }
      break
    }

    Log.line("retake: checkpoint {checkpoint} needs repair, so the log is used instead")
    checkpoint -= @history.interval
  }

  @history.roll_forward(edit position.sheet, position.number, number)
  position.number = number
}

// Returns the real budget as it was after statement `number`.
pub fn Store.sheet_after(self, number: Size) -> Sheet {
  require number <= @history.entries.size
  claim if succeeds and checkpoints_are_right(@history) { result == @history.real_after(number) }

  var position = @start()
  @seek(edit position, number)
  position.sheet
}

// ## Writing

fn Store.save_checkpoint(self, number: Size, sheet: Sheet) {
  // A folder may be someone's own, so it's never removed.
  claim before io.remove(removed, _) {
    last file_details.metadata(removed, _) returned some(seen) and seen.kind is not :folder
  }

  // A save would refuse a link or a pipe, and would keep an unreadable file's permissions.
  path = @checkpoint_path(number)
  if file_details.metadata(path, follow: false) is some(found) and found.kind is not :folder {
    if found.kind is not :file or read_if_possible(path) is none { io.remove(path) }
  }

  checkpoint = Checkpoint { log_checksum: @checksums[number], sheet }
  io.save(path, with_checksum(bytes.encode(checkpoint)))
}

fn warn_not_replaced(checkpoint: Size, cause: io.Error) {
  Log.line("retake: checkpoint-{checkpoint} can't be replaced: {cause}")
}

pub data Repairs { rebuilt: Size = 0, not_replaced: Size = 0 }

// Makes each missing or damaged checkpoint again from the log, and names any that it can't replace.
// It needs no lock, since a writer only saves checkpoints that are past the head.
pub fn Store.repair(self) -> Repairs {
  // It saves only what a full replay gives.
  claim before Store.save_checkpoint(_, number, saved) {
    if checkpoints_are_right(@history) { saved == @history.real_after(number) }
  }

  var sheet = copy @history.opening, repairs = Repairs {}
  for number in @history.interval..=@history.entries.size by @history.interval {
    invariant if checkpoints_are_right(@history) {
      sheet == @history.real_after(number - @history.interval)
    }

    if take @saved_checkpoint(number) is some(saved) {
      sheet = saved
    } else {
      @history.roll_forward(edit sheet, number - @history.interval, number)
      @save_checkpoint(number, sheet) catch e {
        warn_not_replaced(number, e)
        repairs.not_replaced += 1
        continue
      }

      repairs.rebuilt += 1
    }
  }

  repairs
}
