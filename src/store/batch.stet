// Adding statements to a budget.
part of store

// Statements that are recorded together or not at all. Other writers wait until it's dropped.
pub unique type Batch {
  log: io.Appender,
  pub readonly store: Store,
  today: Sheet,
  records: List<u8> = [],
}

spec fn Batch.is_right(self) -> Bool { @store.history.leads_to(@today) }

pub fn begin(folder: Path) -> Batch {
  // It builds on a head that was read after other writers were locked out.
  claim before open(_) { io.open_appender returned _ }
  claim if succeeds {
    last read_head returned head and result.store.ending.head.log_size == head.log_size
  }

  // It knows of each statement that was found past that head.
  claim if succeeds {
    last read_unsettled returned found and result.store.unsettled == found
  }

  claim if succeeds
      and result.store.history.is_faithful()
      and checkpoints_are_right(result.store.history) {
    result.is_right()
  }

  _ = read_head(folder)  // Otherwise the next line would put a log in a folder that has no budget.
  log = io.open_appender("{folder}/log")
  store = open(folder)
  today = store.sheet_after(store.history.entries.size)
  Batch { log, store, today }
}

// If this fails, drop the batch, since the refused statement's texts may have been given numbers.
pub fn Batch.add(edit self, source: Str) {
  // The survey that it logs, and any checkpoint that it saves, are those of a full replay.
  spec was_right = (old self).is_right()
  claim if was_right and succeeds { @is_right() }
  claim before Store.save_checkpoint(saver, number, saved) {
    if was_right { saved == saver.history.real_after(number) }
  }

  claim @store.unsettled == old @store.unsettled

  // The statement is read by today's rules, and its record says so.
  claim before bytes.encode<StatementRecord>(logged) {
    parser.parse(logged.source, _) returned _
      and last parser.read_in(logged.dialect, logged.source, _) returned _
      and logged.dialect == parser.current_dialect
  }

  @store.history.add(source, edit @today)
  number = @store.history.entries.size
  record = bytes.encode(record_of_last(@store.history, source))
  @store.checksums.push(crc.crc64(@store.checksums[number - 1], record))
  @records.extend(record)

  // Nobody reads a checkpoint that's past the head, and the next batch to get this far replaces it.
  if @store.history.checkpoint_for(number) != number { return }
  @store.save_checkpoint(number, @today) catch e {
    // Something that's stuck in its place would otherwise stop every batch from here on.
    is_stuck = e.reason is :is_folder | :denied and io.exists(@store.checkpoint_path(number))
    if not is_stuck { fail e }
    warn_not_replaced(number, e)
  }
}

pub fn Batch.commit(take self) {
  // The head never counts a record that isn't on the disk yet.
  claim before save_head(_, saved) {
    last io.Appender.add(_, (old self).records) returned _
      and last io.Appender.sync(synced) returned _
      and synced.size == saved.log_size
  }

  claim before io.Appender.sync(_) { io.Appender.add returned _ }
  claim if succeeds { io.save returned _ }

  // Only a batch that's committed gets a seal, and the earlier one never goes behind a new head.
  claim before Head.seal(sealed) {
    save_head(_, sealed) returned _
      or (sealed == (old self).store.ending.seal and save_head never called)
  }

  // Nothing that was committed is cut off, and the new head counts the whole batch.
  spec committed = (old self).store.ending.head.log_size
  claim before io.Appender.cut_to(_, size) { size >= committed }
  claim before save_head(_, saved) { saved.log_size == committed + (old self).records.size }

  // Unsettled statements are cut off only once their texts are saved, and the user has been told.
  spec unsettled = (old self).store.unsettled
  claim before io.Appender.cut_to(_, _) {
    if not unsettled.is_empty() {
      Stderr.write returned :done
        and any io.save_new(_, saved, _) returned _ { saved == (unsettled.join("\n") + "\n").bytes }
    }
  }

  if not @store.unsettled.is_empty() {
    @store.set_aside() catch e { fail NotSetAside { cause: e } }
  }

  log_checksum = @store.checksums[@store.history.entries.size]
  @store.ending.append(@store.folder, edit @log, @records, log_checksum)
}
