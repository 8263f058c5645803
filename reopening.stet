// Rebuilds an index by writing its saved records again, from the oldest on.
//
// With the same seed, each table gets the same insertions as before, and so ends up with the same
// slots. With another, a record may find no slot, and then its log is split there.

part of locator

const records_ahead = 8

// Returns the index as it was at the last finished save, or at an interrupted one after that.
// `files` are all that the saves' steps have left, in any order. With none, the index is empty.
pub fn Locator.reopen(table_capacity: TableCapacity, seed: u64, files: [SavedFile]) -> Locator
    fails ReopenError {
  claim if succeeds {
    result.chunks == history.replay(saved_records(last_save(table_capacity, files).logs))
  }

  saved = last_save(table_capacity, files)
  var index = Locator.new(table_capacity, seed)
  index.own_saves = OwnSaves.new(last_seen: saved.manifest)
  index.replay(saved.logs)
  index
}

fn Locator.replay(edit self, logs: [CheckedLog]) {
  // Whatever the seed, it ends up with just the chunks that the saved records leave.
  claim identical(@chunks, replay_onto(old @chunks, saved_records(logs)))

  var shrunk_left = logs.sum(log => if log.is_shrunk { log.file.record_count } else { 0 })
  for at, log in logs {
    invariant identical(@chunks, replay_onto(old @chunks, saved_records(logs[..at])))

    proof history.replay_in_two(old @chunks, saved_records(logs[..at]), records_in(log.bytes))
    @seal_if_used()
    if log.is_shrunk {
      @replay_shrunk(log, shrunk_left)
      shrunk_left -= log.file.record_count
    } else {
      @replay_full_sized(log)
    }
  }

  // The logs don't say which deletions still hide a record, so the next merge finds that out.
  for table in 0..@main.tables.size { @doubt_deletions(table) }
  @meter = ReadMeter.new()
}

fn Locator.seal_if_used(edit self) {
  claim @is_between_logs() and identical(@chunks, old @chunks)

  if @main.tables[@main.last_table()].log.size() > 0 { @main.open_table() }
  proof history.thinning_keeps_order(@main, @shrunk, old @main, @shrunk)
}

fn Locator.doubt_deletions(edit self, table: Int) {
  @main.doubt_deletions(table)
  proof history.thinning_keeps_order(@main, @shrunk, old @main, @shrunk)
}

// Fills the open table.
simd fn Locator.replay_full_sized(edit self, log: CheckedLog) {
  claim identical(@chunks, replay_onto(old @chunks, records_in(log.bytes)))

  simd512.enable()
  for turn in 0..record_count(log.bytes) {
    invariant identical(@chunks, replay_onto(old @chunks, records_in(log.bytes)[..turn]))

    @prefetch_ahead(log.bytes, turn)
    record = record_in(log.bytes, turn)
    probe = @main.probe(@hasher.hash(record.id))
    previous = @find_newest(record.id, probe)
    @write(record, probe, previous)
  }

  spec filled = @main
  @main.note_file(log.file)
  proof history.thinning_keeps_order(@main, @shrunk, filled, @shrunk)
}

// Adds a shrunk table just before the open one, which is still empty. As when a merge made it, it
// has room for the `left` records that are in it and in the newer shrunk tables.
simd fn Locator.replay_shrunk(edit self, log: CheckedLog, left: Int) {
  // A manifest whose shrunk logs aren't side by side has been refused.
  require @shrunk.banks.is_empty() or @shrunk.older_count == @main.last_table()
  proved require @is_between_logs()
  claim identical(@chunks, replay_onto(old @chunks, records_in(log.bytes)))

  simd512.enable()
  @shrunk.older_count = @main.last_table()
  proof history.placing_keeps_gone(@main, @shrunk, old @shrunk)
  spec placed = @shrunk
  @shrunk.banks.push(Bank.new(left, @hasher))
  proof history.thinning_keeps_order(@main, @shrunk, @main, placed)
  for turn in 0..record_count(log.bytes) {
    invariant identical(@chunks, replay_onto(old @chunks, records_in(log.bytes)[..turn]))

    @prefetch_ahead(log.bytes, turn)
    @write_shrunk(record_in(log.bytes, turn), left - turn)
  }

  spec filled = @shrunk
  @shrunk.banks[@shrunk.banks.size - 1].note_file(log.file)
  proof history.thinning_keeps_order(@main, @shrunk, @main, filled)
}

// Does what `write` does, but to the newest shrunk table.
inline fn Locator.write_shrunk(edit self, record: Record, left: Int) {
  proved require @is_between_logs() and @shrunk.older_count == @main.last_table()
  claim @is_between_logs() and @shrunk.older_count == @main.last_table()
  claim identical(@chunks, replayed(old @chunks, record))

  hash = @hasher.hash(record.id)
  previous = @find_newest(record.id, @main.probe(hash))
  retire_chunk(edit @main, edit @shrunk, record.id, previous, proof_only(self))
  spec retired = @shrunk
  add_to_last(edit @shrunk.banks, record, hash, left, @main.capacity, @hasher)
  proof history.writing_shrunk_keeps_order(@main, @shrunk, retired, record)
  proof history.writing_shrunk_keeps_gone(@main, @shrunk, retired, record)
  @chunks = proof_only(replayed(@chunks, record))
}

// Without this, reopening would be far slower than a caller's writes with `prefetch`.
inline fn Locator.prefetch_ahead(self, bytes: [u8], turn: Size) {
  if turn + records_ahead < record_count(bytes) {
    @prefetch(record_in(bytes, turn + records_ahead).id)
  }
}

spec fn Locator.is_between_logs(self) -> Bool {
  @main.tables[@main.tables.size - 1].log.size() == 0
}

spec fn saved_records(logs: [CheckedLog]) -> [Record] {
  last = logs.last() else return []
  saved_records(logs[..logs.size - 1]) + records_in(last.bytes)
}
