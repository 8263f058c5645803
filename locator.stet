// Locates backup chunks by their 32-byte identifiers, with 5 or 6 bytes of memory to a record.
//
// The identifiers are in append-only logs, which simulate a disk. Each log has a cuckoo table of
// short tags and log positions, and a lookup reads the log only where a tag matches. The caller can
// keep the logs in files, with `save` and `reopen`.

pub module

part saving, reopening, proofs/locator

import cpu/simd512
import ./index/bank { Bank, Hit, keeps_chunk }
import ./index/building { add_to_last }
import ./index/chunk_log { ChunkLog, ReadMeter, Record }
import ./index/cuckoo { Probe }
import ./index/folder { CheckedLog, last_save }
import ./index/history { deletion_of, is_gone, needs_only_newest, replay_onto, replayed }
import ./index/id_hash { IdHasher }
import ./index/log_file { record_count, record_in, records_in }
import ./index/manifest { SavedLog }
import ./index/merge { merge_sparse }
import ./index/rows { Slot }
import ./index/save_plan { OwnSaves, SavePlan }
import ./index/shrunk { Shrunk, are_lone_tables, copies }
import ./index/survey { Choice, choose_stalest }

// A chunk's 32-byte identifier, such as its SHA-256 or BLAKE3 digest.
pub type ChunkId = chunk_log.ChunkId

// Where a chunk's bytes are: `Location { container, offset, length }`.
pub type Location = chunk_log.Location

// How many records a table takes before it's sealed, from 1 to 2^32.
pub type TableCapacity = chunk_log.Capacity

// The most full-sized tables that one merge may take.
pub type MergeLimit = Int where it >= 1

// One change to a numbered file:
// - `:append(number, bytes)` adds to its end, and creates it if it's new.
// - `:delete(number)` deletes it.
// - `:cut(number, size)` keeps its first `size` bytes, and drops what an interrupted save added.
pub type SaveStep = save_plan.Step

// One of the files that the steps have made: `SavedFile { number, bytes }`.
pub type SavedFile = folder.File

// Why the files can't be reopened:
// - `:wrong_capacity(saved)` gives the capacity that they were saved with.
// - `:damaged(number)` gives a file that isn't as it was saved.
// - `:missing(number)` gives a file that's gone. If that's the manifest, its number isn't known.
pub type ReopenError = folder.ReopenError

// Why a save is refused:
// - `:other_save` if the files don't hold the save that this index last made or was reopened from.
//   An index that has done neither needs there to be no files.
// - `:foreign(number)` gives a file that no save could have left, and so mustn't be deleted.
// - `:damaged(number)` and `:missing(number)` give a log of that save that's too short, or gone.
pub type SaveError = save_plan.SaveError

// The full-sized tables are in `main`. The last of them is open, and every other table is sealed.
pub type Locator {
  hasher: IdHasher,
  main: Bank,
  shrunk: Shrunk,
  meter: ReadMeter,
  own_saves: OwnSaves,

  // The map that it stands for, which is only for the claims and takes no memory.
  pub readonly chunks: ProofOnly<SpecMap<ChunkId, Location>>,
}
  claim @main.hasher == @hasher and @main.tables.size > 0
  claim are_lone_tables(@shrunk.banks, @hasher)
  claim needs_just(@main, @shrunk, @chunks)
  claim retires_only_deletions(@main, @shrunk)
  claim 0 <= @shrunk.older_count < @main.tables.size and needs_only_newest(@main, @shrunk)
  claim hides_removed(@main, @shrunk, @chunks)

pub data Stats {
  chunks: Int,       // How many chunks `get` would find.
  tables: Int,       // This includes the open one.
  index_bytes: Int,  // The tables' memory. The logs stand for a disk, and aren't counted.
  log_records: Int,  // This includes deletions, and records that newer ones have replaced.
  log_reads: Int,    // How many records have been read so far, for any reason.
}

// A chunk's newest record, and which of the shrunk tables has it, if one does.
data Newest { hit: Hit, shrunk_index: Int? }

// A lookup may search every table, so choose a capacity that gives you tens of them at most. Each
// takes its memory when it's opened. Use a random seed if other people supply the chunks.
pub fn Locator.new(table_capacity: TableCapacity, seed: u64) -> Locator {
  claim result.chunks.is_empty() and identical(result.chunks, SpecMap<ChunkId, Location>())

  hasher = IdHasher.new(seed)
  main = Bank.new(table_capacity, hasher)
  Locator {
    hasher,
    main,
    shrunk: Shrunk {},
    meter: ReadMeter.new(),
    own_saves: OwnSaves.new(last_seen: none),
    chunks: proof_only(SpecMap<ChunkId, Location>()),
  }
}

// Returns where a chunk is, or none if it was never stored or has been removed. It edits only the
// count of log reads.
pub simd fn Locator.get(edit self, id: ChunkId) -> Location? {
  claim result == @chunks.get(id)
  claim if result is not none { @has(Record { id, location: result }) }
  claim @is_same_index(old self)

  simd512.enable()
  proof newest_has_the_answer(self, id)
  glance = @main.glance(id, @main.probe(@hasher.hash(id)), edit @meter)

  // Without these two steps, the proof takes a long search.
  prove if glance is :found(slot, position, location) {
    (old self).is_newest(Newest { hit: Hit { slot, position, location }, shrunk_index: none }, id)
  }

  prove if glance is :absent { is_absent_from(@main, id) }

  // This repeats the match in `find_newest`, but builds no `Newest`. Calling that instead made a
  // lookup of an absent chunk at least 7% slower, in a build without AVX-512.
  match glance {
    :found(_, _, location) => location
    :absent if @shrunk.banks.is_empty() => none
    :absent => @search_shrunk(id)?.hit.location
    :unsure(rejected) => @search(id, rejected)?.hit.location
  }
}

// Starts loading the rows that a call about this chunk will search. When you go through a list,
// call it about eight chunks ahead. It's only a hint, and doesn't read the log.
pub fn Locator.prefetch(self, id: ChunkId) {
  hash = @hasher.hash(id)
  @main.prefetch(hash)
  for bank in @shrunk.banks { bank.prefetch(hash) }
}

// Records where a chunk is, and returns where it was before.
pub simd fn Locator.put(edit self, id: ChunkId, location: Location) -> ignorable Location? {
  claim result == (old @chunks).get(id) and @chunks == (old @chunks).with_entry(id, location)
  claim @adds_only(Record { id, location }, old self)
  claim if result is not none { (old self).has(Record { id, location: result }) }

  simd512.enable()
  probe = @main.probe(@hasher.hash(id))
  previous = @find_newest(id, probe)
  @write(Record { id, location }, probe, previous)
  previous?.hit.location
}

// Records that a chunk is gone, and returns where it was. If it isn't there, nothing is written.
pub simd fn Locator.remove(edit self, id: ChunkId) -> ignorable Location? {
  claim result == (old @chunks).get(id) and @chunks == (old @chunks).without(id)
  claim if result is none {
    @is_same_index(old self)
  } else {
    @adds_only(Record { id, location: none }, old self)
      and (old self).has(Record { id, location: result })
  }

  simd512.enable()
  probe = @main.probe(@hasher.hash(id))
  previous = try @find_newest(id, probe)
  location = try previous.hit.location
  @write(Record { id, location: none }, probe, previous)

  // A deletion is only needed to hide a record in an older table. That's cheap to look for now,
  // while the rows are in the cache, and saves a merge from checking.
  if @is_in_open_table(previous) and not @is_in_sealed_table(id) {
    proof bank.entry_is_counted(@main, previous.hit.slot)
    proof history.lone_deletion_is_gone(@main, @shrunk, id)
    spec written = @main
    @main.retire(previous.hit.slot, is_deletion: true)
    proof history.thinning_keeps_order(@main, @shrunk, written, @shrunk)
  }

  location
}

// Merges the sparse tables, and frees their memory and their logs. Those are the sealed ones that
// need at most half of a table's capacity, and more if that's what it takes to leave at most 4
// records for each chunk, plus two tables' worth. It changes no answer of `get`.
pub fn Locator.merge_sparse_tables(edit self) {
  claim identical(@chunks, old @chunks) and merge.keeps_open_table(@main, old @main)

  @merge_tables(:all_sparse)
}

// Merges up to `limit` of the full-sized tables that `merge_sparse_tables` would, along with any
// that an earlier merge shrank. It begins with those that have the most locations of chunks that
// have since been put again or removed, and with the older on a tie. The others keep their logs and
// files.
pub fn Locator.merge_stalest_tables(edit self, limit: MergeLimit) {
  claim identical(@chunks, old @chunks) and merge.keeps_open_table(@main, old @main)

  // No more full-sized tables than the limit lose their logs.
  claim any taken: List<Int> {
    taken.size <= limit and merge.keeps_logs_except(taken, @main, old @main)
  }

  chosen = choose_stalest(@main, @shrunk, limit, @hasher, edit @meter)
  @merge_tables(:only(chosen))
}

fn Locator.merge_tables(edit self, choice: Choice) {
  claim identical(@chunks, old @chunks) and merge.keeps_open_table(@main, old @main)
  claim if choice is :only(chosen) { merge.keeps_logs_except(chosen, @main, old @main) }

  merge_sparse(edit @main, edit @shrunk, choice, @hasher, edit @meter)
  proof merge_keeps_order(old self, @main, @shrunk)
  proof merge_keeps_hiding(old self, @main, @shrunk)
}

pub fn Locator.stats(self) -> Stats {
  Stats {
    chunks: @total(bank => bank.tables.sum(table => table.chunk_count)),
    tables: @total(bank => bank.tables.size),
    index_bytes: @total(bank => bank.byte_count()),
    log_records: @total(bank => bank.tables.sum(table => table.log.size())),
    log_reads: @meter.count,
  }
}

fn Locator.total(self, amount: fn(Bank) -> Int) -> Int { amount(@main) + @shrunk.banks.sum(amount) }

// Appends a record to the open table. If that's full, it's sealed and a new one takes the record.
inline fn Locator.write(edit self, record: Record, probe: Probe, previous: Newest?) {
  proved require probe == @main.probe_of(record.id) and @is_newest(previous, record.id)
  claim @main.latest_in(@main.last_table(), record.id) == record
  claim ChunkLog.read never called and ChunkLog.read_if never called
  claim identical(@chunks, replayed(old @chunks, record)) and @adds_only(record, old self)
  claim if previous is some(newest) and @is_in_open_table(newest) {
    @main.record_in(newest.hit.slot) == record
      and @main.entry_in(newest.hit.slot)?.is_retired == false
  }

  var existing: Slot? = none
  if previous is some(newest) and @is_in_open_table(newest) { existing = newest.hit.slot }
  retire_chunk(edit @main, edit @shrunk, record.id, previous, proof_only(self))

  // Of the chunk's entries, only `existing` can be in the open table.
  spec reused = if existing is some(slot) { @main.entry_in(slot)?.position } else { none }
  prove every position: u32 {
    position == reused
      or (@main.retired_in_last(position)?.id != record.id
        and @main.retired_in_last(position) == (old @main).retired_in_last(position))
  }

  spec retired = @main
  if not @main.append(record, probe, existing) { @main.start_table(record, probe) }
  proof history.writing_keeps_order(@main, @shrunk, retired, record)
  proof history.writing_keeps_gone(@main, @shrunk, retired, record)
  @chunks = proof_only(replayed(@chunks, record))
}

// Retires a chunk's newest record, if it has one, since another is about to be written. Until then
// the index doesn't keep its claims, so this takes its tables, and `before` is how it was.
inline fn retire_chunk(
  edit main: Bank,
  edit shrunk: Shrunk,
  id: ChunkId,
  found: Newest?,
  before: ProofOnly<Locator>,
) {
  proved require identical(main, before.main) and identical(shrunk, before.shrunk)
  proved require before.is_newest(found, id)

  // None of the chunk's records is needed now.
  claim every each: Record {
    copies(main, shrunk, each) == if each.id == id { 0 } else { copies(old main, old shrunk, each) }
  }

  proof if found is none { absent_has_no_copies(before, id) }
  if found is some(newest) {
    proof newest_is_counted(before, newest, id)
    if newest.shrunk_index is some(index) {
      shrunk.banks[index].retire(newest.hit.slot, newest.hit.location is none)
    } else {
      main.retire(newest.hit.slot, newest.hit.location is none)
    }
  }

  proof history.thinning_keeps_order(main, shrunk, old main, old shrunk)
}

inline fn Locator.find_newest(edit self, id: ChunkId, probe: Probe) -> Newest? {
  proved require probe == @main.probe_of(id)
  claim @is_newest(result, id) and result?.hit.location == @chunks.get(id)
  claim @is_same_index(old self)

  proof newest_has_the_answer(self, id)
  match @main.glance(id, probe, edit @meter) {
    :found(slot, position, location) => Newest {
      hit: Hit { slot, position, location },
      shrunk_index: none,
    }
    :absent if @shrunk.banks.is_empty() => none
    :absent => @search_shrunk(id)
    :unsure(rejected) => @search(id, rejected)
  }
}

// Every record but a chunk's newest is retired, so the banks can be searched in any order. A
// retired deletion in the open table is found too, so that the chunk's next record reuses its slot.
simd fn Locator.search(edit self, id: ChunkId, rejected: Slot?) -> Newest? {
  proved require @main.is_other_chunk(rejected, id)
  claim @is_newest(result, id)
  claim @is_same_index(old self)

  simd512.enable()
  open = @main.last_table()
  probe = @main.probe(@hasher.hash(id))
  found = @main.find(
    id,
    probe,
    edit @meter,
    (table, is_retired) => not is_retired or table == open,
    rejected,
  )
  if found is some(hit) { return Newest { hit, shrunk_index: none } }
  @search_shrunk(id)
}

simd fn Locator.search_shrunk(edit self, id: ChunkId) -> Newest? {
  proved require is_absent_from(@main, id)
  claim @is_newest(result, id)
  claim @is_same_index(old self)

  simd512.enable()
  hash = @hasher.hash(id)
  for index, bank in @shrunk.banks {
    invariant every searched in @shrunk.banks[..index] { searched.needs_none_of(id) }

    if bank.find(id, bank.probe(hash), edit @meter, (_, is_retired) => not is_retired)
        is some(hit) {
      return Newest { hit, shrunk_index: index }
    }
  }

  none
}

inline fn Locator.is_in_open_table(self, newest: Newest) -> Bool {
  newest.shrunk_index is none and newest.hit.slot.table() == @main.last_table()
}

// Whether a sealed table that a merge may keep has any record of a chunk, even one that's retired.
// The shrunk tables don't count, since every merge drops their retired records.
fn Locator.is_in_sealed_table(edit self, id: ChunkId) -> Bool {
  claim @is_same_index(old self)
  claim result or every table in 0..@main.last_table() { @main.latest_in(table, id) is none }

  proof bank.no_entry_no_record(@main, id)
  open = @main.last_table()
  @main.find(id, @main.probe(@hasher.hash(id)), edit @meter, (table, _) => table < open) is not none
}

// The logs alone give the right answers, after any calls: replaying them from the oldest record on
// loses no chunk, leaves none at an old location, and brings back none that was removed.
pub proof fn logs_give_the_chunks(index: Locator) {
  claim every id: ChunkId {
    history.replay(history.all_records(index.main, index.shrunk)).get(id) == index.chunks.get(id)
  } by {
    last_record_has_the_answer(index, id)
    history.replay_takes_last(history.all_records(index.main, index.shrunk), id)
  }
}

// Whether one of the logs has this record.
spec fn Locator.has(self, record: Record) -> Bool {
  @main.has(record) or any bank in @shrunk.banks { bank.has(record) }
}

// The needed records with a location are just the map's entries, once each. A chunk that isn't in
// the map may have one needed deletion.
spec fn needs_just(main: Bank, shrunk: Shrunk, chunks: SpecMap<ChunkId, Location>) -> Bool {
  every record: Record {
    keeps_chunk(record, Int(chunks.get(record.id) == record.location), copies(main, shrunk, record))
  }
}

// A chunk that isn't in the map has a deletion that's needed, unless it has nothing to hide.
spec fn hides_removed(main: Bank, shrunk: Shrunk, chunks: SpecMap<ChunkId, Location>) -> Bool {
  every id: ChunkId {
    chunks.has(id) or copies(main, shrunk, deletion_of(id)) > 0 or is_gone(main, shrunk, id)
  }
}

// A retired entry in the open table is a deletion, and is the only entry of its chunk that a search
// accepts.
spec fn retires_only_deletions(main: Bank, shrunk: Shrunk) -> Bool {
  every position: u32 {
    if main.retired_in_last(position) is some(deletion) {
      deletion.location is none
        and (every record: Record {
          record.id != deletion.id or copies(main, shrunk, record) == 0
        })
        and every other: u32 {
          other == position or main.retired_in_last(other)?.id != deletion.id
        }
    }
  }
}

// What a search has to return: an entry for a record with the full identifier, which is needed or
// is in the open table. It may return none only if there's no such entry.
spec fn Locator.is_newest(self, found: Newest?, id: ChunkId) -> Bool {
  newest = found
    else return is_absent_from(@main, id) and every bank in @shrunk.banks { bank.needs_none_of(id) }
  bank = (if newest.shrunk_index is some(index) { @shrunk.banks.get(index) } else { some(@main) })
    else return false
  bank.holds(newest.hit, id)
    and (bank.entry_in(newest.hit.slot)?.is_retired == false or @is_in_open_table(newest))
}

spec fn is_absent_from(main: Bank, id: ChunkId) -> Bool {
  main.needs_none_of(id) and every position: u32 { main.retired_in_last(position)?.id != id }
}

// Nothing has changed but the count of reads.
spec fn Locator.is_same_index(self, earlier: Locator) -> Bool {
  identical(self, Locator { ..earlier, meter: @meter })
}

// The logs are as they were, but for one record, which is the newest of all.
spec fn Locator.adds_only(self, record: Record, earlier: Locator) -> Bool {
  @main.adds_only(record, earlier.main)
    and @shrunk.banks.size == earlier.shrunk.banks.size
    and every index, bank in earlier.shrunk.banks { @shrunk.banks[index].has_same_logs(bank) }
}
