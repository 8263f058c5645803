// Locates backup chunks by their 32-byte identifiers, with about 6.4 bytes of memory to a record.
//
// The identifiers are in append-only logs, which simulate a disk. Each log has a cuckoo table of
// short tags and log positions, and a lookup reads the log only where a tag matches.

pub module

import ./index/chunk_log { ChunkLog, ReadMeter, Record }
import ./index/chunk_table { Hit, Table }
import ./index/id_hash { IdHasher }
import ./index/merge { merge_sparse }
import ./index/rows { Slot }

// A chunk's 32-byte identifier, such as its SHA-256 or BLAKE3 digest.
pub type ChunkId = chunk_log.ChunkId

// Where a chunk's bytes are: `Location { container, offset, length }`.
pub type Location = chunk_log.Location

// How many records a table takes before it's sealed, from 1 to 2^32.
pub type TableCapacity = chunk_log.Capacity

// The tables go from oldest to newest. The last is open, and the rest are sealed.
pub type Locator {
  hasher: IdHasher,
  table_capacity: TableCapacity,
  tables: List<Table>,
  meter: ReadMeter,
} where tables.size > 0

pub data Stats {
  chunks: Int,       // How many chunks `get` would find.
  tables: Int,       // This includes the open one.
  index_bytes: Int,  // The tables' memory. The logs stand for a disk, and aren't counted.
  log_records: Int,  // This includes deletions, and records that newer ones have replaced.
  log_reads: Int,    // How many records have been read so far, for any reason.
}

// A chunk's newest record, and the table that has it.
data Newest { table_index: Int, hit: Hit }

// A lookup may search every table, so choose a capacity that gives you tens of them at most. Each
// takes its memory when it's opened. Use a random seed if other people supply the chunks.
pub fn Locator.new(table_capacity: TableCapacity, seed: u64) -> Locator {
  Locator {
    hasher: IdHasher.new(seed),
    table_capacity,
    tables: [Table.new(table_capacity)],
    meter: ReadMeter.new(),
  }
}

// Returns where a chunk is, or none if it was never stored or has been removed. It edits only the
// count of log reads.
pub fn Locator.get(edit self, id: ChunkId) -> Location? {
  claim if result is not none {
    any table in @tables { table.log.has(Record { id, location: result }) }
  }

  claim identical(@tables, old @tables)

  newest = try find_newest(@tables, id, @hasher.hash(id), edit @meter)
  newest.hit.location
}

// Starts loading the tags that a call about this chunk will compare. When you go through a list,
// call it about eight chunks ahead. It's only a hint, and doesn't read the log.
pub fn Locator.prefetch(self, id: ChunkId) {
  hash = @hasher.hash(id)
  for table in @tables { table.prefetch(hash) }
}

// Records where a chunk is, and returns where it was before.
pub fn Locator.put(edit self, id: ChunkId, location: Location) -> ignorable Location? {
  hash = @hasher.hash(id)
  previous = find_newest(@tables, id, hash, edit @meter)
  @write(Record { id, location }, hash, previous)
  previous?.hit.location
}

// Records that a chunk is gone, and returns where it was. If it isn't there, nothing is written.
pub fn Locator.remove(edit self, id: ChunkId) -> ignorable Location? {
  hash = @hasher.hash(id)
  previous = try find_newest(@tables, id, hash, edit @meter)
  location = try previous.hit.location
  @write(Record { id, location: none }, hash, previous)

  // A deletion is only needed to hide a record in an older table. That's cheap to look for now,
  // while the buckets are in the cache, and saves a merge from checking.
  open = @tables.size - 1
  if previous.table_index == open and find_newest(@tables[..open], id, hash, edit @meter) is none {
    @tables[open].retire(previous.hit.slot, is_deletion: true)
  }

  location
}

// Merges the sealed tables that need at most half of a table's capacity, and frees their memory and
// their logs. It changes no answer of `get`.
pub fn Locator.merge_sparse_tables(edit self) {
  var open = @tables.remove(@tables.size - 1)
  @tables =
    merge_sparse(replace(edit @tables, []), edit open, @table_capacity, @hasher, edit @meter)
  @tables.push(open)
}

pub fn Locator.stats(self) -> Stats {
  Stats {
    chunks: @tables.sum(table => table.chunk_count),
    tables: @tables.size,
    index_bytes: @tables.sum(table => table.byte_count()),
    log_records: @tables.sum(table => table.log.size()),
    log_reads: @meter.count,
  }
}

// Appends a record to the open table. If that's full, it's sealed and a new one takes the record.
fn Locator.write(edit self, record: Record, hash: u64, previous: Newest?) {
  claim ChunkLog.read never called

  // The record goes in the newest log, and every earlier one stays where it was.
  tested claim @tables[@tables.size - 1].log.has(record)
  tested claim every i, table in old @tables { @tables[i].log.keeps_all_of(table.log) }

  open = @tables.size - 1
  var slot: Slot? = none
  if previous is some(Newest { table_index, hit }) {
    @tables[table_index].retire(hit.slot, hit.location is none)
    if table_index == open { slot = hit.slot }
  }

  if @tables[open].append(record, hash, slot) { return }
  @tables.push(Table.starting_with(@table_capacity, record, hash))
}

// Searches from the newest table back, and stops at the first record, even if it's a deletion.
fn find_newest(tables: [Table], id: ChunkId, hash: u64, edit meter: ReadMeter) -> Newest? {
  claim if result is some(newest) {
    0 <= newest.table_index < tables.size
      and tables[newest.table_index].holds(newest.hit.position, id, newest.hit.location)
  }

  for table in reverse tables { table.prefetch(hash) }
  for table_index, table in reverse tables {
    if table.find(id, hash, edit meter) is some(hit) { return Newest { table_index, hit } }
  }

  none
}
