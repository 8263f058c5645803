// One table of the index: a log, and a cuckoo table that says where each chunk's last record in
// that log is.

import bitset { BitSet }
import ./chunk_log { Capacity, ChunkId, ChunkLog, Location, ReadMeter, Record }
import ./cuckoo { Probe }
import ./rows { Entry, Rows, Slot }

pub type Table {
  entries: Rows,
  pub readonly log: ChunkLog,

  // How many of the records that are still needed have a location, and how many are deletions.
  pub readonly chunk_count: Int = 0,
  pub readonly deletion_count: Int = 0,

  // Whether a merge has dropped an older record since the deletions were last checked. Until then,
  // each one that isn't retired still hides a record.
  pub may_have_needless_deletions: Bool = false,
}

// A chunk's last record in a table. It has no location if it's a deletion.
pub data Hit { slot: Slot, position: u32, location: Location? }

pub fn Table.new(capacity: Capacity) -> Table {
  Table { entries: Rows.new(capacity), log: ChunkLog.new(capacity) }
}

pub fn Table.starting_with(capacity: Capacity, record: Record, hash: u64) -> Table {
  tested claim result.log.size() == 1 and result.log.has(record)

  var table = Table.new(capacity)
  if not table.append(record, hash, none) { panic("an empty table has room for a record") }
  table
}

pub inline fn Table.prefetch(self, hash: u64) {
  cuckoo.prefetch(@entries, Probe.new(hash, @entries))
}

pub inline fn Table.find(self, id: ChunkId, hash: u64, edit meter: ReadMeter) -> Hit? {
  // A matching tag is never trusted: a hit is a record with the full identifier.
  claim if result is some(hit) { @holds(hit.position, id, hit.location) }

  var found: u32 = 0, location: Location? = none
  slot = try cuckoo.find(@entries, Probe.new(hash, @entries), candidate => {
    position = @entries.entry(candidate).position
    record = @log.read(position, edit meter)
    (found, location) = (position, record.location)
    record.id == id
  })

  Hit { slot, position: found, location }
}

// Appends a record, and returns false if the table is full. If the table has the chunk already,
// `slot` is its entry, which is reused.
pub fn Table.append(edit self, record: Record, hash: u64, slot: Slot?) -> Bool {
  // However many entries it displaces, it doesn't read the log.
  claim ChunkLog.read never called

  claim if not result { identical(self, old self) }
  tested claim if result { @log.has(record) and @log.keeps_all_of((old self).log) }

  if @log.is_full() { return false }
  entry = Entry { position: @log.position_for(record), is_retired: false }
  if slot is some(existing) {
    @entries.set_entry(existing, entry)
  } else if not cuckoo.insert(edit @entries, 0, Probe.new(hash, @entries), entry) {
    return false
  }

  @log.append(record)
  if record.location is none { @deletion_count += 1 } else { @chunk_count += 1 }
  true
}

// Notes that a record is no longer needed, if that wasn't known. Its log stays as it is.
pub fn Table.retire(edit self, slot: Slot, is_deletion: Bool) {
  claim identical(@log, (old self).log)

  entry = @entries.entry(slot)
  if entry.is_retired { return }
  @entries.set_entry(slot, Entry { ..entry, is_retired: true })
  if is_deletion { @deletion_count -= 1 } else { @chunk_count -= 1 }
}

pub fn Table.needed_positions(self) -> BitSet { @entries.needed_positions(0, @log.capacity) }

// `needed` has all of the needed positions but those of some deletions, which are retired.
pub fn Table.retire_deletions(edit self, needed: BitSet) {
  @entries.retire_all_but(0, needed)
  @deletion_count = needed.count() - @chunk_count
}

pub fn Table.needed_count(self) -> Int { @chunk_count + @deletion_count }

// The memory that it takes apart from its log.
pub fn Table.byte_count(self) -> Int { @entries.byte_count() }

pub spec fn Table.holds(self, position: u32, id: ChunkId, location: Location?) -> Bool {
  @log.record_at(position) == Record { id, location }
}
