// One table of the index: a log, and a cuckoo table that says where each chunk's last record in
// that log is.

import ./chunk_log { ChunkId, ChunkLog, Location, ReadMeter, Record }
import ./cuckoo { Capacity, Cuckoo, Slot }

// The capacity counts records, so a chunk that's written twice uses two. That bounds the log.
pub type Table { pub readonly capacity: Capacity, entries: Cuckoo, pub readonly log: ChunkLog }

// A chunk's last record in a table. It has no location if it's a deletion.
pub data Hit { slot: Slot, position: u32, location: Location? }

pub fn Table.new(capacity: Capacity) -> Table {
  Table { capacity, entries: Cuckoo.new(capacity), log: ChunkLog.new(capacity) }
}

pub fn Table.starting_with(capacity: Capacity, record: Record, hash: u64) -> Table {
  claim result.log.contents() == [record]

  var table = Table.new(capacity)
  if not table.append(record, hash, none) { panic("an empty table has room for a record") }
  table
}

pub inline fn Table.find(self, id: ChunkId, hash: u64, edit meter: ReadMeter) -> Hit? {
  // A matching tag is never trusted: a hit is a record with the full identifier.
  claim if result is some(hit) { @holds(hit.position, id, hit.location) }

  var found: u32 = 0, location: Location? = none
  slot = try @entries.find(hash, position => {
    record = @log.read(position, edit meter)
    (found, location) = (position, record.location)
    record.id == id
  })

  Hit { slot, position: found, location }
}

// Appends a record, and returns false if the table is full. If the table has the chunk already,
// `slot` is its entry, which is reused.
pub fn Table.append(edit self, record: Record, hash: u64, slot: Slot?) -> Bool {
  // However many entries it displaces, it doesn't read the log.
  claim ChunkLog.read never called

  claim if result {
    @log.contents() == (old self).log.contents() + [record]
  } else {
    identical(self, old self)
  }

  if @log.size() >= @capacity { return false }
  position = u32(@log.size())
  if slot is some(existing) {
    @entries.set_position(existing, position)
  } else if not @entries.insert(hash, position) {
    return false
  }

  @log.append(record)
  true
}

pub spec fn Table.holds(self, position: Int, id: ChunkId, location: Location?) -> Bool {
  0 <= position < @log.size() and @log.contents()[position] == Record { id, location }
}
