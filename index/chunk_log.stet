// The simulated disk: an append-only log, which is the only place where identifiers are kept.
//
// A deletion is just an identifier, so deletions are kept apart from the longer records. Those take
// the positions from 0 up, and deletions take them from the last one down.

import bitset { BitSet }
import ./packed_records { PackedRecords }

pub type ChunkId = packed_records.ChunkId
pub type Location = packed_records.Location

// A position has at most 32 bits, which limits how many records one log can take.
pub type Capacity = Int where 1 <= it <= 1 << 32

// A record with no location is a deletion.
pub data Record { id: ChunkId, location: Location? }

// Counts what would be a disk's work. No record can be read without one.
pub type ReadMeter { pub readonly count: Int }

pub fn ReadMeter.new() -> ReadMeter { ReadMeter { count: 0 } }

pub type ChunkLog {
  // This counts records, so a chunk that's written twice uses two.
  pub readonly capacity: Capacity,
  chunks: PackedRecords = PackedRecords.new(),
  deletions: List<ChunkId> = [],

  // It has n if the record that came after n others is a deletion.
  deletion_turns: BitSet = BitSet.new(),
} where chunks.size + deletions.size <= capacity
  // Records are only ever added.
  claim every method { @keeps_all_of(old self) }

pub fn ChunkLog.new(capacity: Capacity) -> ChunkLog { ChunkLog { capacity } }

pub inline fn ChunkLog.size(self) -> Int { @chunks.size + @deletions.size }

pub inline fn ChunkLog.is_full(self) -> Bool { @size() >= @capacity }

// Where `append` would put this record.
pub inline fn ChunkLog.position_for(self, record: Record) -> u32 {
  require not @is_full()
  claim @record_at(result) is none

  u32(if record.location is none { @capacity - 1 - @deletions.size } else { @chunks.size })
}

pub inline fn ChunkLog.append(edit self, record: Record) {
  require not @is_full()

  // The record reads back, and every earlier one stays where it was.
  claim @record_at((old self).position_for(record)) == record
  claim @keeps_all_of(old self) and @size() == (old self).size() + 1

  if record.location is some(location) {
    @chunks.push(record.id, location)
  } else {
    @deletion_turns.add(@size())
    @deletions.push(record.id)
  }
}

pub inline fn ChunkLog.read(self, position: u32, edit meter: ReadMeter) -> Record {
  claim @record_at(position) == result

  meter.count += 1
  if position >= @chunks.size {
    return Record { id: @deletions[@capacity - 1 - position], location: none }
  }

  (id, location) = @chunks.item(position)
  Record { id, location }
}

// Whether there's a record at this position, and it isn't a deletion.
pub inline fn ChunkLog.has_chunk_at(self, position: u64) -> Bool { position < u64(@chunks.size) }

// Reads a record that isn't a deletion, and returns its location if it has this identifier.
pub inline fn ChunkLog.read_if(
  self,
  position: u32,
  id: ChunkId,
  edit meter: ReadMeter,
) -> Location? {
  require @has_chunk_at(position)
  claim if result is not none { @record_at(position) == Record { id, location: result } }

  meter.count += 1
  @chunks.location_if(position, id)
}

// Visits the records' positions, from the oldest to the newest.
pub inline fn ChunkLog.each_position(self, visit: fn(u32)) {
  var deletion_count = 0
  for turn in 0..@size() {
    is_deletion = @deletion_turns.has(turn)
    visit(u32(if is_deletion { @capacity - 1 - deletion_count } else { turn - deletion_count }))
    deletion_count += Int(is_deletion)
  }
}

pub fn ChunkLog.each_deletion(self, visit: fn(u32)) {
  for position in @capacity - @deletions.size..@capacity { visit(u32(position)) }
}

// What the log holds, for claims, which aren't charged for reading it.
pub spec fn ChunkLog.record_at(self, position: u32) -> Record? {
  if position < @chunks.size {
    (id, location) = @chunks.item(position)
    return Record { id, location }
  }

  Record { id: try @deletions.get(@capacity - 1 - position), location: none }
}

pub spec fn ChunkLog.has(self, record: Record) -> Bool {
  any position in 0..@capacity { @record_at(u32(position)) == record }
}

pub spec fn ChunkLog.keeps_all_of(self, earlier: ChunkLog) -> Bool {
  every position in 0..earlier.capacity {
    earlier.record_at(u32(position)) is none
      or @record_at(u32(position)) == earlier.record_at(u32(position))
  }
}
