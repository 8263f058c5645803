// The simulated disk: an append-only log, which is the only place where identifiers are kept.
//
// A deletion is just an identifier, so deletions are kept apart from the longer records. Those take
// the positions from 0 up, and deletions take them from the last one down.

import bitset { BitSet }
import ./packed_records { PackedRecords }

pub type ChunkId = packed_records.ChunkId
pub type Location = packed_records.Location

// A position has at most 32 bits, which limits how many records one log can take.
pub type Capacity = Int where 1 <= it <= 1 << 32

// A record with no location is a deletion.
pub data Record { id: ChunkId, location: Location? }

// Counts what would be a disk's work. No record can be read without one.
pub type ReadMeter { pub readonly count: Int }

pub fn ReadMeter.new() -> ReadMeter { ReadMeter { count: 0 } }

pub type ChunkLog {
  // This counts records, so a chunk that's written twice uses two.
  pub readonly capacity: Capacity,
  chunks: PackedRecords = PackedRecords.new(),
  deletions: List<ChunkId> = [],

  // It has n if the record that came after n others is a deletion.
  deletion_turns: BitSet = BitSet.new(),
} where chunks.size + deletions.size <= capacity
  claim deletions_before(@deletion_turns, @chunks.size + @deletions.size) == @deletions.size
  claim every turn: Size {
    turn < @chunks.size + @deletions.size or not @deletion_turns.has(turn)
  }

  // Records are only ever added, and at the end.
  claim every method {
    @keeps_all_of(old self) and (old self).contents().is_prefix_of(@contents())
  }

pub fn ChunkLog.new(capacity: Capacity) -> ChunkLog {
  claim result.contents() == []
  claim every id: ChunkId { result.latest(id) is none }

  ChunkLog { capacity }
}

pub inline fn ChunkLog.size(self) -> Int { @chunks.size + @deletions.size }

// How many of its records aren't deletions.
pub fn ChunkLog.location_count(self) -> Int { @chunks.size }

pub inline fn ChunkLog.is_full(self) -> Bool { @size() >= @capacity }

// Where `append` would put this record.
pub inline fn ChunkLog.position_for(self, record: Record) -> u32 {
  require not @is_full()
  claim @record_at(result) is none

  u32(if record.location is none { @capacity - 1 - @deletions.size } else { @chunks.size })
}

pub inline fn ChunkLog.append(edit self, record: Record) {
  require not @is_full()

  // The record reads back, and every earlier one stays where it was.
  claim @record_at((old self).position_for(record)) == record
  claim @keeps_all_of(old self) and @size() == (old self).size() + 1
  claim @positions() == (old self).positions() + [(old self).position_for(record)]
  claim @contents() == (old self).contents() + [record]

  if record.location is some(location) {
    @chunks.push(record.id, location)
  } else {
    @deletion_turns.add(@size())
    @deletions.push(record.id)
  }

  proof earlier_turns_stay(old @deletion_turns, @deletion_turns, (old self).size())
}

pub inline fn ChunkLog.read(self, position: u32, edit meter: ReadMeter) -> Record {
  claim @record_at(position) == result

  meter.count += 1
  if position >= @chunks.size {
    return Record { id: @deletions[@capacity - 1 - position], location: none }
  }

  (id, location) = @chunks.item(position)
  Record { id, location }
}

// Whether there's a record at this position, and it isn't a deletion.
pub inline fn ChunkLog.has_chunk_at(self, position: u64) -> Bool { position < u64(@chunks.size) }

// Reads a record that isn't a deletion, and returns its location if it has this identifier.
pub inline fn ChunkLog.read_if(
  self,
  position: u32,
  id: ChunkId,
  edit meter: ReadMeter,
) -> Location? {
  require @has_chunk_at(position)
  claim if result is not none { @record_at(position) == Record { id, location: result } }
  claim (result is none) == (@record_at(position)?.id != id)

  meter.count += 1
  @chunks.location_if(position, id)
}

// Goes through the records' positions, from the oldest to the newest.
pub type Cursor {
  pub readonly log: read ChunkLog,
  pub readonly turn: Size = 0,
  deletion_count: Size = 0,
}
  claim @turn <= @log.size() and @deletion_count == deletions_before(@log.deletion_turns, @turn)

pub inline fn ChunkLog.in_order(self) -> Cursor {
  claim identical(result.log, self) and result.turn == 0

  Cursor { log: self }
}

// Skips the oldest records. It takes no time for those, since it counts back from the newest.
pub fn ChunkLog.in_order_from(self, first: Size) -> Cursor {
  require first <= @size()
  claim identical(result.log, self) and result.turn == first

  var deletion_count = @deletions.size
  for turn in reverse first..@size() { deletion_count -= Int(@deletion_turns.has(turn)) }

  Cursor { log: self, turn: first, deletion_count }
}

pub Cursor is Iterator {
  inline fn next(edit self) -> u32? {
    claim identical(@log, old @log) and @turn == old @turn + Int(result is not none)
    claim result == @log.positions().get(old @turn)

    if @turn == @log.size() { return none }
    is_deletion = @log.deletion_turns.has(@turn)
    position = if is_deletion {
      @log.capacity - 1 - @deletion_count
    } else {
      @turn - @deletion_count
    }

    @turn += 1
    @deletion_count += Int(is_deletion)
    u32(position)
  }
}

pub fn ChunkLog.each_deletion(self, visit: fn(u32)) {
  for position in @capacity - @deletions.size..@capacity { visit(u32(position)) }
}

// What the log holds, for claims, which aren't charged for reading it.
pub spec fn ChunkLog.record_at(self, position: u32) -> Record? {
  if position < @chunks.size {
    (id, location) = @chunks.item(position)
    return Record { id, location }
  }

  Record { id: try @deletions.get(@capacity - 1 - position), location: none }
}

// The records' positions, from the oldest to the newest.
pub spec fn ChunkLog.positions(self) -> [u32] {
  opaque

  claim result.size == @size()
  claim every position in result { @record_at(position) is not none }

  proof deletions_add_up(@deletion_turns, @size())

  range_list(0, @size()).map(turn => u32(position_of_turn(@deletion_turns, turn, @capacity)))
}

// The records, from the oldest to the newest.
pub spec fn ChunkLog.contents(self) -> [Record] {
  opaque

  claim result.size == @size()

  @positions().map(position => @record_at(position) else never)
}

// A chunk's newest record in this log.
pub spec fn ChunkLog.latest(self, id: ChunkId) -> Record? {
  opaque

  claim if result is some(record) { record.id == id and @size() > 0 }

  last_of(@contents(), id)
}

// Where that record is.
pub spec fn ChunkLog.latest_position(self, id: ChunkId) -> u32? {
  opaque

  claim if result is some(position) {
    @latest(id) is not none and @record_at(position) == @latest(id)
  } else {
    @latest(id) is none
  }

  @positions()[try last_turn_of(@contents(), id)]
}

pub spec fn last_of(records: [Record], id: ChunkId) -> Record? {
  records[try last_turn_of(records, id)]
}

spec fn last_turn_of(records: [Record], id: ChunkId) -> Int? {
  claim if result is some(turn) { 0 <= turn < records.size and records[turn].id == id }

  last = try records.last()
  if last.id == id { records.size - 1 } else { last_turn_of(records[..records.size - 1], id) }
}

pub proof fn last_of_joined(older: [Record], newer: [Record], id: ChunkId) {
  claim last_of(older + newer, id) == (last_of(newer, id) else last_of(older, id))

  if newer.size > 0 { last_of_joined(older, newer[..newer.size - 1], id) }
}

// A record that's appended becomes its chunk's latest, and changes no other chunk's.
pub proof fn appended_is_latest(before: ChunkLog, after: ChunkLog, record: Record, position: u32) {
  require after.contents() == before.contents() + [record]
  require after.positions() == before.positions() + [position]
  claim every id: ChunkId {
    after.latest(id) == if id == record.id { some(record) } else { before.latest(id) }
  }

  claim every id: ChunkId {
    after.latest_position(id)
      == if id == record.id { some(position) } else { before.latest_position(id) }
  }
}

spec fn position_of_turn(deletion_turns: BitSet, turn: Int, capacity: Int) -> Int {
  earlier = deletions_before(deletion_turns, turn)
  if deletion_turns.has(turn) { capacity - 1 - earlier } else { turn - earlier }
}

spec fn deletions_before(deletion_turns: BitSet, turn: Int) -> Int {
  claim 0 <= result <= max(turn, 0)

  if turn <= 0 { return 0 }

  // In a spec function an Int has no limit, but `has` is ordinary code, whose Int does. Without the
  // first test, a program that imports the package can't prove that the turn fits, and so can't be
  // released.
  is_deletion = turn <= Int.max_value() and deletion_turns.has(turn - 1)
  deletions_before(deletion_turns, turn - 1) + Int(is_deletion)
}

// Neither kind of record is ever fewer than it was.
proof fn deletions_add_up(deletion_turns: BitSet, end: Size) {
  claim every turn in 0..end {
    0
      <= deletions_before(deletion_turns, end) - deletions_before(deletion_turns, turn + 1)
      <= end - turn - 1
  }
}

proof fn earlier_turns_stay(before: BitSet, after: BitSet, end: Size) {
  require every turn in 0..end { before.has(turn) == after.has(turn) }
  claim every turn in 0..=end {
    deletions_before(before, turn) == deletions_before(after, turn)
  }
}

// Going through a log in order reaches each of its records once.
pub proof fn each_position_once(log: ChunkLog, position: u32) {
  claim log.positions().count_of(position) == Int(log.record_at(position) is not none)

  prove every turn in 0..log.size() + 1 {
    earlier = deletions_before(log.deletion_turns, turn)
    log.positions()[..turn].count_of(position)
      == Int(position < turn - earlier or log.capacity - earlier <= position < log.capacity)
  } by {
    if turn > 0 {
      prove log.positions()[turn - 1]
        == position_of_turn(log.deletion_turns, turn - 1, log.capacity)
    }
  }
}

pub spec fn ChunkLog.is_deletion_at(self, position: u32) -> Bool {
  @record_at(position) is some(record) and record.location is none
}

pub spec fn ChunkLog.has(self, record: Record) -> Bool {
  any position in 0..@capacity { @record_at(u32(position)) == record }
}

pub spec fn ChunkLog.keeps_all_of(self, earlier: ChunkLog) -> Bool {
  every position in 0..earlier.capacity {
    earlier.record_at(u32(position)) is none
      or @record_at(u32(position)) == earlier.record_at(u32(position))
  }
}
