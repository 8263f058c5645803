// The slots of several cuckoo tables of one size, side by side. Row n has bucket n of every table,
// so a lookup loads two rows, however many tables there are.
//
// A row has all of its 16-bit tags first, so that vectors can compare them, and then an entry for
// each. Table t has the lanes from 4t to 4t + 3.

import bitset { BitSet }
import masks
import ./bucket { Bucket, lane_count }
import ./chunk_log { Capacity }

// Insertions into four-lane buckets start to fail at a load of about 97%.
const load_percent = 95

// A small table varies more, and would often fail below that load without these.
const spare_buckets = 4

// How many lanes are compared at once.
pub const window = 64

// A window's tags, or an entry's 8 bytes, can be loaded from anywhere in the last row.
const padding = 2 * window

const tag_bytes = 2 * lane_count
const cache_line = 64

pub type Rows {
  pub readonly count: Int where 1 <= it < 1 << 31,
  pub readonly table_count: Size = 0,

  // An entry takes the fewest bytes that hold a position and, in their top bit, `is_retired`.
  entry_size: Int where 1 <= it <= 5,
  entry_mask: u64,
  row_size: Size = 0,
  bytes: List<u8>,
}

// Where an entry is. It's good until the next insertion.
pub data Slot { row: Int, lane: Int }

// An entry is retired when its record is no longer needed.
pub data Entry { position: u32, is_retired: Bool }

// Returns the rows of one empty table.
pub fn Rows.new(capacity: Capacity) -> Rows {
  Rows.with_count((capacity * 100).ceil_div(load_percent * lane_count) + spare_buckets, capacity)
}

fn Rows.with_count(count: Int, capacity: Capacity) -> Rows {
  entry_size = ((capacity - 1).bit_width() + 1).ceil_div(8)
  row_size = lane_count * (2 + entry_size)
  Rows {
    count,
    table_count: 1,
    entry_size,
    entry_mask: (u64(1) << (8 * entry_size)) - 1,
    row_size,
    bytes: List.filled(count * row_size + padding, 0),
  }
}

pub fn Rows.byte_count(self) -> Int { @count * @row_size }

pub inline fn Rows.bucket(self, row: Int, table: Int) -> Bucket {
  Bucket { word: @bytes.load_le64(@tag_at(Slot { row, lane: lane_count * table })) }
}

// Returns 0 if the slot is free.
pub inline fn Rows.tag(self, slot: Slot) -> u16 { @bytes.load_le16(@tag_at(slot)) }

pub inline fn Rows.set_tag(edit self, slot: Slot, tag: u16) {
  @bytes.store_le16(@tag_at(slot), tag)
}

pub inline fn Rows.entry(self, slot: Slot) -> Entry {
  bits = @bytes.load_le64(@entry_at(slot)) & @entry_mask
  Entry { position: u32.wrap(bits & (@entry_mask >> 1)), is_retired: bits > (@entry_mask >> 1) }
}

pub inline fn Rows.set_entry(edit self, slot: Slot, entry: Entry) {
  require entry.position <= (@entry_mask >> 1)

  bits = u64(entry.position) | if entry.is_retired { (@entry_mask >> 1) + 1 } else { 0 }
  at = @entry_at(slot)
  @bytes.store_le64(at, (@bytes.load_le64(at) & ~@entry_mask) | bits)
}

// Returns a bit for each lane of the window from `first` on, which is set if the lane has this tag.
pub inline fn Rows.lanes_with(self, tag: u16, row: Int, first: Int) -> u64 {
  at = @tag_at(Slot { row, lane: first })
  tags = @bytes[at..at + 2 * window]
  width = lane_count * @table_count - first
  var lanes = u64(masks.bitmask_x32(lane => tags.load_le16(2 * lane) == tag))
  if width > 32 {
    lanes |= u64(masks.bitmask_x32(lane => tags.load_le16(64 + 2 * lane) == tag)) << 32
  }

  lanes & (u64.max_value() >> (window - min(width, window)))
}

// Starts loading two rows. The entries are loaded along with the tags, since waiting to see which
// one is needed takes longer.
pub inline fn Rows.prefetch(self, first: Int, second: Int) {
  for at in 0..min(@row_size, 4 * cache_line) by cache_line {
    @bytes.prefetch(first * @row_size + at)
    @bytes.prefetch(second * @row_size + at)
  }

  @bytes.prefetch((first + 1) * @row_size - 1)
  @bytes.prefetch((second + 1) * @row_size - 1)
}

// The positions of a table's entries that aren't retired.
pub fn Rows.needed_positions(self, table: Int, capacity: Capacity) -> BitSet {
  var words = List.filled(capacity.ceil_div(64), u64(0))
  for row in 0..@count {
    for lane in lane_count * table..lane_count * (table + 1) {
      entry = @entry(Slot { row, lane })
      is_needed = (@tag(Slot { row, lane }) != 0) & (not entry.is_retired)
      words[entry.position / 64] |= u64(is_needed) << (entry.position % 64)
    }
  }

  BitSet.of_words(words)
}

// Retires each of a table's entries whose position isn't one of these.
pub fn Rows.retire_all_but(edit self, table: Int, needed: BitSet) {
  for row in 0..@count {
    for lane in lane_count * table..lane_count * (table + 1) {
      position = @entry(Slot { row, lane }).position
      if @tag(Slot { row, lane }) == 0 { continue }
      @set_entry(Slot { row, lane }, Entry { position, is_retired: not needed.has(position) })
    }
  }
}

// Makes room for `added` empty tables, the first of which becomes table `at`.
pub fn Rows.insert_tables(edit self, at: Int, added: Size) {
  if added == 0 { return }
  (tags, entries) = (tag_bytes, lane_count * @entry_size)
  (old_count, old_size) = (@table_count, @row_size)
  @set_table_count(old_count + added)
  @bytes.reserve_exact(@count * (@row_size - old_size))
  @bytes.grow_to(@count * @row_size + padding, 0)

  // A row is cut where the new tags go and where the new entries go. Everything moves up, so the
  // last part goes first.
  first_cut = tags * at
  second_cut = tags * old_count + entries * at
  for row in reverse 0..@count {
    (from, to) = (row * old_size, row * @row_size)
    middle = to + first_cut + tags * added
    last = to + second_cut + (tags + entries) * added
    @bytes.copy_items(from + second_cut, last, old_size - second_cut)
    @bytes.copy_items(from + first_cut, middle, second_cut - first_cut)
    @bytes.copy_items(from, to, first_cut)
    @bytes[to + first_cut..middle].fill(0)
    @bytes[last - entries * added..last].fill(0)
  }
}

// Drops each table that doesn't stay.
pub fn Rows.retain_tables(edit self, stays: [Bool]) {
  require stays.size == @table_count

  // The parts of a row that stay, as their starts and sizes.
  var parts = List<(Int, Int)>(), start = 0
  for size in [tag_bytes, lane_count * @entry_size] {
    for run in stays.chunks_by(each => each) {
      if run[0] { parts.push((start, run.size * size)) }
      start += run.size * size
    }
  }

  old_size = @row_size
  @set_table_count(stays.count(each => each))
  if @row_size == old_size { return }
  var to = 0
  for row in 0..@count {
    for (from, size) in parts {
      @bytes.copy_items(row * old_size + from, to, size)
      to += size
    }
  }

  @bytes.truncate(to + padding)
}

// Copies the only table of `other` to table `at`.
pub fn Rows.copy_table(edit self, other: Rows, at: Int) {
  require other.table_count == 1, other.count == @count, other.entry_size == @entry_size

  size = lane_count * @entry_size
  for row in 0..@count {
    (from, to) = (Slot { row, lane: 0 }, Slot { row, lane: lane_count * at })
    @bytes.store_le64(@tag_at(to), other.bytes.load_le64(other.tag_at(from)))
    @bytes[@entry_at(to)..][..size].copy_from(other.bytes[other.entry_at(from)..][..size])
  }
}

pub fn Rows.free_spare_memory(edit self) { @bytes.shrink_to_fit() }

fn Rows.set_table_count(edit self, table_count: Size) {
  @table_count = table_count
  @row_size = table_count * (tag_bytes + lane_count * @entry_size)
}

inline fn Rows.tag_at(self, slot: Slot) -> Int { slot.row * @row_size + 2 * slot.lane }

inline fn Rows.entry_at(self, slot: Slot) -> Int {
  slot.row * @row_size + tag_bytes * @table_count + @entry_size * slot.lane
}
