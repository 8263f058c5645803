// The slots of several cuckoo tables of one size, side by side. Row n has bucket n of every table,
// so a lookup loads two rows, however many tables there are.
//
// A row has all of its 16-bit tags first, so that vectors can compare them, and then an entry for
// each. Table t has the lanes from 4t to 4t + 3.

part proofs/rows, proofs/moving_rows

import bitset { BitSet }
import masks
import ./bucket { Bucket, lane_count }
import ./chunk_log { Capacity }
import ./huge_pages { huge_page, reserve_aligned }

// Insertions into four-lane buckets start to fail at a load of about 97%.
const load_percent = 95

// A small table varies more, and would often fail below that load without these.
const spare_buckets = 4

// How many lanes are compared at once, with a bit of a u64 for each.
pub const window_lanes = 64

// One vector holds half of a window's tags.
const half_window_lanes = window_lanes / 2
const half_window_bytes = bytes_per_tag * half_window_lanes

// A whole window's tags and entries can be loaded from anywhere in the last row.
const padding = 6 * window_lanes

const bytes_per_tag = 2
const tag_bytes = bytes_per_tag * lane_count  // For a whole bucket.
const cache_line = 64
const rows_ahead = 24

pub type RowCount = Int where 1 <= it < 1 << 31
pub type Row = Int where 0 <= it < 1 << 31

pub type Rows {
  pub readonly count: RowCount,
  pub readonly table_count: Size = 0,

  // An entry takes the fewest bytes, from 2 up, that hold a position and, in their top bit,
  // `is_retired`.
  entry_size: Int where 2 <= it <= 5,
  entry_mask: u64,

  // These follow from the number of tables. `used_lanes` has a bit for each of the first window's.
  row_size: Size = 0,
  entries_at: Size = 0,
  last_line_at: Size = 0,
  used_lanes: u64 = 0,
  bytes: List<u8> = List.filled(padding, 0),
} where count * row_size + padding <= bytes.size and entries_at <= row_size
  claim @entry_mask == (1 << (8 * @entry_size)) - 1
  claim @entries_at == tag_bytes * @table_count
  claim @row_size == @entries_at + @entry_size * (lane_count * @table_count)
  claim @used_lanes == low_bits(lane_count * @table_count)

// Where an entry is: the first byte of its row, and its lane. It's good until the next insertion.
pub type Slot { row_at: Size, pub readonly lane: Size }

pub inline fn Slot.table(self) -> Size { @lane / lane_count }

// An entry is retired when its record is no longer needed.
pub data Entry { position: u32, is_retired: Bool }

// What a slot holds. It's free if the tag is 0.
pub data Cell { tag: u16, entry: Entry }

// Returns the rows of one empty table.
pub fn Rows.new(capacity: Capacity) -> Rows {
  claim result.table_count == 1 and result.is_free(0) and capacity <= result.position_limit()

  Rows.with_count((capacity * 100).ceil_div(load_percent * lane_count) + spare_buckets, capacity)
}

fn Rows.with_count(count: RowCount, capacity: Capacity) -> Rows {
  claim result.table_count == 1 and result.is_free(0) and capacity <= result.position_limit()
  claim result.count == count

  entry_size = max(((capacity - 1).bit_width() + 1).ceil_div(8), 2)
  var rows = Rows { count, entry_size, entry_mask: (u64(1) << (8 * entry_size)) - 1 }
  rows.bytes = List.filled(count * rows.size_for(1) + padding, 0)
  if rows.bytes.size > huge_page { reserve_aligned(edit rows.bytes, 0) }
  rows.set_table_count(1)
  rows
}

pub fn Rows.byte_count(self) -> Int { @count * @row_size }

pub inline fn Rows.slot(self, row: Row, lane: Size) -> Slot {
  require row < @count
  claim result.lane == lane
  claim if lane < lane_count * @table_count { @owns(result) and @row_of(result) == row }

  Slot { row_at: row * @row_size, lane }
}

pub inline fn Rows.bucket(self, row: Row, table: Size) -> Bucket {
  claim if row < @count and table < @table_count {
    every lane in 0..lane_count {
      result.tag(lane) == @cells(table)[lane_count * row + lane].tag
    }
  }

  proof if row < @count and table < @table_count { bucket_has_tags(self, row, table) }
  Bucket { word: @bytes.load_le64(row * @row_size + tag_bytes * table) }
}

// Returns 0 if the slot is free.
pub inline fn Rows.tag(self, slot: Slot) -> u16 {
  claim if @owns(slot) { result == @cell_in(slot).tag }

  @bytes.load_le16(@tag_at(slot))
}

pub inline fn Rows.set_tag(edit self, slot: Slot, tag: u16) {
  claim if (old self).owns(slot) {
    @changes_only(slot, Cell { ..(old self).cell_in(slot), tag }, old self)
  }

  @bytes.store_le16(@tag_at(slot), tag)
  proof if @owns(slot) { tag_is_stored(old self, self, slot) }
}

pub inline fn Rows.entry(self, slot: Slot) -> Entry {
  claim if @owns(slot) { result == @cell_in(slot).entry }

  proof if @owns(slot) { slot_has_cell(self, slot) }
  bits = @bytes.load_le64(@entry_at(slot)) & @entry_mask
  Entry { position: u32.wrap(bits & (@entry_mask >> 1)), is_retired: bits > (@entry_mask >> 1) }
}

pub inline fn Rows.set_entry(edit self, slot: Slot, entry: Entry) {
  require entry.position <= (@entry_mask >> 1)
  claim if (old self).owns(slot) {
    @changes_only(slot, Cell { ..(old self).cell_in(slot), entry }, old self)
  }

  bits = u64(entry.position) | if entry.is_retired { (@entry_mask >> 1) + 1 } else { 0 }
  at = @entry_at(slot)

  // These may overlap. Loading a word to change part of it would wait for a cache miss.
  edit bytes = @bytes[at..at + @entry_size]
  bytes.store_le16(0, u16.wrap(bits))
  bytes.store_le16(bytes.size - 2, u16.wrap(bits >> (8 * (bytes.size - 2))))
  if bytes.size == 5 { bytes[2] = u8.wrap(bits >> 16) }
  prove entry_in(@bytes, at, @entry_size) == entry
  proof if @owns(slot) { entry_is_stored(old self, self, slot) }
}

// Returns false if the entry was retired already.
pub inline fn Rows.retire(edit self, slot: Slot) -> Bool {
  claim if (old self).owns(slot) {
    cell = (old self).cell_in(slot)
    result == (not cell.entry.is_retired) and @changes_only(slot, cell.retired(), old self)
  }

  edit top = @bytes[@entry_at(slot) + @entry_size - 1]
  was_needed = replace(edit top, top | 0x80) < 0x80
  proof if @owns(slot) {
    slot_has_cell(old self, slot)
    entry_is_stored(old self, self, slot)
    spec at = @entry_at(slot)
    prove entry_in(@bytes, at, @entry_size)
      == Entry { ..entry_in(old @bytes, at, @entry_size), is_retired: true }
  }

  was_needed
}

// Returns an entry's position if it isn't retired, and otherwise a number that's above any
// position.
pub inline fn Rows.needed_position(self, slot: Slot) -> u64 {
  claim if @owns(slot) and result < min(@position_limit(), 1 << 32) {
    @cell_in(slot).entry == Entry { position: u32(result), is_retired: false }
  }

  proof if @owns(slot) { slot_has_cell(self, slot) }
  @bytes.load_le64(@entry_at(slot)) & @entry_mask
}

// Returns a bit for each lane of the window from `first` on, which is set if the lane has this tag.
pub inline fn Rows.lanes_with(self, tag: u16, row: Row, first: Size) -> u64 {
  claim every lane in 0..window_lanes { has_bit(result, lane) == @has_tag(tag, row, first + lane) }

  at = @tag_at(@slot(row, first))
  width = lane_count * @table_count - first
  var lanes = @half_window_with(tag, at)
  if width > half_window_lanes {
    lanes |= @half_window_with(tag, at + half_window_bytes) << half_window_lanes
  }

  proof row_has_tags(self, row)
  lanes & low_bits(width)
}

pub inline fn Rows.fits_one_window(self) -> Bool { @table_count <= window_lanes / lane_count }

// Returns the slot in the highest lane of two rows that has this tag. On a tie, it's the one that
// `cuckoo.candidates` offers first.
pub inline fn Rows.last_slot_with(self, tag: u16, home: Row, other: Row) -> Slot? {
  require @fits_one_window()
  claim if result is some(slot) {
    @owns(slot) and (@row_of(slot) == home or @row_of(slot) == other) and @cell_in(slot).tag == tag
  }

  // No lane that matches is higher, so there's none at all if it returns none.
  claim every lane in 0..window_lanes {
    if @has_tag(tag, home, lane) or @has_tag(tag, other, lane) {
      result is some(slot) and lane <= slot.lane
    }
  }

  (home_at, other_at) = (@slot(home, 0).row_at, @slot(other, 0).row_at)
  var home_lanes = @half_window_with(tag, home_at), other_lanes = @half_window_with(tag, other_at)
  if @table_count > half_window_lanes / lane_count {
    home_lanes |= @half_window_with(tag, home_at + half_window_bytes) << half_window_lanes
    other_lanes |= @half_window_with(tag, other_at + half_window_bytes) << half_window_lanes
  }

  home_lanes &= @used_lanes
  other_lanes &= @used_lanes
  proof row_has_tags(self, home)
  proof row_has_tags(self, other)
  prove every lane in 0..window_lanes { has_bit(home_lanes, lane) == @has_tag(tag, home, lane) }
  prove every lane in 0..window_lanes { has_bit(other_lanes, lane) == @has_tag(tag, other, lane) }
  proof highest_lane(home_lanes, other_lanes)

  lanes = home_lanes | other_lanes
  if lanes == 0 { return none }

  // A branch on which row has the entry would go wrong half of the time.
  Slot {
    row_at: if home_lanes >= other_lanes { home_at } else { other_at },
    lane: lanes.bit_width() - 1,
  }
}

inline fn Rows.half_window_with(self, tag: u16, at: Size) -> u64 {
  claim every lane in 0..half_window_lanes {
    (((result >> lane) & 1) == 1) == (@bytes.load_le16(at + bytes_per_tag * lane) == tag)
  }

  claim result < 1 << half_window_lanes

  tags = @bytes[at..at + half_window_bytes]
  u64(masks.bitmask_x32(lane => tags.load_le16(bytes_per_tag * lane) == tag))
}

// Starts loading the end of a row, where its entries are. Waiting for the tags to say which entry
// is needed takes longer than loading them all.
pub inline fn Rows.prefetch_entries(self, row: Row) {
  at = @slot(row, 0).row_at
  @bytes.prefetch(at + @row_size - 1)
  @bytes.prefetch(at + @last_line_at)
}

pub inline fn Rows.prefetch_tags(self, row: Row) {
  at = @slot(row, 0).row_at
  @bytes.prefetch(at)
  @bytes.prefetch(at + cache_line - 1)
  for line in 1..@entries_at.ceil_div(cache_line) {
    @bytes.prefetch(at + (line + 1) * cache_line - 1)
  }
}

// A pass over one table takes strides that the processor doesn't follow.
inline fn Rows.prefetch_ahead(self, row: Row, table: Size) {
  if row + rows_ahead >= @count { return }
  slot = @slot(row + rows_ahead, lane_count * table)
  @bytes.prefetch(@tag_at(slot))
  @bytes.prefetch(@entry_at(slot) + lane_count * @entry_size - 1)
}

// The positions of a table's entries that aren't retired.
pub fn Rows.needed_positions(self, table: Int, capacity: Capacity) -> BitSet {
  require 0 <= table < @table_count
  claim every position: u32 {
    result.has(position) == needs_among(@cells(table), lane_count * @count, position)
  }

  var words = List.filled(capacity.ceil_div(64), u64(0))
  for row in 0..@count {
    @prefetch_ahead(row, table)
    for lane in lane_count * table..lane_count * (table + 1) {
      invariant every position: u32 {
        is_set(words, position)
          == needs_among(@cells(table), lane_count * (row - table) + lane, position)
      }

      entry = @entry(@slot(row, lane))
      is_needed = (@tag(@slot(row, lane)) != 0) & (not entry.is_retired)
      set_if(edit words, entry.position, is_needed)
    }
  }

  BitSet.of_words(words)
}

inline fn set_if(edit words: [u64], position: u32, is_needed: Bool) {
  claim every each: u32 {
    is_set(words, each) == (is_set(old words, each) or (is_needed and each == position))
  }

  words[position / 64] |= u64(is_needed) << (position % 64)
}

// Retires each of a table's entries whose position isn't one of these.
pub fn Rows.retire_all_but(edit self, table: Int, needed: BitSet) {
  require 0 <= table < @table_count
  claim @keeps_other_tables(table, old self)
    and @has_retired(old self, table, needed, lane_count * @count)

  for row in 0..@count {
    invariant @keeps_other_tables(table, old self)
      and @has_retired(old self, table, needed, lane_count * row)

    @prefetch_ahead(row, table)
    for lane in lane_count * table..lane_count * (table + 1) {
      invariant @has_retired(old self, table, needed, lane_count * (row - table) + lane)

      position = @entry(@slot(row, lane)).position
      if @tag(@slot(row, lane)) == 0 { continue }
      @set_entry(@slot(row, lane), Entry { position, is_retired: not needed.has(position) })
    }
  }
}

// Makes room for `added` empty tables, the first of which becomes table `at`.
pub fn Rows.insert_tables(edit self, at: Int, added: Size) {
  require 0 <= at <= @table_count
  claim @has_shape_of(old self) and @table_count == old @table_count + added
  claim every table in 0..at { @cells(table) == (old self).cells(table) }
  claim every table in at..at + added { @is_free(table) }
  claim every table in at + added..@table_count { @cells(table) == (old self).cells(table - added) }

  if added == 0 { return }
  (tags, entries) = (tag_bytes, lane_count * @entry_size)
  (old_count, old_size) = (@table_count, @row_size)
  @bytes.reserve_exact(@count * @size_for(added))
  @bytes.grow_by(@count * @size_for(added), 0)
  @set_table_count(old_count + added)

  // A row is cut where the new tags go and where the new entries go. Everything moves up, so the
  // last part goes first.
  cuts = Cuts {
    first: tags * at,
    first_gap: tags * added,
    second: tags * old_count + entries * at,
    second_gap: entries * added,
    end: old_size,
  }

  spec before = @bytes
  spread_rows(edit @bytes, @count, cuts)
  proof tables_are_inserted(old self, before, self, at, added, cuts)
}

// A row of `end` bytes is cut in two places, and a gap of zeros goes in at each.
data Cuts { first: Size, first_gap: Size, second: Size, second_gap: Size, end: Size }
  where first <= second <= end

inline fn Cuts.spread_size(self) -> Int { @end + @first_gap + @second_gap }

inline fn spread_rows(edit bytes: [u8], count: RowCount, cuts: Cuts) {
  claim every row in 0..count {
    cuts.is_spread(old bytes, row * cuts.end, bytes, row * cuts.spread_size())
  }

  for row in reverse 0..count {
    invariant every at in 0..min(row * cuts.end, bytes.size) { bytes[at] == (old bytes)[at] }
    invariant every done in row..count {
      cuts.is_spread(old bytes, done * cuts.end, bytes, done * cuts.spread_size())
    }

    spread_row(edit bytes, row * cuts.end, row * cuts.spread_size(), cuts)
  }
}

inline fn spread_row(edit bytes: [u8], from: Int, to: Int, cuts: Cuts) {
  proved require from <= to
  claim cuts.is_spread(old bytes, from, bytes, to)
  claim differs_only_in(old bytes, bytes, to, to + cuts.spread_size())

  middle = to + cuts.first + cuts.first_gap
  last = to + cuts.second + cuts.first_gap + cuts.second_gap
  bytes.copy_items(from + cuts.second, last, cuts.end - cuts.second)
  bytes.copy_items(from + cuts.first, middle, cuts.second - cuts.first)
  bytes.copy_items(from, to, cuts.first)
  bytes[to + cuts.first..middle].fill(0)
  bytes[last - cuts.second_gap..last].fill(0)
}

// Drops each table that doesn't stay.
pub fn Rows.retain_tables(edit self, stays: [Bool]) {
  require stays.size == @table_count
  claim @has_shape_of(old self) and @table_count == staying(stays).size
  claim every table, was in staying(stays) { @cells(table) == (old self).cells(was) }

  runs = runs_of(stays)
  (old_size, old_entries_at) = (@row_size, @entries_at)
  @set_table_count(stays.count(each => each))
  if @row_size == old_size { return }
  spec kept = staying(stays)
  for row in 0..@count {
    // Everything moves down, so the rows that are still to be packed haven't been overwritten.
    invariant every at in row * old_size..@bytes.size { @bytes[at] == (old @bytes)[at] }

    spec before = self
    (from, to) = (row * old_size, row * @row_size)
    pack(edit @bytes, from, to, tag_bytes, runs, proof_only(stays))
    spec between = @bytes
    pack(
      edit @bytes,
      from + old_entries_at,
      to + @entries_at,
      lane_count * @entry_size,
      runs,
      proof_only(stays),
    )
    proof row_is_packed(old self, before, between, self, row, stays)
  }

  spec packed = self
  @bytes.truncate(@count * @row_size + padding)
  proof tables_are_retained(old self, packed, self, kept)
}

// `count` neighboring tables that stay. The first was table `from`, and becomes table `to`.
data Run { from: Size, to: Size, count: Size }

fn runs_of(stays: [Bool]) -> List<Run> {
  claim are_runs_of(result, staying(stays))

  var runs = List<Run>(), to: Size = 0
  for from, it_stays in stays {
    invariant are_runs_of(runs, staying(stays[..from])) and to == staying(stays[..from]).size

    if not it_stays { continue }
    if edit runs.last() is some(run) and run.from + run.count == from {
      run.count += 1
    } else {
      runs.push(Run { from, to, count: 1 })
    }

    to += 1
  }

  runs
}

// Each table has `size` bytes from `from` on. Those that stay are put side by side from `to` on.
inline fn pack(
  edit bytes: [u8],
  from: Size,
  to: Size,
  size: Size,
  runs: [Run],
  stays: ProofOnly<List<Bool>>,
) {
  spec kept = staying(stays)

  proved require to <= from and are_runs_of(runs, kept)
  claim has_packed(old bytes, from, bytes, to, size, kept)
  claim differs_only_in(old bytes, bytes, to, to + size * kept.size)

  for at, run in runs {
    spec done = if at < runs.size { runs[at].to } else { kept.size }

    invariant has_packed(old bytes, from, bytes, to, size, kept[..done])
    invariant differs_only_in(old bytes, bytes, to, to + size * done)

    bytes.copy_items(from + size * run.from, to + size * run.to, size * run.count)
  }
}

// Copies the only table of `other` to table `at`.
pub fn Rows.copy_table(edit self, other: Rows, at: Int) {
  require other.table_count == 1, other.count == @count, other.entry_size == @entry_size
  require 0 <= at < @table_count
  claim @cells(at) == other.cells(0) and @keeps_other_tables(at, old self)

  size = lane_count * @entry_size
  for row in 0..@count {
    @prefetch_ahead(row, at)
    (from, to) = (other.slot(row, 0), @slot(row, lane_count * at))
    spec before = self
    @bytes.store_le64(@tag_at(to), other.bytes.load_le64(other.tag_at(from)))
    @bytes[@entry_at(to)..][..size].copy_from(other.bytes[other.entry_at(from)..][..size])
    proof bucket_is_copied(old self, other, before, self, at, row)
  }

  proof same_table(other, 0, self, at)
  prove every table in 0..@table_count {
    table == at or @cells(table) == (old self).cells(table)
  } by {
    same_table(old self, table, self, table)
  }
}

pub fn Rows.free_spare_memory(edit self) {
  claim identical(self, old self)

  var smaller = List<u8>()
  if @bytes.size > huge_page { reserve_aligned(edit smaller, @bytes.size) }
  smaller.extend(@bytes)
  @bytes = smaller
}

inline fn Rows.size_for(self, table_count: Size) -> Int {
  table_count * (tag_bytes + lane_count * @entry_size)
}

fn Rows.set_table_count(edit self, table_count: Size) {
  @row_size = @size_for(table_count)
  @table_count = table_count
  @entries_at = table_count * tag_bytes
  @last_line_at = max(@row_size - cache_line - 1, 0)
  @used_lanes = low_bits(table_count * lane_count)
}

inline fn Rows.tag_at(self, slot: Slot) -> Int { slot.row_at + bytes_per_tag * slot.lane }

inline fn Rows.entry_at(self, slot: Slot) -> Int {
  slot.row_at + @entries_at + @entry_size * slot.lane
}

inline fn low_bits(count: Int) -> u64 {
  if count >= 64 { u64.max_value() } else { (u64(1) << count) - 1 }
}

// One table's slots, with bucket n's four from index 4n on. The claims describe the rows by these.
pub spec fn Rows.cells(self, table: Int) -> [Cell] {
  opaque

  claim result.size == lane_count * @count

  range_list(0, lane_count * @count)
    .map(index => @cell(index / lane_count, lane_count * table + index % lane_count))
}

spec fn Rows.cell(self, row: Int, lane: Int) -> Cell {
  opaque

  start = row * @row_size
  Cell {
    tag: tag_in(@bytes, start + 2 * lane),
    entry: entry_in(@bytes, start + @entries_at + @entry_size * lane, @entry_size),
  }
}

spec fn tag_in(bytes: [u8], at: Int) -> u16 {
  if 0 <= at <= bytes.size - 2 { bytes.load_le16(at) } else { 0 }
}

// An entry is a little-endian number, whose top bit says whether it's retired.
spec fn entry_in(bytes: [u8], at: Int, size: Int) -> Entry {
  opaque

  if not (2 <= size <= 5 and 0 <= at <= bytes.size - size) {
    return Entry { position: 0, is_retired: false }
  }

  (a, b) = (u32(bytes[at]), u32(bytes[at + 1]))
  position = match size {
    2 => a | ((b & 0x7f) << 8)
    3 => a | (b << 8) | ((u32(bytes[at + 2]) & 0x7f) << 16)
    4 => bytes.load_le32(at) & 0x7fff_ffff
    else => bytes.load_le32(at)
  }

  Entry { position, is_retired: bytes[at + size - 1] >= 0x80 }
}

pub spec fn Rows.is_free(self, table: Int) -> Bool {
  every cell in @cells(table) { cell.tag == 0 }
}

// The numbers of the tables that stay, in order.
pub spec fn staying(stays: [Bool]) -> [Int] {
  claim result.size == stays.count(each => each)
  claim every at, table in result {
    at <= table <= stays.size - (result.size - at) and stays[table]
  }

  last = stays.last() else return []
  staying(stays[..stays.size - 1]) + if last { [stays.size - 1] } else { [] }
}

pub spec fn Cell.retired(self) -> Cell {
  Cell { tag: @tag, entry: Entry { position: @entry.position, is_retired: true } }
}

spec fn is_set(words: [u64], position: u32) -> Bool {
  has_bit(words.get(position / 64) else 0, position % 64)
}

// Whether one of the first `end` cells has this position, and isn't retired.
pub spec fn needs_among(cells: [Cell], end: Int, position: u32) -> Bool {
  any index in 0..min(end, cells.size) {
    cells[index].tag != 0 and cells[index].entry == Entry { position, is_retired: false }
  }
}

pub spec fn Cell.retired_unless(self, needed: BitSet) -> Cell {
  if @tag == 0 { return self }
  Cell {
    tag: @tag,
    entry: Entry { position: @entry.position, is_retired: not needed.has(@entry.position) },
  }
}

// The table's first `end` cells are retired unless they're needed, and the rest are as they were.
spec fn Rows.has_retired(self, earlier: Rows, table: Int, needed: BitSet, end: Int) -> Bool {
  @count == earlier.count and every index, cell in earlier.cells(table) {
    @cells(table)[index] == if index < end { cell.retired_unless(needed) } else { cell }
  }
}

// Every position that an entry can hold is below this.
pub spec fn Rows.position_limit(self) -> Int { Int(@entry_mask >> 1) + 1 }

// Whether a slot is one of these rows'.
pub spec fn Rows.owns(self, slot: Slot) -> Bool {
  is_row_start(slot.row_at, @row_size)
    and @row_of(slot) < @count
    and slot.lane < lane_count * @table_count
}

pub spec fn Rows.row_of(self, slot: Slot) -> Int { row_from(slot.row_at, @row_size) }

// Where a slot is among its table's `cells`.
pub spec fn Rows.index_of(self, slot: Slot) -> Int {
  lane_count * @row_of(slot) + slot.lane % lane_count
}

pub spec fn Rows.cell_in(self, slot: Slot) -> Cell {
  require @owns(slot)

  @cells(slot.table())[@index_of(slot)]
}

// Whether a row has this lane, and the tag is in it.
pub spec fn Rows.has_tag(self, tag: u16, row: Int, lane: Int) -> Bool {
  0 <= row < @count
    and 0 <= lane < lane_count * @table_count
    and @cells(lane / lane_count)[lane_count * row + lane % lane_count].tag == tag
}

pub spec fn Rows.has_layout_of(self, other: Rows) -> Bool {
  @has_shape_of(other) and @table_count == other.table_count and @row_size == other.row_size
}

// Whether the two have tables of one size.
pub spec fn Rows.has_shape_of(self, other: Rows) -> Bool {
  @count == other.count and @entry_size == other.entry_size and @entry_mask == other.entry_mask
}

// The slot now holds this cell, and every other slot of every table is as it was.
pub spec fn Rows.changes_only(self, slot: Slot, cell: Cell, earlier: Rows) -> Bool {
  require earlier.owns(slot)

  @keeps_other_tables(slot.table(), earlier)
    and @cells(slot.table())
      == earlier.cells(slot.table()).with_item_at(earlier.index_of(slot), cell)
}

pub spec fn Rows.keeps_other_tables(self, table: Int, earlier: Rows) -> Bool {
  @has_layout_of(earlier)
    and every other in 0..@table_count { other == table or @cells(other) == earlier.cells(other) }
}

spec fn row_from(row_at: Size, row_size: Size) -> Int {
  opaque

  claim result >= 0

  if row_size == 0 { 0 } else { row_at / row_size }
}

spec fn is_row_start(row_at: Size, row_size: Size) -> Bool {
  opaque

  row_at == row_from(row_at, row_size) * row_size
}

// These two can't move to proofs/, since `pack`'s `proved require` uses them, and `stet publish`
// would then leave importers to prove the claims for themselves. Only slow/importers.sh would
// notice.

// The runs follow each other, and together are the tables that are kept.
spec fn are_runs_of(runs: [Run], kept: [Int]) -> Bool {
  (if runs.size == 0 { kept.size == 0 } else { runs[0].to == 0 }) and every at, run in runs {
    run.to + run.count == (if at + 1 < runs.size { runs[at + 1].to } else { kept.size })
      and run.is_in(kept)
  }
}

spec fn Run.is_in(self, kept: [Int]) -> Bool {
  @to <= @from
    and @to + @count <= kept.size
    and every table in @to..@to + @count { kept[table] == table - @to + @from }
}
