// Lemmas that tie the rows' bytes to their cells.

part of rows

// Rows don't overlap, and nor do the entries in one.
proof fn comes_before(first: Int, second: Int, size: Int) {
  require size >= 0
  claim if first < second { first * size + size <= second * size }
  claim if second < first { second * size + size <= first * size }
}

proof fn cell_is_inside(rows: Rows, row: Int, lane: Int) {
  require 0 <= row < rows.count, 0 <= lane < lane_count * rows.table_count
  claim 0 <= row * rows.row_size, (row + 1) * rows.row_size + padding <= rows.bytes.size
  claim 0 <= rows.entry_size * lane
  claim rows.entries_at + rows.entry_size * lane + rows.entry_size <= rows.row_size
}

proof fn cells_has_cell(rows: Rows, row: Int, lane: Int) {
  require 0 <= row < rows.count, 0 <= lane
  claim rows.cells(lane / lane_count)[lane_count * row + lane % lane_count] == rows.cell(row, lane)
}

proof fn slot_has_cell(rows: Rows, slot: Slot) {
  require rows.owns(slot)

  spec at = rows.entry_at(slot)
  spec bits = rows.bytes.load_le64(at) & rows.entry_mask

  claim slot.row_at == rows.row_of(slot) * rows.row_size
  claim 0 <= at <= rows.bytes.size - 8, rows.tag_at(slot) + 2 <= at
  claim rows.cell_in(slot).tag == rows.bytes.load_le16(rows.tag_at(slot))
  claim rows.cell_in(slot).entry == entry_in(rows.bytes, at, rows.entry_size)
  claim rows.cell_in(slot).entry == Entry {
    position: u32.wrap(bits & (rows.entry_mask >> 1)),
    is_retired: bits > (rows.entry_mask >> 1),
  }

  cells_has_cell(rows, rows.row_of(slot), slot.lane)
  word_has_entry(rows.bytes, at, rows.entry_size, rows.entry_mask)
}

proof fn word_has_entry(bytes: [u8], at: Int, size: Int, mask: u64) {
  require 2 <= size <= 5, mask == (1 << (8 * size)) - 1, 0 <= at <= bytes.size - 8

  spec bits = bytes.load_le64(at) & mask

  claim entry_in(bytes, at, size)
    == Entry { position: u32.wrap(bits & (mask >> 1)), is_retired: bits > (mask >> 1) }
}

proof fn bucket_has_tags(rows: Rows, row: Row, table: Size) {
  require row < rows.count, table < rows.table_count

  spec at = row * rows.row_size + tag_bytes * table

  claim 0 <= at <= rows.bytes.size - 8
  claim every lane in 0..lane_count {
    Bucket { word: rows.bytes.load_le64(at) }.tag(lane)
      == rows.cells(table)[lane_count * row + lane].tag
  } by {
    cells_has_cell(rows, row, lane_count * table + lane)
  }
}

// Only the bytes from `from` up to `to` differ.
spec fn differs_only_in(a: [u8], b: [u8], from: Int, to: Int) -> Bool {
  a.size == b.size and every at in 0..a.size { from <= at < to or a[at] == b[at] }
}

proof fn same_bytes_same_entry(a: [u8], a_at: Int, b: [u8], b_at: Int, size: Int) {
  require 2 <= size <= 5, 0 <= a_at <= a.size - size, 0 <= b_at <= b.size - size
  require every k in 0..size { a[a_at + k] == b[b_at + k] }
  claim entry_in(a, a_at, size) == entry_in(b, b_at, size)
}

proof fn tag_is_stored(before: Rows, after: Rows, slot: Slot) {
  spec at = before.tag_at(slot)

  require before.owns(slot), after.has_layout_of(before)
  require differs_only_in(before.bytes, after.bytes, at, at + 2)

  claim after.changes_only(
    slot,
    Cell { ..before.cell_in(slot), tag: tag_in(after.bytes, at) },
    before,
  )

  slot_has_cell(before, slot)
  slot_has_cell(after, slot)
  store_is_local(before, after, slot, at, at + 2)
}

proof fn entry_is_stored(before: Rows, after: Rows, slot: Slot) {
  spec at = before.entry_at(slot)

  require before.owns(slot), after.has_layout_of(before)
  require differs_only_in(before.bytes, after.bytes, at, at + before.entry_size)

  claim after.changes_only(
    slot,
    Cell { ..before.cell_in(slot), entry: entry_in(after.bytes, at, before.entry_size) },
    before,
  )

  slot_has_cell(before, slot)
  slot_has_cell(after, slot)
  store_is_local(before, after, slot, at, at + before.entry_size)
}

spec fn is_tag_or_entry(rows: Rows, row: Int, lane: Int, from: Int, to: Int) -> Bool {
  start = row * rows.row_size
  (from == start + 2 * lane and to == from + 2)
    or (from == start + rows.entries_at + rows.entry_size * lane and to == from + rows.entry_size)
}

proof fn store_is_local(before: Rows, after: Rows, slot: Slot, from: Int, to: Int) {
  require before.owns(slot), after.has_layout_of(before)
  require is_tag_or_entry(before, before.row_of(slot), slot.lane, from, to)
  require differs_only_in(before.bytes, after.bytes, from, to)
  claim after.changes_only(slot, after.cell_in(slot), before)

  prove every table in 0..before.table_count {
    every index in 0..lane_count * before.count {
      (table == slot.table() and index == before.index_of(slot))
        or after.cells(table)[index] == before.cells(table)[index]
    }
  } by {
    spec row = index / lane_count
    spec lane = lane_count * table + index % lane_count
    cells_has_cell(before, row, lane)
    cells_has_cell(after, row, lane)
    other_cell_stays(before, after, before.row_of(slot), slot.lane, from, to, row, lane)
  }
}

proof fn other_cell_stays(
  before: Rows,
  after: Rows,
  stored_row: Int,
  stored_lane: Int,
  from: Int,
  to: Int,
  row: Int,
  lane: Int,
) {
  require after.has_layout_of(before)
  require 0 <= stored_row < before.count, 0 <= stored_lane < lane_count * before.table_count
  require 0 <= row < before.count, 0 <= lane < lane_count * before.table_count
  require is_tag_or_entry(before, stored_row, stored_lane, from, to)
  require differs_only_in(before.bytes, after.bytes, from, to)
  claim (row == stored_row and lane == stored_lane)
    or after.cell(row, lane) == before.cell(row, lane)

  if row == stored_row and lane == stored_lane { return }
  cell_is_inside(before, stored_row, stored_lane)
  comes_before(row, stored_row, before.row_size)
  spec at = row * before.row_size + before.entries_at + before.entry_size * lane
  same_bytes_same_entry(before.bytes, at, after.bytes, at, before.entry_size)
}

proof fn row_has_tags(rows: Rows, row: Row) {
  require row < rows.count
  claim every lane in 0..lane_count * rows.table_count {
    rows.cells(lane / lane_count)[lane_count * row + lane % lane_count].tag
      == tag_in(rows.bytes, row * rows.row_size + 2 * lane)
  }
}

// The larger of two masks has the highest bit of either.
pub proof fn highest_lane(a: u64, b: u64) {
  spec top = (a | b).bit_width() - 1

  claim if (a | b) != 0 {
    0 <= top < 64 and has_bit(if a >= b { a } else { b }, top)
  }

  claim every lane in 0..64 {
    if has_bit(a, lane) or has_bit(b, lane) { (a | b) != 0 and lane <= top }
  }
}
