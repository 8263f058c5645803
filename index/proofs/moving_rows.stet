// Why a table keeps its cells when other tables join or leave its rows.

part of rows

// Whether `size` bytes of `a` from `a_at` on are also in `b`, from `b_at` on.
spec fn same_bytes(a: [u8], a_at: Int, b: [u8], b_at: Int, size: Int) -> Bool {
  0 <= a_at <= a.size - size
    and 0 <= b_at <= b.size - size
    and every at in b_at..b_at + size { b[at] == a[at - b_at + a_at] }
}

spec fn are_zeros(bytes: [u8], from: Int, size: Int) -> Bool {
  0 <= from <= bytes.size - size and every at in from..from + size { bytes[at] == 0 }
}

// Where a bucket's tags start, and where its entries do.
spec fn Rows.tags_start(self, row: Int, table: Int) -> Int { row * @row_size + tag_bytes * table }

spec fn Rows.entries_start(self, row: Int, table: Int) -> Int {
  row * @row_size + @entries_at + lane_count * @entry_size * table
}

spec fn same_bucket(a: Rows, a_table: Int, b: Rows, b_table: Int, row: Int) -> Bool {
  opaque

  same_bytes(a.bytes, a.tags_start(row, a_table), b.bytes, b.tags_start(row, b_table), tag_bytes)
    and same_bytes(
      a.bytes,
      a.entries_start(row, a_table),
      b.bytes,
      b.entries_start(row, b_table),
      lane_count * a.entry_size,
    )
}

proof fn bucket_is_inside(rows: Rows, row: Int, table: Int) {
  require 0 <= row < rows.count, 0 <= table < rows.table_count
  claim 0 <= row * rows.row_size, (row + 1) * rows.row_size <= rows.count * rows.row_size
  claim 0 <= rows.entry_size * table
  claim rows.entries_start(row, table) + lane_count * rows.entry_size <= (row + 1) * rows.row_size
}

proof fn same_table(a: Rows, a_table: Size, b: Rows, b_table: Size) {
  require a.has_shape_of(b), every row in 0..a.count { same_bucket(a, a_table, b, b_table, row) }
  claim a.cells(a_table) == b.cells(b_table)

  prove every index in 0..lane_count * a.count {
    a.cells(a_table)[index] == b.cells(b_table)[index]
  } by {
    spec row = index / lane_count
    spec lane = index % lane_count
    same_cell(a, a_table, b, b_table, row, lane)
  }
}

proof fn same_cell(a: Rows, a_table: Size, b: Rows, b_table: Size, row: Int, lane: Int) {
  require a.has_shape_of(b), same_bucket(a, a_table, b, b_table, row), 0 <= lane < lane_count
  claim a.cell(row, lane_count * a_table + lane) == b.cell(row, lane_count * b_table + lane)
}

proof fn table_is_free(rows: Rows, table: Int) {
  require 0 <= table < rows.table_count
  require every row in 0..rows.count {
    are_zeros(rows.bytes, rows.tags_start(row, table), tag_bytes)
  }

  claim rows.is_free(table)

  prove every index in 0..lane_count * rows.count { rows.cells(table)[index].tag == 0 } by {
    spec row = index / lane_count
    prove are_zeros(rows.bytes, rows.tags_start(row, table), tag_bytes)
  }
}

// Whether `b` has the row that `a` had at `from`, with the gaps in it, at `to`.
spec fn Cuts.is_spread(self, a: [u8], from: Int, b: [u8], to: Int) -> Bool {
  same_bytes(a, from, b, to, @first)
    and are_zeros(b, to + @first, @first_gap)
    and same_bytes(a, from + @first, b, to + @first + @first_gap, @second - @first)
    and same_bytes(a, from + @second, b, to + @second + @first_gap + @second_gap, @end - @second)
}

// `grown` is the bytes of `before`, with room at the end.
spec fn has_inserted(
  before: Rows,
  grown: [u8],
  after: Rows,
  at: Size,
  added: Size,
  cuts: Cuts,
) -> Bool {
  after.has_shape_of(before)
    and at <= before.table_count
    and after.table_count == before.table_count + added
    and before.bytes.is_prefix_of(grown)
    and cuts.first == tag_bytes * at
    and cuts.first_gap == tag_bytes * added
    and cuts.second == before.entries_at + lane_count * before.entry_size * at
    and cuts.second_gap == lane_count * before.entry_size * added
    and cuts.end == before.row_size
}

proof fn tables_are_inserted(
  before: Rows,
  grown: [u8],
  after: Rows,
  at: Size,
  added: Size,
  cuts: Cuts,
) {
  require has_inserted(before, grown, after, at, added, cuts)
  require every row in 0..after.count {
    cuts.is_spread(grown, row * before.row_size, after.bytes, row * after.row_size)
  }

  claim every table in 0..at { after.cells(table) == before.cells(table) } by {
    prove every row in 0..after.count { same_bucket(before, table, after, table, row) } by {
      bucket_is_spread(before, grown, after, at, added, cuts, row, table)
    }

    same_table(before, table, after, table)
  }

  claim every table in at..at + added { after.is_free(table) } by { table_is_free(after, table) }
  claim every table in at + added..after.table_count {
    after.cells(table) == before.cells(table - added)
  } by {
    prove every row in 0..after.count { same_bucket(before, table - added, after, table, row) } by {
      bucket_is_spread(before, grown, after, at, added, cuts, row, table - added)
    }

    same_table(before, table - added, after, table)
  }
}

proof fn bucket_is_spread(
  before: Rows,
  grown: [u8],
  after: Rows,
  at: Size,
  added: Size,
  cuts: Cuts,
  row: Int,
  table: Int,
) {
  require has_inserted(before, grown, after, at, added, cuts)
  require 0 <= row < after.count, 0 <= table < before.table_count
  require cuts.is_spread(grown, row * before.row_size, after.bytes, row * after.row_size)
  claim same_bucket(before, table, after, if table < at { table } else { table + added }, row)

  comes_before(table, at, before.entry_size)
}

spec fn has_packed(a: [u8], from: Int, b: [u8], to: Int, size: Int, kept: [Int]) -> Bool {
  every table, was in kept { same_bytes(a, from + size * was, b, to + size * table, size) }
}

spec fn is_packed(before: Rows, after: Rows, row: Int, kept: [Int]) -> Bool {
  every table, was in kept { same_bucket(before, was, after, table, row) }
}

proof fn row_is_inside(wide: Rows, narrow: Rows, row: Int) {
  require narrow.has_shape_of(wide), narrow.table_count <= wide.table_count, 0 <= row < wide.count
  claim 0 <= row * narrow.row_size <= row * wide.row_size
  claim narrow.row_size <= wide.row_size, narrow.entries_at <= wide.entries_at
}

// A bucket stays the same as another if the bytes that change are all outside it.
proof fn bucket_stays(source: Rows, was: Int, before: Rows, after: Rows, table: Int, row: Int) {
  require same_bucket(source, was, before, table, row),
    after.has_layout_of(before),
    source.has_shape_of(before)
  require same_bucket(before, table, after, table, row)
  claim same_bucket(source, was, after, table, row)
}

proof fn early_bucket_stays(before: Rows, after: Rows, table: Int, row: Int, end: Int) {
  require after.has_layout_of(before),
    0 <= row < end <= before.count,
    0 <= table < before.table_count
  require same_bytes(before.bytes, 0, after.bytes, 0, end * before.row_size)
  claim same_bucket(before, table, after, table, row)
}

proof fn row_is_packed(
  first: Rows,
  before: Rows,
  between: [u8],
  after: Rows,
  row: Int,
  stays: [Bool],
) {
  spec kept = staying(stays)
  spec from = row * first.row_size
  spec to = row * after.row_size
  spec size = lane_count * first.entry_size

  require after.has_layout_of(before), after.has_shape_of(first), 0 <= row < first.count
  require stays.size == first.table_count, after.table_count == kept.size
  require differs_only_in(first.bytes, before.bytes, 0, from)
  require every done in 0..row { is_packed(first, before, done, kept) }
  require has_packed(before.bytes, from, between, to, tag_bytes, kept)
  require differs_only_in(before.bytes, between, to, to + after.entries_at)
  require has_packed(
    between,
    from + first.entries_at,
    after.bytes,
    to + after.entries_at,
    size,
    kept,
  )
  require differs_only_in(between, after.bytes, to + after.entries_at, to + after.row_size)

  claim every done in 0..row + 1 { is_packed(first, after, done, kept) }

  row_is_inside(first, after, row)
  prove every table, was in kept { same_bucket(first, was, after, table, row) }

  prove every done in 0..row {
    every table, was in kept { same_bucket(first, was, after, table, done) }
  } by {
    early_bucket_stays(before, after, table, done, row)
    bucket_stays(first, was, before, after, table, done)
  }
}

proof fn tables_are_retained(first: Rows, packed: Rows, after: Rows, kept: [Int]) {
  require after.has_layout_of(packed), after.has_shape_of(first), after.table_count == kept.size
  require every was in kept { 0 <= was < first.table_count }
  require every row in 0..first.count { is_packed(first, packed, row, kept) }
  require same_bytes(packed.bytes, 0, after.bytes, 0, after.count * after.row_size)
  claim every table, was in kept { after.cells(table) == first.cells(was) } by {
    prove every row in 0..first.count { same_bucket(first, was, after, table, row) } by {
      bucket_stays(first, was, packed, after, table, row)
    }

    same_table(first, was, after, table)
  }
}

spec fn keeps_other_buckets(before: Rows, after: Rows, changed: Int) -> Bool {
  every table in 0..before.table_count {
    every row in 0..before.count {
      table == changed or same_bucket(before, table, after, table, row)
    }
  }
}

// Only one bucket's bytes differ.
spec fn differs_only_in_bucket(before: Rows, after: Rows, row: Int, table: Int) -> Bool {
  tags = before.tags_start(row, table)
  entries = before.entries_start(row, table)
  after.has_layout_of(before)
    and after.bytes.size == before.bytes.size
    and every at in 0..before.bytes.size {
      tags <= at < tags + tag_bytes
        or entries <= at < entries + lane_count * before.entry_size
        or after.bytes[at] == before.bytes[at]
    }
}

proof fn other_bucket_stays(
  before: Rows,
  after: Rows,
  stored_row: Int,
  stored_table: Int,
  row: Int,
  table: Int,
) {
  require 0 <= stored_row < before.count, 0 <= stored_table < before.table_count
  require 0 <= row < before.count, 0 <= table < before.table_count
  require row != stored_row or table != stored_table
  require differs_only_in_bucket(before, after, stored_row, stored_table)
  claim same_bucket(before, table, after, table, row)

  bucket_is_inside(before, row, table)
  comes_before(row, stored_row, before.row_size)
}

proof fn bucket_is_copied(first: Rows, other: Rows, before: Rows, after: Rows, at: Int, row: Int) {
  require before.has_layout_of(first),
    other.has_shape_of(first),
    0 <= at < first.table_count,
    0 <= row < first.count
  require differs_only_in_bucket(before, after, row, at), keeps_other_buckets(first, before, at)
  require every done in 0..row { same_bucket(other, 0, before, at, done) }
  claim every done in 0..row { same_bucket(other, 0, after, at, done) }

  claim every table in 0..first.table_count {
    every each in 0..first.count { table == at or same_bucket(first, table, after, table, each) }
  } by {
    other_bucket_stays(before, after, row, at, each, table)
    bucket_stays(first, table, before, after, table, each)
  }
}
