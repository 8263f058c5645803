// Why displacing entries loses none of them, and a search misses none.

part of cuckoo

proof fn rows_pair_up(row: Int, tag: u16, row_count: RowCount) {
  require 0 <= row < row_count
  claim other_row(other_row(row, tag, row_count), tag, row_count) == row
}

pub proof fn one_item_changes(rows: Rows, slot: Slot, cell: Cell, earlier: Rows) {
  require earlier.owns(slot), rows.changes_only(slot, cell, earlier)
  claim replaces_item(rows, slot, earlier)

  prove every item: Item {
    copies(rows, slot.table(), item) - Int(item_in(rows, slot) == item)
      == copies(earlier, slot.table(), item) - Int(item_in(earlier, slot) == item)
  } by {
    one_cell_changes(
      rows.cells(slot.table()),
      earlier.cells(slot.table()),
      rows.index_of(slot),
      rows.count,
      item,
    )
  }
}

proof fn one_cell_changes(a: [Cell], b: [Cell], at: Int, row_count: RowCount, item: Item) {
  require 0 <= at < a.size,
    a.size == b.size,
    every index in 0..a.size { index == at or a[index] == b[index] }
  claim copies_in(a, row_count, item) - Int(item_of(a[at], at / lane_count, row_count) == item)
    == copies_in(b, row_count, item) - Int(item_of(b[at], at / lane_count, row_count) == item)

  // Without this lemma the search is long, and a program has to make it for itself.
  count_differs_at(
    range_list(0, a.size),
    at,
    index => item_of(a[index], index / lane_count, row_count) == item,
    index => item_of(b[index], index / lane_count, row_count) == item,
  )
}

proof fn ways_out_are_alternates(rows: Rows, table: Size, row: Row) {
  require row < rows.count
  claim every lane in 0..lane_count {
    way_out(rows, table, row, lane)
      == alternate_bucket(row, tag_of(rows, table, row, lane), rows.count)
  }
}

// No entry of this bucket can leave it in one move.
spec fn is_stuck(rows: Rows, table: Int, row: Int) -> Bool {
  every lane in 0..lane_count { is_full(rows, table, way_out(rows, table, row, lane)) }
}

proof fn lane_rides_along(bucket: Bucket, lane: Lane, best: u64) {
  spec marked = (bucket.word & ~u64(3)) | u64(lane)

  claim Int(marked & 3) == lane and (marked >> 48 != 0) == bucket.is_full()
  claim (min(best, marked) >> 48 != 0) == (best >> 48 != 0 and bucket.is_full())
}

spec fn has_same_bucket(rows: Rows, earlier: Rows, table: Int, row: Int) -> Bool {
  every lane in 0..lane_count {
    tag_of(rows, table, row, lane) == tag_of(earlier, table, row, lane)
  }
}

// If an earlier node had the parent's bucket, its child in the same lane would have this node's.
// So a chain that ends at a bucket's first node passes through no bucket twice.
proof fn parent_is_first(rows: Rows, table: Int, tree: [u32], node: Int) {
  require node >= 2, is_tree(rows, table, tree, node + 1), is_first(tree, node)
  claim is_first(tree, parent_of(node))

  prove every earlier in 0..parent_of(node) { tree[earlier] != tree[parent_of(node)] } by {
    spec child = 2 + lane_count * earlier + (node - 2) % lane_count
    prove tree[child] == child_row(rows, table, tree, child)
  }
}

spec fn Candidates.is_left(self, row: Int, lane: Int) -> Bool {
  @rows.has_tag(@probe.tag, row, lane)
    and ((row == @probe.home and (lane < @first or has_bit(@home_lanes, lane - @first)))
      or (row == @probe.other and (lane < @first or has_bit(@other_lanes, lane - @first))))
}

spec fn has_entry(rows: Rows, tag: u16, entry: Entry, row: Int, lane: Int) -> Bool {
  rows.has_tag(tag, row, lane)
    and rows.cells(lane / lane_count)[lane_count * row + lane % lane_count].entry == entry
}

proof fn one_bit_flips(lanes: u64, lane: Int) {
  require 0 <= lane < window_lanes
  claim every each in 0..window_lanes {
    each == lane or has_bit(lanes ^ (u64(1) << lane), each) == has_bit(lanes, each)
  }
}

// An item that has a probe's tag and lower row is in one of that probe's two rows.
proof fn items_are_in_their_rows(rows: Rows, probe: Probe) {
  require probe.is_for(rows.count)
  claim every table in 0..rows.table_count {
    every entry: Entry {
      copies(rows, table, probe.item(entry)) == 0
        or any lane in lane_count * table..lane_count * (table + 1) {
          has_entry(rows, probe.tag, entry, probe.home, lane)
            or has_entry(rows, probe.tag, entry, probe.other, lane)
        }
    }
  } by {
    spec index = index_with(rows.cells(table), rows.count, probe.item(entry))
    spec row = index / lane_count
    prove has_entry(rows, probe.tag, entry, row, lane_count * table + index % lane_count)
  }
}

// Where an item is, if the cells have it.
pub spec fn index_with(cells: [Cell], row_count: RowCount, item: Item) -> Int {
  opaque

  claim copies_in(cells, row_count, item) == 0
    or (0 <= result < cells.size and item_of(cells[result], result / lane_count, row_count) == item)

  proof unfold copies_in(cells, row_count, item)

  range_list(0, cells.size)
      .find_where(index => item_of(cells[index], index / lane_count, row_count) == item)
    else 0
}

pub proof fn cell_is_counted(cells: [Cell], row_count: RowCount, index: Int) {
  require 0 <= index < cells.size
  claim if item_of(cells[index], index / lane_count, row_count) is some(item) {
    copies_in(cells, row_count, item) > 0
  }

  // A program that imports the package doesn't find the proof without these.
  if item_of(cells[index], index / lane_count, row_count) is some(item) {
    prove range_list(0, cells.size)[index] == index
    count_range(
      range_list(0, cells.size),
      each => item_of(cells[each], each / lane_count, row_count) == item,
    )
    unfold copies_in(cells, row_count, item)
  }
}
