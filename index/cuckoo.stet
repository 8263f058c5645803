// Partial-key cuckoo tables. A chunk has a 16-bit tag and a log position in one of two buckets.
// Either bucket can be worked out from the other and the tag, so an entry can move without its key.
// This module knows nothing of keys or logs.

part proofs/cuckoo

import ./bucket { Bucket, Lane, Tag, lane_count }
import ./rows { Cell, Entry, Row, RowCount, Rows, Slot, highest_lane, window_lanes }

// How many full buckets an insertion searches from before it gives up.
const search_limit = 512

// The tag that a hash is stored under, and the rows of its two buckets in any table.
pub type Probe { tag: Tag, home: Row, other: Row }

// The tag comes from the hash's low bits, and the home bucket from its high ones.
pub inline fn Probe.new(hash: u64, rows: Rows) -> Probe {
  claim result == probe_for(hash, rows.count)

  Probe.among(hash, rows.count)
}

inline fn Probe.among(hash: u64, row_count: RowCount) -> Probe {
  claim result.is_for(row_count)

  tag = max(u16.wrap(hash), 1)
  home = home_bucket(hash, row_count)
  Probe { tag, home, other: alternate_bucket(home, tag, row_count) }
}

// Starts loading the tags that `candidates` and `insert` will search.
pub inline fn prefetch_tags(rows: Rows, probe: Probe) {
  rows.prefetch_tags(probe.home)
  rows.prefetch_tags(probe.other)
}

pub inline fn prefetch_entries(rows: Rows, probe: Probe) {
  rows.prefetch_entries(probe.home)
  rows.prefetch_entries(probe.other)
}

// Returns the first of the `candidates`, more quickly.
pub inline fn first_candidate(rows: Rows, probe: Probe) -> Slot? {
  require rows.fits_one_window()
  claim if result is some(slot) { item_in(rows, slot) is not none }
  claim if result is none and probe.is_for(rows.count) {
    every table in 0..rows.table_count {
      every entry: Entry { copies(rows, table, probe.item(entry)) == 0 }
    }
  }

  proof if probe.is_for(rows.count) { items_are_in_their_rows(rows, probe) }
  rows.last_slot_with(probe.tag, probe.home, probe.other)
}

// The slots whose tag matches, from the last table to the first. Entries for other keys can match
// too. The two masks have the lanes that are left in the window from lane `first` on.
pub type Candidates {
  pub readonly rows: read Rows,
  pub readonly probe: Probe,
  first: Size,
  home_lanes: u64 = 0,
  other_lanes: u64 = 0,
}
  claim @first % window_lanes == 0
  claim are_matches(@home_lanes, @rows, @probe.tag, @probe.home, @first)
  claim are_matches(@other_lanes, @rows, @probe.tag, @probe.other, @first)

pub inline fn candidates(rows: Rows, probe: Probe) -> Candidates {
  claim identical(result.rows, rows) and result.probe == probe

  // None of the entries that were stored with this probe is left out.
  claim if probe.is_for(rows.count) {
    every table in 0..rows.table_count {
      every entry: Entry {
        copies(rows, table, probe.item(entry)) == 0 or result.will_offer(table, entry)
      }
    }
  }

  proof if probe.is_for(rows.count) { items_are_in_their_rows(rows, probe) }

  // Comparing the last window here, outside the loop, makes a search a little quicker.
  first = (lane_count * rows.table_count - 1) / window_lanes * window_lanes
  Candidates {
    rows,
    probe,
    first,
    home_lanes: rows.lanes_with(probe.tag, probe.home, first),
    other_lanes: rows.lanes_with(probe.tag, probe.other, first),
  }
}

pub Candidates is Iterator {
  inline fn next(edit self) -> Slot? {
    claim identical(@rows, old @rows) and @probe == old @probe
    claim if result is some(slot) { item_in(@rows, slot) is not none }
    claim every table in 0..@rows.table_count {
      every entry: Entry {
        if (old self).will_offer(table, entry) {
          result is some(slot)
            and (@will_offer(table, entry)
              or (slot.table() == table and @rows.cell_in(slot).entry == entry))
        }
      }
    }

    while (@home_lanes | @other_lanes) == 0 {
      invariant identical(@rows, old @rows) and @probe == old @probe
      invariant every row: Row {
        every lane: Size {
          if (old self).is_left(row, lane) { @is_left(row, lane) }
        }
      }

      if @first == 0 { return none }
      @first -= window_lanes
      @home_lanes = @rows.lanes_with(@probe.tag, @probe.home, @first)
      @other_lanes = @rows.lanes_with(@probe.tag, @probe.other, @first)
    }

    spec before = self
    proof highest_lane(@home_lanes, @other_lanes)
    row = if @home_lanes >= @other_lanes { @probe.home } else { @probe.other }
    lane = (@home_lanes | @other_lanes).bit_width() - 1
    prove @rows.has_tag(@probe.tag, row, @first + lane)
    proof one_bit_flips(@home_lanes, lane)
    proof one_bit_flips(@other_lanes, lane)
    if row == @probe.home { @home_lanes ^= u64(1) << lane }
    if row == @probe.other { @other_lanes ^= u64(1) << lane }
    prove every each_row: Row {
      every each_lane: Size {
        if before.is_left(each_row, each_lane) {
          @is_left(each_row, each_lane) or (each_row == row and each_lane == @first + lane)
        }
      }
    }

    @rows.slot(row, @first + lane)
  }
}

// Adds an entry to a table, and displaces others if both of its buckets are full. Returns false if
// it finds no room.
pub inline fn insert(edit rows: Rows, table: Size, probe: Probe, entry: Entry) -> Bool {
  proved require table < rows.table_count and probe.is_for(rows.count)
  claim if not result { identical(rows, old rows) }

  // The table has just what it had, and the new entry. Each is in one of its own two buckets.
  claim rows.keeps_other_tables(table, old rows)
  claim if result {
    every item: Item {
      copies(rows, table, item) == copies(old rows, table, item) + Int(item == probe.item(entry))
    }
  }

  home = rows.bucket(probe.home, table)
  other = rows.bucket(probe.other, table)
  row = if other.is_emptier_than(home) { probe.other } else { probe.home }
  emptier = if other.is_emptier_than(home) { other } else { home }
  slot = if emptier.is_full() {
    make_room(edit rows, table, probe.home, probe.other) else return false
  } else {
    rows.slot(row, lane_count * table + emptier.free_lane())
  }

  proof rows_pair_up(probe.home, probe.tag, rows.count)
  store(edit rows, slot, Cell { tag: probe.tag, entry })
  true
}

inline fn store(edit rows: Rows, slot: Slot, cell: Cell) {
  proved require rows.owns(slot)
  claim rows.changes_only(slot, cell, old rows) and replaces_item(rows, slot, old rows)

  rows.set_tag(slot, cell.tag)
  rows.set_entry(slot, cell.entry)
  proof one_item_changes(rows, slot, cell, old rows)
}

// Frees a slot in one of two full buckets. It searches breadth first for a chain of moves that ends
// at a free lane, and moves nothing until it has one, so there's never an entry without a place.
fn make_room(edit rows: Rows, table: Size, home: Row, other: Row) -> Slot? {
  proved require table < rows.table_count
    and is_full(rows, table, home)
    and is_full(rows, table, other)
  claim if result is none { identical(rows, old rows) }
  claim if result is some(slot) {
    is_vacant(rows, table, slot, old rows)
      and (rows.row_of(slot) == home or rows.row_of(slot) == other)
  }

  // One move is nearly always enough, and that needs no tree.
  for from in [home, other] {
    move = best_move(rows, table, from)
    if not move.bucket.is_full() {
      vacated = rows.slot(from, lane_count * table + move.lane)
      move_entry(edit rows, vacated, move.free_slot(rows, table), proof_only(old rows))
      return vacated
    }
  }

  // The search's tree. Nodes 0 and 1 are its roots, and the entry in lane l of node n would move to
  // node 2 + 4n + l.
  var tree = [u32(0); search_limit]
  tree[0] = u32(home)
  tree[1] = u32(other)
  for node in 0..search_limit {
    invariant is_tree(rows, table, tree, min(2 + lane_count * node, search_limit))
    invariant every earlier in 0..node { is_stuck(rows, table, tree[earlier]) }

    from = Int(tree[node])
    move = best_move(rows, table, from)
    first_child = 2 + lane_count * node
    if not move.bucket.is_full() {
      // An earlier node with this bucket would have found the same move.
      prove is_first(tree, node)
      return move_chain(
        edit rows,
        table,
        tree,
        first_child + move.lane,
        move.free_slot(rows, table),
      )
    }

    proof ways_out_are_alternates(rows, table, from)
    for lane in 0..min(lane_count, search_limit - first_child) {
      invariant every child in first_child..first_child + lane {
        tree[child] == way_out(rows, table, from, child - first_child)
      }

      tree[first_child + lane] =
        u32(alternate_bucket(from, rows.bucket(from, table).tag(lane), rows.count))
    }
  }

  none
}

// The entry in `lane` could go to `bucket`, which is in row `to`.
data Move { lane: Lane, to: Row, bucket: Bucket }

// Finds the entry of a full bucket whose other bucket is emptiest. It doesn't branch on any, so all
// four are loaded at once.
inline fn best_move(rows: Rows, table: Size, from: Row) -> Move {
  proved require table < rows.table_count and from < rows.count
  claim result.is_in(rows, table) and result.to == way_out(rows, table, from, result.lane)
  claim result.bucket.is_full() == is_stuck(rows, table, from)

  tags = rows.bucket(from, table)

  proof ways_out_are_alternates(rows, table, from)

  // The lane is kept in the two bits of a bucket that matter least to how full it is.
  var best: u64 = u64.max_value()
  for lane in 0..lane_count {
    invariant (best >> 48 != 0)
      == every earlier in 0..lane { is_full(rows, table, way_out(rows, table, from, earlier)) }
    invariant best >> 48 != 0 or not is_full(rows, table, way_out(rows, table, from, Int(best & 3)))

    bucket = rows.bucket(alternate_bucket(from, tags.tag(lane), rows.count), table)
    prove bucket.is_full() == is_full(rows, table, way_out(rows, table, from, lane))
    proof lane_rides_along(bucket, lane, best)
    best = min(best, (bucket.word & ~u64(3)) | u64(lane))
  }

  lane = Int(best & 3)
  to = alternate_bucket(from, tags.tag(lane), rows.count)
  Move { lane, to, bucket: rows.bucket(to, table) }
}

inline fn Move.free_slot(self, rows: Rows, table: Size) -> Slot {
  proved require table < rows.table_count and @is_in(rows, table)
  claim is_vacant(rows, table, result, rows) and rows.row_of(result) == @to

  rows.slot(@to, lane_count * table + @bucket.free_lane())
}

// `start` is the rows as they were before the first move.
inline fn move_entry(edit rows: Rows, from: Slot, to: Slot, start: ProofOnly<Rows>) {
  proved require rows.owns(from) and is_vacant(rows, from.table(), to, start)
  proved require rows.row_of(to) == other_row(rows.row_of(from), rows.cell_in(from).tag, rows.count)
  claim is_vacant(rows, from.table(), from, start)
  claim rows.changes_only(to, (old rows).cell_in(from), old rows)

  proof rows_pair_up(rows.row_of(from), rows.cell_in(from).tag, rows.count)
  store(edit rows, to, Cell { tag: rows.tag(from), entry: rows.entry(from) })
}

// Makes the moves that lead from a root to `leaf`, last first, and returns the root's vacated slot.
// The chain is a shortest one, so it passes through no bucket twice.
fn move_chain(edit rows: Rows, table: Size, tree: [u32], leaf: Int, free: Slot) -> Slot {
  spec last = parent_of(leaf)

  proved require leaf >= 2 and is_tree(rows, table, tree, last + 1) and is_first(tree, last)
  proved require is_vacant(rows, table, free, rows) and not is_full(rows, table, rows.row_of(free))
  proved require rows.row_of(free) == child_row(rows, table, tree, leaf)
  claim is_vacant(rows, table, result, old rows)
  claim rows.row_of(result) == tree[0] or (last > 0 and rows.row_of(result) == tree[1])

  var node = leaf, to = free
  while node >= 2 {
    invariant is_vacant(rows, table, to, old rows)
    invariant if node == leaf {
      to == free
    } else {
      0 <= node <= last and rows.row_of(to) == tree[node] and is_first(tree, node)
    }

    invariant every earlier in 0..min(node, last + 1) {
      has_same_bucket(rows, old rows, table, tree[earlier])
    }

    proof if node != leaf { parent_is_first(old rows, table, tree, node) }

    // No move that's still to be made starts from the bucket that this one changes.
    prove every earlier in 0..=parent_of(node) { tree[earlier] != rows.row_of(to) }
    prove has_same_bucket(rows, old rows, table, tree[parent_of(node)])
    parent = (node - 2) / lane_count
    from = rows.slot(tree[parent], lane_count * table + (node - 2) % lane_count)
    move_entry(edit rows, from, to, proof_only(old rows))
    (node, to) = (parent, from)
  }

  to
}

inline fn home_bucket(hash: u64, bucket_count: RowCount) -> Row {
  Int(hash.mul_high(u64(bucket_count)))
}

// An entry's two buckets add up to a number that its tag picks, modulo the count. Unlike the usual
// exclusive or, that works for any count, so a table needn't be rounded up to a power of two.
inline fn alternate_bucket(bucket: Row, tag: u16, bucket_count: RowCount) -> Row {
  sum = home_bucket(u64(tag) *% 0x9e37_79b9_7f4a_7c15, bucket_count)
  sum - bucket + if sum < bucket { bucket_count } else { 0 }
}

// However often an entry is displaced, it's in one of the two buckets that a lookup searches.
pub proof fn two_moves_lead_back(bucket: Row, tag: u16, bucket_count: RowCount) {
  require bucket < bucket_count

  spec other = alternate_bucket(bucket, tag, bucket_count)

  claim 0 <= other < bucket_count
  claim alternate_bucket(other, tag, bucket_count) == bucket
}

// An entry, with its tag and the lower of its two rows. Moving it changes none of these.
pub data Item { tag: u16, row: Int, entry: Entry }

pub spec fn Item.flagged(self, is_retired: Bool) -> Item {
  Item { ..self, entry: Entry { ..@entry, is_retired } }
}

// How many of a table's slots hold this item.
pub spec fn copies(rows: Rows, table: Int, item: Item) -> Int {
  claim result >= 0

  copies_in(rows.cells(table), rows.count, item)
}

pub spec fn copies_in(cells: [Cell], row_count: RowCount, item: Item) -> Int {
  opaque

  claim result >= 0

  range_list(0, cells.size)
    .count(index => item_of(cells[index], index / lane_count, row_count) == item)
}

pub spec fn item_of(cell: Cell, row: Int, row_count: RowCount) -> Item? {
  if cell.tag == 0 or not 0 <= row < row_count { return none }
  Item { tag: cell.tag, row: min(row, other_row(row, cell.tag, row_count)), entry: cell.entry }
}

pub spec fn item_in(rows: Rows, slot: Slot) -> Item? {
  if rows.owns(slot) { item_of(rows.cell_in(slot), rows.row_of(slot), rows.count) } else { none }
}

// The slot's item has replaced the one that it had.
pub spec fn replaces_item(rows: Rows, slot: Slot, earlier: Rows) -> Bool {
  every item: Item {
    copies(rows, slot.table(), item) - Int(item_in(rows, slot) == item)
      == copies(earlier, slot.table(), item) - Int(item_in(earlier, slot) == item)
  }
}

pub spec fn Probe.item(self, entry: Entry) -> Item {
  Item { tag: @tag, row: min(@home, @other), entry }
}

// The proofs need only that a hash always has the same probe.
pub spec fn probe_for(hash: u64, row_count: RowCount) -> Probe {
  opaque

  claim result.is_for(row_count)

  Probe.among(hash, row_count)
}

pub spec fn Probe.is_for(self, row_count: RowCount) -> Bool {
  @home < row_count and @other == other_row(@home, @tag, row_count)
}

// Whether a slot of this table that has this entry is still to come.
pub spec fn Candidates.will_offer(self, table: Int, entry: Entry) -> Bool {
  opaque

  any lane in lane_count * table..lane_count * (table + 1) {
    (@is_left(@probe.home, lane) and has_entry(@rows, @probe.tag, entry, @probe.home, lane))
      or (@is_left(@probe.other, lane) and has_entry(@rows, @probe.tag, entry, @probe.other, lane))
  }
}

spec fn other_row(row: Int, tag: u16, row_count: RowCount) -> Int {
  opaque

  claim 0 <= result < row_count

  if 0 <= row < row_count { alternate_bucket(row, tag, row_count) } else { 0 }
}

// The spec functions from here on can't move to proofs/, since a type's claim or a `proved require`
// uses each of them. Importers have to keep those too, and `stet publish` won't pass the claims on
// to them if they rest on a proofs folder. Only slow/importers.sh would notice.

// The slot can be overwritten, since the table's other slots hold all that it had at the start.
spec fn is_vacant(rows: Rows, table: Int, slot: Slot, start: Rows) -> Bool {
  rows.owns(slot)
    and slot.table() == table
    and rows.keeps_other_tables(table, start)
    and every item: Item {
      copies(rows, table, item) - Int(item_in(rows, slot) == item) == copies(start, table, item)
    }
}

spec fn tag_of(rows: Rows, table: Int, row: Int, lane: Int) -> u16 {
  if 0 <= row < rows.count and 0 <= lane < lane_count {
    rows.cells(table)[lane_count * row + lane].tag
  } else {
    0
  }
}

spec fn is_full(rows: Rows, table: Int, row: Int) -> Bool {
  tag_of(rows, table, row, lane_count - 1) != 0
}

// The row that the entry in this lane would move to.
spec fn way_out(rows: Rows, table: Int, row: Int, lane: Int) -> Int {
  other_row(row, tag_of(rows, table, row, lane), rows.count)
}

spec fn Move.is_in(self, rows: Rows, table: Int) -> Bool {
  @to < rows.count
    and every lane in 0..lane_count { @bucket.tag(lane) == tag_of(rows, table, @to, lane) }
}

spec fn parent_of(node: Int) -> Int { (node - 2) / lane_count }

spec fn child_row(rows: Rows, table: Int, tree: [u32], node: Int) -> Int {
  if node < 2 or parent_of(node) >= tree.size { return -1 }
  way_out(rows, table, tree[parent_of(node)], (node - 2) % lane_count)
}

// The first `size` nodes are full buckets, and each but the roots is a way out of its parent.
spec fn is_tree(rows: Rows, table: Int, tree: [u32], size: Int) -> Bool {
  size <= tree.size and every node in 0..size {
    is_full(rows, table, tree[node])
      and (node < 2 or tree[node] == child_row(rows, table, tree, node))
  }
}

// No earlier node has this one's bucket.
spec fn is_first(tree: [u32], node: Int) -> Bool {
  0 <= node < tree.size and every earlier in 0..node { tree[earlier] != tree[node] }
}

spec fn are_matches(lanes: u64, rows: Rows, tag: u16, row: Int, first: Int) -> Bool {
  every lane in 0..window_lanes {
    if has_bit(lanes, lane) { rows.has_tag(tag, row, first + lane) }
  }
}
