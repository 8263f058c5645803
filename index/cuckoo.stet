// Partial-key cuckoo tables. A chunk has a 16-bit tag and a log position in one of two buckets.
// Either bucket can be worked out from the other and the tag, so an entry can move without its key.
// This module knows nothing of keys or logs.

import ./bucket { Bucket, Lane, Tag, lane_count }
import ./rows { Entry, Row, RowCount, Rows, Slot, window }

// How many full buckets an insertion searches from before it gives up.
const search_limit = 512

// The tag that a hash is stored under, and the rows of its two buckets in any table.
pub type Probe { tag: Tag, home: Row, other: Row }

// The tag comes from the hash's low bits, and the home bucket from its high ones.
pub inline fn Probe.new(hash: u64, rows: Rows) -> Probe {
  tag = max(u16.wrap(hash), 1)
  home = home_bucket(hash, rows.count)
  Probe { tag, home, other: alternate_bucket(home, tag, rows.count) }
}

// Starts loading the tags that `find` and `insert` will search.
pub inline fn prefetch_tags(rows: Rows, probe: Probe) {
  rows.prefetch_tags(probe.home)
  rows.prefetch_tags(probe.other)
}

pub inline fn prefetch_entries(rows: Rows, probe: Probe) {
  rows.prefetch_entries(probe.home)
  rows.prefetch_entries(probe.other)
}

// Returns the first slot that `find` would offer, more quickly.
pub inline fn first_candidate(rows: Rows, probe: Probe) -> Slot? {
  require rows.fits_one_window()

  rows.last_slot_with(probe.tag, probe.home, probe.other)
}

// Offers `confirm` each slot whose tag matches, from the last table to the first, and returns the
// first answer that it gives. Entries for other keys can match too.
pub inline fn find<T: Plain>(rows: Rows, probe: Probe, confirm: fn(Slot) -> T?) -> T? {
  var first = (lane_count * rows.table_count - 1) / window * window
  while first >= 0 {
    var home_lanes = rows.lanes_with(probe.tag, probe.home, first)
    var other_lanes = rows.lanes_with(probe.tag, probe.other, first)
    while (home_lanes | other_lanes) != 0 {
      row = if home_lanes >= other_lanes { probe.home } else { probe.other }
      lane = (home_lanes | other_lanes).bit_width() - 1
      if confirm(rows.slot(row, first + lane)) is some(found) { return found }
      if row == probe.home { home_lanes ^= u64(1) << lane }
      if row == probe.other { other_lanes ^= u64(1) << lane }
    }

    first -= window
  }

  none
}

// Adds an entry to a table, and displaces others if both of its buckets are full. Returns false if
// it finds no room.
pub inline fn insert(edit rows: Rows, table: Size, probe: Probe, entry: Entry) -> Bool {
  claim if not result { identical(rows, old rows) }

  home = rows.bucket(probe.home, table)
  other = rows.bucket(probe.other, table)
  row = if other.is_emptier_than(home) { probe.other } else { probe.home }
  emptier = if other.is_emptier_than(home) { other } else { home }
  slot = if emptier.is_full() {
    make_room(edit rows, table, probe.home, probe.other) else return false
  } else {
    rows.slot(row, lane_count * table + emptier.free_lane())
  }

  rows.set_tag(slot, probe.tag)
  rows.set_entry(slot, entry)
  true
}

// Frees a slot in one of two full buckets. It searches breadth first for a chain of moves that ends
// at a free lane, and moves nothing until it has one, so there's never an entry without a place.
fn make_room(edit rows: Rows, table: Size, home: Int, other: Int) -> Slot? {
  claim if result is none { identical(rows, old rows) }

  // One move is nearly always enough, and that needs no tree.
  for from in [home, other] {
    move = best_move(rows, table, from)
    if not move.bucket.is_full() {
      vacated = rows.slot(from, lane_count * table + move.lane)
      move_entry(edit rows, vacated, move.free_slot(rows, table))
      return vacated
    }
  }

  // The search's tree. Nodes 0 and 1 are its roots, and the entry in lane l of node n would move to
  // node 2 + 4n + l.
  var tree = [u32(0); search_limit]
  tree[0] = u32(home)
  tree[1] = u32(other)
  for node in 0..search_limit {
    from = Int(tree[node])
    move = best_move(rows, table, from)
    first_child = 2 + lane_count * node
    if not move.bucket.is_full() {
      return move_chain(
        edit rows,
        table,
        tree,
        first_child + move.lane,
        move.free_slot(rows, table),
      )
    }

    for lane in 0..min(lane_count, search_limit - first_child) {
      tree[first_child + lane] =
        u32(alternate_bucket(from, rows.bucket(from, table).tag(lane), rows.count))
    }
  }

  none
}

// The entry in `lane` could go to `bucket`, which is in row `to`.
data Move { lane: Lane, to: Row, bucket: Bucket }

// Finds the entry of a full bucket whose other bucket is emptiest. It doesn't branch on any, so all
// four are loaded at once.
inline fn best_move(rows: Rows, table: Size, from: Row) -> Move {
  tags = rows.bucket(from, table)

  // The lane is kept in the two bits of a bucket that matter least to how full it is.
  var best: u64 = u64.max_value()
  for lane in 0..lane_count {
    bucket = rows.bucket(alternate_bucket(from, tags.tag(lane), rows.count), table)
    best = min(best, (bucket.word & ~u64(3)) | u64(lane))
  }

  lane = Int(best & 3)
  to = alternate_bucket(from, tags.tag(lane), rows.count)
  Move { lane, to, bucket: rows.bucket(to, table) }
}

inline fn Move.free_slot(self, rows: Rows, table: Size) -> Slot {
  rows.slot(@to, lane_count * table + @bucket.free_lane())
}

inline fn move_entry(edit rows: Rows, from: Slot, to: Slot) {
  rows.set_tag(to, rows.tag(from))
  rows.set_entry(to, rows.entry(from))
}

// Makes the moves that lead from a root to `leaf`, last first, and returns the root's vacated slot.
// The chain is a shortest one, so it passes through no bucket twice.
fn move_chain(edit rows: Rows, table: Size, tree: [u32], leaf: Int, free: Slot) -> Slot {
  var node = leaf, to = free
  while node >= 2 {
    parent = (node - 2) / lane_count
    from = rows.slot(tree[parent], lane_count * table + (node - 2) % lane_count)
    move_entry(edit rows, from, to)
    (node, to) = (parent, from)
  }

  to
}

inline fn home_bucket(hash: u64, bucket_count: RowCount) -> Row {
  Int(hash.mul_high(u64(bucket_count)))
}

// An entry's two buckets add up to a number that its tag picks, modulo the count. Unlike the usual
// exclusive or, that works for any count, so a table needn't be rounded up to a power of two.
inline fn alternate_bucket(bucket: Row, tag: u16, bucket_count: RowCount) -> Row {
  sum = home_bucket(u64(tag) *% 0x9e37_79b9_7f4a_7c15, bucket_count)
  sum - bucket + if sum < bucket { bucket_count } else { 0 }
}

// However often an entry is displaced, it's in one of the two buckets that a lookup searches.
pub proof fn two_moves_lead_back(bucket: Row, tag: u16, bucket_count: RowCount) {
  require bucket < bucket_count

  spec other = alternate_bucket(bucket, tag, bucket_count)

  claim 0 <= other < bucket_count
  claim alternate_bucket(other, tag, bucket_count) == bucket
}
