// A partial-key cuckoo table. An entry is a 16-bit tag and a 32-bit log position, and lives in one
// of two buckets. Either bucket can be worked out from the other and the tag, so an entry can move
// without its key. This module knows nothing of keys or logs.

import ./bucket { Bucket, Lane, Tag, lane_count }
import ./chunk_log { Capacity }

// Insertions into four-lane buckets start to fail at a load of about 97%.
const load_percent = 95

// A small table varies more, and would often fail below that load without these.
const spare_buckets = 4

// How many full buckets an insertion searches from before it gives up.
const search_limit = 512

// Positions are kept apart from tags, so that a lookup that matches no tag doesn't load them.
pub type Cuckoo { buckets: List<Bucket>, positions: List<[u32; lane_count]> }

// Where an entry is. It's good until the next insertion.
pub type Slot { bucket: Int, lane: Lane }

pub fn Cuckoo.new(capacity: Capacity) -> Cuckoo {
  count = (capacity * 100).ceil_div(load_percent * lane_count) + spare_buckets
  Cuckoo {
    buckets: List.filled(count, Bucket.empty()),
    positions: List.filled(count, [u32(0); lane_count]),
  }
}

pub fn Cuckoo.byte_count(self) -> Int { @buckets.size * lane_count * (2 + 4) }

// Starts loading the two buckets that `find` will search.
pub inline fn Cuckoo.prefetch(self, hash: u64) {
  home = home_bucket(hash, @buckets.size)
  @buckets.prefetch(home)
  @buckets.prefetch(alternate_bucket(home, tag_of(hash), @buckets.size))
}

// Offers `confirm` the position of each entry whose tag matches, and returns the first slot that it
// accepts. Entries for other keys can match too.
pub inline fn Cuckoo.find(self, hash: u64, confirm: fn(u32) -> Bool) -> Slot? {
  tag = tag_of(hash)
  home = home_bucket(hash, @buckets.size)
  other = alternate_bucket(home, tag, @buckets.size)
  var home_lanes = @buckets[home].lanes_with(tag)
  var other_lanes = @buckets[other].lanes_with(tag)
  if home_lanes.is_empty() & other_lanes.is_empty() { return none }

  while home_lanes.pop() is some(lane) {
    if confirm(@positions[home][lane]) { return Slot { bucket: home, lane } }
  }

  if other == home { return none }
  while other_lanes.pop() is some(lane) {
    if confirm(@positions[other][lane]) { return Slot { bucket: other, lane } }
  }

  none
}

pub fn Cuckoo.set_position(edit self, slot: Slot, position: u32) {
  @positions[slot.bucket][slot.lane] = position
}

// Adds an entry, and displaces others if both of its buckets are full. Returns false if it finds no
// room.
pub fn Cuckoo.insert(edit self, hash: u64, position: u32) -> Bool {
  claim if not result { identical(self, old self) }

  tag = tag_of(hash)
  home = home_bucket(hash, @buckets.size)
  other = alternate_bucket(home, tag, @buckets.size)
  emptier = if @buckets[other].is_emptier_than(@buckets[home]) { other } else { home }
  slot = if @buckets[emptier].is_full() {
    @make_room(home, other) else return false
  } else {
    Slot { bucket: emptier, lane: @buckets[emptier].free_lane() }
  }

  @store(slot, tag, position)
  true
}

// Frees a slot in one of two full buckets. It searches breadth first for a chain of moves that ends
// at a free lane, and moves nothing until it has one, so there's never an entry without a place.
fn Cuckoo.make_room(edit self, home: Int, other: Int) -> Slot? {
  claim if result is none { identical(self, old self) }

  // The search's tree. Nodes 0 and 1 are its roots, and the entry in lane l of node n would move to
  // node 2 + 4n + l.
  var tree = [u32(0); search_limit]
  tree[0] = u32(home)
  tree[1] = u32(other)
  for node in 0..search_limit {
    from = Int(tree[node])
    for lane in 0..lane_count {
      to = alternate_bucket(from, @buckets[from].tag(lane), @buckets.size)
      child = 2 + lane_count * node + lane
      if not @buckets[to].is_full() {
        return @move_chain(tree, child, Slot { bucket: to, lane: @buckets[to].free_lane() })
      }

      if child < search_limit { tree[child] = u32(to) }
    }
  }

  none
}

// Makes the moves that lead from a root to `leaf`, last first, and returns the root's vacated slot.
// The chain is a shortest one, so it passes through no bucket twice.
fn Cuckoo.move_chain(edit self, tree: [u32], leaf: Int, free: Slot) -> Slot {
  var node = leaf, to = free
  while node >= 2 {
    parent = (node - 2) / lane_count
    from = Slot { bucket: Int(tree[parent]), lane: (node - 2) % lane_count }
    @store(to, @buckets[from.bucket].tag(from.lane), @positions[from.bucket][from.lane])
    (node, to) = (parent, from)
  }

  to
}

inline fn Cuckoo.store(edit self, slot: Slot, tag: u16, position: u32) {
  @buckets[slot.bucket].set_tag(slot.lane, tag)
  @set_position(slot, position)
}

// The tag comes from the hash's low bits, and the home bucket from its high ones.
inline fn tag_of(hash: u64) -> Tag { max(u16.wrap(hash), 1) }

inline fn home_bucket(hash: u64, bucket_count: Int) -> Int { Int(hash.mul_high(u64(bucket_count))) }

// An entry's two buckets add up to a number that its tag picks, modulo the count. Unlike the usual
// exclusive or, that works for any count, so a table needn't be rounded up to a power of two.
inline fn alternate_bucket(bucket: Int, tag: u16, bucket_count: Int) -> Int {
  sum = home_bucket(u64(tag) *% 0x9e37_79b9_7f4a_7c15, bucket_count)
  sum - bucket + if sum < bucket { bucket_count } else { 0 }
}

// However often an entry is displaced, it's in one of the two buckets that a lookup searches.
pub proof fn two_moves_lead_back(bucket: Int, tag: u16, bucket_count: Size) {
  require 0 <= bucket < bucket_count

  spec other = alternate_bucket(bucket, tag, bucket_count)

  claim 0 <= other < bucket_count
  claim alternate_bucket(other, tag, bucket_count) == bucket
}
