// A bucket's four tags, packed in one word so that they're all compared at once.

pub const lane_count = 4

const lane_low_bits: u64 = 0x7fff_7fff_7fff_7fff

// 0 marks a free lane, so it isn't a tag.
pub type Tag = u16 where it != 0
pub type Lane = Int where 0 <= it < lane_count

// Lanes are filled from the lowest up, and are never freed.
pub type Bucket { word: u64 = 0 }

// A set of lanes. A member has the top one of its 16 bits set.
pub type Lanes { bits: u64 }

pub fn Bucket.empty() -> Bucket { Bucket {} }

// Returns 0 if the lane is free.
pub inline fn Bucket.tag(self, lane: Lane) -> u16 { lane_of(@word, lane) }

pub inline fn Bucket.set_tag(edit self, lane: Lane, tag: u16) {
  claim every each in 0..4 {
    @tag(each) == if each == lane { tag } else { (old self).tag(each) }
  }

  @word = (@word & ~(u64(0xffff) <<% (16 * lane))) | (u64(tag) <<% (16 * lane))
}

pub inline fn Bucket.is_full(self) -> Bool { @tag(lane_count - 1) != 0 }

// Compares two buckets by their highest lane in use. A tie may go either way.
pub inline fn Bucket.is_emptier_than(self, other: Bucket) -> Bool { @word < other.word }

pub inline fn Bucket.free_lane(self) -> Lane {
  require not @is_full()
  claim @tag(result) == 0

  (@word.bit_width() + 15) / 16
}

pub inline fn Bucket.lanes_with(self, tag: u16) -> Lanes {
  claim every lane in 0..4 { result.has(lane) == (@tag(lane) == tag) }

  wanted = in_every_lane(tag)
  proof lanes_differ(@word, wanted)
  zero_lanes(@word ^ wanted)
}

inline fn in_every_lane(tag: u16) -> u64 {
  claim every lane in 0..4 { lane_of(result, lane) == tag }

  u64(tag) * 0x0001_0001_0001_0001
}

inline fn zero_lanes(word: u64) -> Lanes {
  claim every lane in 0..4 { result.has(lane) == (lane_of(word, lane) == 0) }

  // Adding 0x7fff to a lane's low bits carries into its top bit unless they're all 0.
  Lanes { bits: ~(((word & lane_low_bits) + lane_low_bits) | word | lane_low_bits) }
}

inline fn lane_of(word: u64, lane: Lane) -> u16 { u16.wrap(word >> (16 * lane)) }

pub inline fn Lanes.is_empty(self) -> Bool { @bits == 0 }

pub inline fn Lanes.has(self, lane: Lane) -> Bool { ((@bits >> (16 * lane + 15)) & 1) == 1 }

// Removes and returns the lowest lane.
pub inline fn Lanes.pop(edit self) -> Lane? {
  if @is_empty() { return none }
  lane = @bits.trailing_zeros() / 16
  @bits &= @bits - 1
  lane
}

proof fn lanes_differ(a: u64, b: u64) {
  claim every lane in 0..4 {
    (lane_of(a ^ b, lane) == 0) == (lane_of(a, lane) == lane_of(b, lane))
  }
}
