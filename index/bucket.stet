// A bucket's four tags, packed in one word.

pub const lane_count = 4

// 0 marks a free lane, so it isn't a tag.
pub type Tag = u16 where it != 0
pub type Lane = Int where 0 <= it < lane_count

// Lanes are filled from the lowest up, and are never freed.
pub data Bucket { word: u64 }

// Returns 0 if the lane is free.
pub inline fn Bucket.tag(self, lane: Lane) -> u16 { u16.wrap(@word >> (16 * lane)) }

pub inline fn Bucket.is_full(self) -> Bool { @tag(lane_count - 1) != 0 }

// Compares two buckets by their highest lane in use. A tie may go either way.
pub inline fn Bucket.is_emptier_than(self, other: Bucket) -> Bool { @word < other.word }

pub inline fn Bucket.free_lane(self) -> Lane {
  require not @is_full()
  claim @tag(result) == 0

  (@word.bit_width() + 15) / 16
}
