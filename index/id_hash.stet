// Hashes an identifier to the 64 bits that pick its tag and its home bucket.
//
// A digest's own bits would do for honest data, but whoever supplies a backup could search for nine
// chunks that share a tag and a bucket, and so have a table sealed while it's nearly empty. They
// can't aim at that without the seed. The hash is keyed, but it isn't cryptographic.

import splitmix
import ./chunk_log { ChunkId }

pub type IdHasher { keys: [u64; 4] }

pub fn IdHasher.new(seed: u64) -> IdHasher {
  var state = seed, keys = [u64(0); 4]
  for edit key in keys { key = splitmix.next(edit state) }
  IdHasher { keys }
}

pub inline fn IdHasher.hash(self, id: ChunkId) -> u64 {
  front = fold(id.load_le64(0) ^ @keys[0], id.load_le64(8) ^ @keys[1])
  back = fold(id.load_le64(16) ^ @keys[2], id.load_le64(24) ^ @keys[3])
  fold(front ^ back, splitmix.increment)
}

inline fn fold(a: u64, b: u64) -> u64 { (a *% b) ^ a.mul_high(b) }
