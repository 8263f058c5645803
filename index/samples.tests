// Identifiers and locations for the other tests.

import splitmix
import ./chunk_log { ChunkId, Location }

pub const seed: u64 = 2027

pub fn id(n: Int) -> ChunkId {
  var bytes = [u8(0); 32]
  bytes.store_le64(8, u64(n))
  bytes
}

// Under `seed`, all of these have the same hash, and so the same tag and buckets. Their first word
// cancels the hasher's first key, which hides the second word.
pub fn twin(n: Int) -> ChunkId {
  var bytes = id(n), state = seed
  bytes.store_le64(0, splitmix.next(edit state))
  bytes
}

pub fn place(n: Int) -> Location {
  Location { container: u64(n), offset: u64(n) * 3, length: 4096 }
}
