// Seeds, identifiers and locations for the other tests.

import random { Rng }
import splitmix
import ./chunk_log { ChunkId, Location }

// Twins collide under the first of these, as if it had leaked, and not under the second.
pub const seed: u64 = 2027
pub const seed_without_collisions: u64 = 2028

pub fn id(n: Int) -> ChunkId {
  var bytes = [u8(0); 32]
  bytes.store_le64(8, u64(n))
  bytes
}

// Under `seed`, all of these have the same hash, and so the same tag and buckets. Their first word
// cancels the hasher's first key, which hides the second word.
pub fn twin(n: Int) -> ChunkId {
  var bytes = id(n), state = seed
  bytes.store_le64(0, splitmix.next(edit state))
  bytes
}

// Which of a test's numbered chunks are twins.
pub type Twins = nowhere | odd | every_third | below(Int)

pub fn Twins.id_of(self, n: Int) -> ChunkId {
  is_twin = match self {
    :nowhere => false
    :odd => n % 2 == 1
    :every_third => n % 3 == 0
    :below(count) => n < count
  }

  if is_twin { twin(n) } else { id(n) }
}

// Low numbers come up more, so some chunks stay untouched in old tables.
pub fn draw_chunk(edit rng: Rng, count: Int) -> Int { min(rng.below(count), rng.below(count)) }

pub fn place(n: Int) -> Location {
  Location { container: u64(n), offset: u64(n) * 3, length: 4096 }
}
