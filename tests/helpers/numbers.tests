// Indexes of chunks that are named by numbers. Chunk n is `id(n)`, and is put at `place(n)`.

import locator { Locator }
import ../../index/samples { id, place, seed }

// Puts `count` chunks, from `first` on.
pub fn put_all(edit index: Locator, first: Int, count: Int) {
  for n in first..first + count { index.put(id(n), place(n)) }
}

// Returns an index with chunks 0 up to `count`.
pub fn index_of(count: Int, capacity: Int = 10, its_seed: u64 = seed) -> Locator {
  var index = Locator.new(capacity, its_seed)
  put_all(edit index, first: 0, count)
  index
}

// Writes enough new chunks to seal the open table.
pub fn move_on(edit index: Locator, first: Int) {
  tables = index.stats().tables
  var n = first
  while index.stats().tables == tables {
    index.put(id(n), place(n))
    n += 1
  }
}
