// Merging with no limit: which tables it takes, what it keeps and what it reads.

import locator { Locator }
import ../index/samples { id, place, seed, twin }
import ./helpers/letters { index_after, summary }
import ./helpers/numbers { index_of, move_on }

test "sparse tables on both sides of a dense one become one table" {
  var index = index_of(30)
  moved = [0, 1, 2, 3, 4, 20, 21, 22, 23, 24]
  for n in moved { index.put(id(n), place(100 + n)) }
  before = index.stats()

  index.merge_sparse_tables()
  after = index.stats()
  expect before.tables == 4 and after.tables == 3 and after.log_records == 30
  expect after.index_bytes < before.index_bytes

  // It read the ten records that it kept, and no others.
  expect after.log_reads - before.log_reads == 10
  for n in 0..30 {
    expect index.get(id(n)) == place(if moved.has(n) { 100 + n } else { n })
  }
}

test "a table is sparse at half, and not above" {
  removed = each(4, 5)
  var index = index_of(10)
  for n in 0..removed { index.remove(id(n)) }
  index.merge_sparse_tables()
  expect index.stats().log_records == removed + if removed == 5 { 5 } else { 10 }
}

test "a deletion outlives merges while a dense table has its chunk, and no longer" {
  var index = index_of(10)
  index.remove(id(0))
  for _ in 0..10 { index.put(id(99), place(99)) }

  // The second table shrinks to just the deletion.
  index.merge_sparse_tables()
  expect index.stats().log_records == 10 + 1 + 1 and index.get(id(0)) is none

  // Now the first is sparse too, and its five chunks are all that's left of the two.
  for n in 1..5 { index.put(id(n), place(100 + n)) }
  index.merge_sparse_tables()
  expect index.stats().log_records == 5 + 5 and index.get(id(0)) is none
}

test "a chunk that's stored again after its deletion survives a merge" {
  var index = index_of(10)
  for n in 0..10 { index.remove(id(n)) }
  index.put(id(3), place(103))
  move_on(edit index, 200)
  index.merge_sparse_tables()
  for n in 0..10 {
    expect index.get(id(n)) == if n == 3 { some(place(103)) } else { none }
  }
}

test "once every chunk is removed, only the open table is left" {
  var index = index_of(100)
  for n in 0..100 { index.remove(id(n)) }
  index.merge_sparse_tables()
  expect index.stats().tables == 1 and index.stats().chunks == 0
  for n in 0..100 { expect index.get(id(n)) is none }
}

test "a second merge reads nothing and changes nothing" {
  var index = index_of(each(0, 10, 20, 30))
  for n in 0..30 {
    if n % 10 < 6 { index.put(id(n), place(100 + n)) }
  }

  index.merge_sparse_tables()
  before = index.stats()
  index.merge_sparse_tables()
  expect index.stats() == before
}

test "deletions that keep a table dense aren't read while the records that they hide stay" {
  var index = index_of(30)
  for n in [0, 1, 2, 10, 11, 12, 20, 21] { index.remove(id(n)) }
  move_on(edit index, 200)
  before = index.stats()
  index.merge_sparse_tables()
  expect index.stats() == before
}

test "a dense table's deletions are checked once when an older record goes, not at every merge" {
  var index = index_of(30)
  for n in [10, 11, 12, 13, 20, 21, 22, 23] { index.remove(id(n)) }
  move_on(edit index, 200)
  for n in 0..6 { index.put(id(n), place(100 + n)) }

  // It reads the four records that it moves, each deletion, and the record that each hides.
  reads = index.stats().log_reads
  index.merge_sparse_tables()
  before = index.stats()
  expect before.log_reads - reads == 4 + 8 + 8

  index.merge_sparse_tables()
  expect index.stats() == before
}

test "a shrunk table's deletions are checked when the only record that goes is its own" {
  var index = index_after("A1 B2 C3 D4 -A E5 E6 E7 F8 merge E9")

  // It reads the deletion of A and the record that it hides, and then the deletion again to copy
  // it.
  reads = index.stats().log_reads
  index.merge_sparse_tables()
  expect index.stats().log_reads - reads == 3
  expect summary(index) == "B2 C3 D4 E9 F8: 3 tables, 7 records"
}

test "a merge loses nothing when its own insertions fail" {
  var index = Locator.new(1000, seed)
  for n in 0..100 { index.put(twin(n), place(n)) }
  before = index.stats()
  index.merge_sparse_tables()
  expect index.stats().chunks == 100 and index.stats().index_bytes < before.index_bytes
  for n in 0..100 { expect index.get(twin(n)) == place(n) }
}

test "with steady turnover, the logs and the index stay bounded" {
  var index = index_of(100)
  for n in 100..3000 {
    index.put(id(n), place(n))
    index.remove(id(n - 50))
    if n % 10 == 0 { index.merge_sparse_tables() }
    expect index.stats().chunks == 100 and index.stats().tables <= 25
  }
}
