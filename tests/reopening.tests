// Reopening after saves that finished.

import locator { Locator, Stats }
import ../index/samples { id, place, seed, seed_without_collisions, twin }
import ./helpers/disk { Disk }
import ./helpers/letters { at, chunk, index_after, run, summary }

test "a reopened index has the saved chunks and statistics, and goes on filling its open table" {
  var index = index_after("A1 B2 C3 D4 E5 A6 -B"), disk = Disk {}
  expect disk.save(edit index) == 7

  var reopened = disk.reopen(4, seed)
  expect reopened.stats() == Stats { ..index.stats(), log_reads: 0 }
  expect summary(reopened) == "A6 C3 D4 E5: 2 tables, 7 records"
  expect disk.steps_to_save(edit reopened).is_empty()

  run(edit reopened, "F7")
  expect reopened.stats().tables == 2
  run(edit reopened, "G8")
  expect reopened.stats().tables == 3
  expect disk.save(edit reopened) == 2
}

test "a deletion is saved for as long as it hides a record" {
  var index = index_after("A1 B2 C3 D4 -A E5 E6 E7 F8"), disk = Disk {}
  disk.save(edit index)
  run(edit index, "merge")
  disk.save(edit index)
  index = disk.reopen(4, seed)
  expect summary(index) == "B2 C3 D4 E7 F8: 3 tables, 7 records"

  run(edit index, "-B merge")
  disk.save(edit index)
  expect summary(disk.reopen(4, seed)) == "C3 D4 E7 F8: 2 tables, 5 records"
}

test "with no files, the index is empty" {
  expect Disk {}.reopen(4, seed).stats() == Locator.new(4, seed).stats()
  expect summary(Disk {}.reopen(4, seed)) == ": 1 tables, 0 records"
}

test "another capacity is refused, even for an empty index" {
  var index = index_after(each("A1 B2 C3 D4 E5 A6 -B", "")), disk = Disk {}
  disk.save(edit index)
  expect disk.reopen(each(3, 5), seed) fails :wrong_capacity(4)
}

test "a new seed changes no answer, though the records no longer fit in one table" {
  var index = Locator.new(100, seed_without_collisions), disk = Disk {}
  for n in 0..20 { index.put(twin(n), place(n)) }
  disk.save(edit index)

  index = disk.reopen(100, seed)
  expect index.stats().tables == 3
  for n in 0..20 { expect index.get(twin(n)) == place(n) }

  index.remove(twin(0))
  run(edit index, "A1 merge")
  disk.save(edit index)
  index = disk.reopen(100, seed_without_collisions)
  expect index.stats().chunks == 20 and index.get(chunk('A')) == at(1)
  expect index.get(twin(0)) is none
  for n in 1..20 { expect index.get(twin(n)) == place(n) }
}

test "after a seed leaks, reopening with a new one and merging wins the memory back" {
  var index = Locator.new(1000, seed), disk = Disk {}
  for n in 0..400 { index.put(twin(n), place(n)) }
  disk.save(edit index)
  expect index.stats().tables == 50

  index = disk.reopen(1000, seed_without_collisions)
  index.merge_sparse_tables()
  expect index.stats().tables == 2 and disk.save(edit index) == 392
  for n in 0..400 { expect index.get(twin(n)) == place(n) }
}

test "the smallest and largest values aren't taken for deletions" {
  var index = Locator.new(4, seed), disk = Disk {}
  index.put([0; 32], at(0))
  index.put([255; 32], at(u64.max_value()))
  disk.save(edit index)

  index = disk.reopen(4, seed)
  expect index.get([0; 32]) == at(0) and index.get([255; 32]) == at(u64.max_value())
}
