// What a save hands over, and what it leaves in the files.

import locator { Locator }
import ../index/samples { id, place, seed, seed_without_collisions }
import ./helpers/disk { Disk }
import ./helpers/numbers { index_of }

test "a save hands over each record once" {
  var index = index_of(25), disk = Disk {}
  expect disk.save(edit index) == 25

  index.put(id(0), place(100))
  index.remove(id(1))
  expect disk.save(edit index) == 2
  expect index.get(id(0)) == place(100) and index.get(id(1)) is none
}

test "a save for every record stays within the limits" {
  var index = Locator.new(each(1, 7, 1000), seed), disk = Disk {}
  expect disk.save(edit index) == 0
  for n in 0..200 {
    index.put(id(n), place(n))
    expect disk.save(edit index) == 1
  }
}

test "after a merge, a save hands over just what was copied, and deletes the old logs" {
  var index = index_of(100), disk = Disk {}
  for n in 3..90 { index.remove(id(n)) }
  disk.save(edit index)

  index.merge_sparse_tables()
  expect disk.save(edit index) == 3
  expect disk.files.size == index.stats().tables + 1
}

test "a merge that only drops tables is saved too" {
  var index = index_of(10), disk = Disk {}
  for n in 0..10 { index.put(id(n), place(100 + n)) }
  disk.save(edit index)

  index.merge_sparse_tables()
  expect disk.save(edit index) == 0 and disk.files.size == 2
}

test "what's saved doesn't depend on the seed" {
  var one = index_of(25), other = index_of(25, its_seed: seed_without_collisions)
  expect Disk {}.steps_to_save(edit one) == Disk {}.steps_to_save(edit other)
}
