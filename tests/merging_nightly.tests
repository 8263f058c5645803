// Limited merges, one after another. The saved manifests show which tables each of them takes.

import locator { Locator }
import random
import ../index/manifest { Manifest, SavedLog }
import ../index/samples { Twins, draw_chunk, id, place, seed, seed_without_collisions, twin }
import ./helpers/disk { Disk }

// `logs` are those of the last save, and `first_logs` those from before any of the merges.
type Nights { index: Locator, disk: Disk, logs: List<SavedLog>, first_logs: List<SavedLog> }

fn save(edit index: Locator, edit disk: Disk) -> List<SavedLog> {
  disk.save(edit index)
  disk.files.filter_map((number, bytes) => Manifest.decode(number, bytes))[0].logs
}

fn Nights.new(take start: Locator) -> Nights {
  var index = start, disk = Disk {}
  logs = save(edit index, edit disk)
  Nights { index, disk, logs, first_logs: logs }
}

// Returns the full-sized tables that it took.
fn Nights.merge(edit self, limit: Int?) -> List<SavedLog> {
  if limit is some(most) { @index.merge_stalest_tables(most) } else { @index.merge_sparse_tables() }
  before = replace(edit @logs, save(edit @index, edit @disk))
  expect @logs.last() == before.last()
  before.filter(log => not log.is_shrunk and not @logs.has(log))
}

// Merges until nothing is taken, or for long enough that each table has had its turn since a record
// was last dropped. It returns the full-sized tables that a merge with no limit would then take.
fn Nights.merge_to_the_end(edit self, limit: Int) -> List<SavedLog> {
  var nights_left = @index.stats().tables
  loop {
    var unlimited = copy self
    sparse = unlimited.merge(none)
    before = @index.stats()
    if sparse.is_empty() { return sparse }
    if nights_left == 0 {
      expect unlimited.index.stats().log_records == before.log_records
      return sparse
    }

    taken = @merge(limit)
    expect taken.size == min(limit, sparse.size) and taken.all(log => sparse.has(log))
    if limit >= sparse.size {
      expect @disk == unlimited.disk
      expect @index.stats().index_bytes == unlimited.index.stats().index_bytes
    }

    after = @index.stats()
    nights_left = if after.log_records < before.log_records {
      after.tables
    } else {
      nights_left - 1
    }
  }
}

fn worn_index(capacity: Int, twins: Twins, run: u64) -> Locator {
  var index = Locator.new(capacity, seed), rng = random.new(run)
  for time in 0..min(20 * capacity, 200) {
    chunk = twins.id_of(draw_chunk(edit rng, 60))
    match rng.below(50) {
      0 => index.merge_stalest_tables(1)
      1..=20 => index.remove(chunk)
      else => index.put(chunk, place(time))
    }
  }

  index
}

type Capacity = Int where 1 <= it <= 24
type Limit = Int where 1 <= it <= 4

test "limited merges come to an end" (capacity: Capacity, limit: Limit, collides: Bool, run: u64) {
  var nights = Nights.new(worn_index(capacity, if collides { :below(30) } else { :nowhere }, run))

  // Only a table that they made and sealed early may be left. Four records always fit.
  for log in nights.merge_to_the_end(limit) {
    expect not nights.first_logs.has(log) and 4 <= log.file.record_count <= capacity / 2
  }
}

// Each table has a little over half of its records needed, nearly all of them deletions that hide
// records in the table before.
fn crowded_index(half: Int) -> Locator {
  var index = Locator.new(2 * half, seed_without_collisions)
  for n in 0..2 * half { index.put(id(n), place(n)) }
  for first in 2 * half..40 * half by 2 * half {
    for n in 0..half - 1 { index.remove(id(first - 2 * half + n)) }
    for n in 0..=half { index.put(id(first + n), place(n)) }
  }

  index
}

test "limited merges of crowded logs come to an end, within the bound" {
  half = each(10, 11, 25)
  var nights = Nights.new(crowded_index(half))
  expect nights.index.stats().log_records > 4 * nights.index.stats().chunks + 4 * half
  expect nights.merge_to_the_end(each(1, 2, 3, 1000)).is_empty()
  expect nights.index.stats().log_records <= 4 * nights.index.stats().chunks + 4 * half
}

// At this capacity the chunks have only one bucket, so ten sealed tables have four each.
fn colliding_nights() -> Nights {
  var index = Locator.new(20, seed)
  for n in 0..41 { index.put(twin(n), place(n)) }
  Nights.new(index)
}

// This is the exception that NOTES.md asks about.
test "tables that collisions seal early again are taken by every merge, but within its limit" {
  var nights = colliding_nights()
  expect nights.merge(none).size == 10
  for _ in 0..10 { expect nights.merge(none).size == 8 }
  expect nights.merge_to_the_end(each(1, 2, 1000)).size == 8
}

test "with a new seed, limited merges finish with the tables that collisions sealed early" {
  var nights = colliding_nights()
  nights.index = nights.disk.reopen(20, seed_without_collisions)
  expect nights.merge_to_the_end(each(1, 2, 1000)).is_empty()
}
