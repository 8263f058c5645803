// Merging with a limit: which tables one merge takes, what it reads, and that a series of them
// comes to an end.

import locator { Locator }
import random
import ../index/manifest { Manifest, SavedLog }
import ../index/samples { Twins, draw_chunk, id, place, seed, seed_without_collisions, twin }
import ./helpers/disk { Disk }
import ./helpers/letters { index_after, run, summary }
import ./helpers/numbers { index_of, move_on }

// The first table has two stale locations, and the second has three.
const usual_start = "A1 B2 C3 D4 E5 F6 G7 H8 A9 B10 E11 F12 G13"
const usual_chunks = "A9 B10 C3 D4 E11 F12 G13 H8"

fn summary_after(edit index: Locator, script: Str) -> Text {
  run(edit index, script)
  summary(index)
}

test "the table with the most stale locations goes first" {
  var index = index_after(usual_start)
  expect summary(index) == "{usual_chunks}: 4 tables, 13 records"
  expect summary_after(edit index, "merge1") == "{usual_chunks}: 4 tables, 10 records"
  expect summary_after(edit index, "merge1") == "{usual_chunks}: 3 tables, 8 records"

  before = index.stats()
  expect summary_after(edit index, "merge1") == "{usual_chunks}: 3 tables, 8 records"
  expect index.stats() == before
}

test "a limit that covers every sparse table is as good as none" {
  unlimited = index_after("{usual_start} merge")
  limited = index_after("{usual_start} merge{each(2, 1000, Int.max_value())}")
  expect summary(unlimited) == "{usual_chunks}: 3 tables, 8 records"
  expect summary(limited) == summary(unlimited) and limited.stats() == unlimited.stats()
}

test "on a tie the older table goes, and the other keeps its file" {
  var index = index_after("A1 B2 C3 D4 E5 F6 G7 H8 A9 B10 E11 F12"), disk = Disk {}
  disk.save(edit index)
  expect summary_after(edit index, "merge1") == "A9 B10 C3 D4 E11 F12 G7 H8: 3 tables, 10 records"

  // The logs were files 1, 3 and 5, and the manifest was 8. C and D were the first's second half.
  first = disk.files.get(1) else panic("the first table was saved")
  reads = index.stats().log_reads
  steps = disk.steps_to_save(edit index)
  expect steps is [:append(9, copied), :append(12, _), :delete(8), :delete(1)]
    and copied == first[first.size / 2..]
  expect index.stats().log_reads - reads == 2
}

test "a shrunk table is merged too, and doesn't count against the limit" {
  expect summary(index_after("{usual_start} merge1 H14 merge1"))
    == "A9 B10 C3 D4 E11 F12 G13 H14: 3 tables, 8 records"
}

test "a crash while a limited merge is saved leaves all of it or none" {
  var index = index_after(usual_start), disk = Disk {}, seen = Set<Text>()
  disk.save(edit index)
  run(edit index, "merge1")
  steps = disk.steps_to_save(edit index)
  disk.each_crash(steps, crashed => {
    var recovered = crashed.reopen(4, seed)
    seen.add(summary(recovered))
    if recovered.stats().log_records == 10 {
      expect summary_after(edit recovered, "merge1") == "{usual_chunks}: 3 tables, 8 records"
    }
  })

  expect seen.keys() == [13, 10].map(count => "{usual_chunks}: 4 tables, {count} records")

  for step in steps { disk.apply(step) }
  var finished = disk.reopen(4, seed)
  expect summary(finished) == "{usual_chunks}: 4 tables, 10 records"
  expect summary_after(edit finished, "merge1") == "{usual_chunks}: 3 tables, 8 records"
}

test "deletions aren't stale locations, so a table of them goes last" {
  var index = index_after("A1 B2 C3 D4 E5 F6 G7 H8 -A -B -C -D E9 F10")
  expect summary(index) == "E9 F10 G7 H8: 4 tables, 14 records"
  expect summary_after(edit index, "merge1") == "E9 F10 G7 H8: 3 tables, 10 records"
  expect summary_after(edit index, "merge1") == "E9 F10 G7 H8: 3 tables, 8 records"
  expect summary_after(edit index, "merge1") == "E9 F10 G7 H8: 2 tables, 4 records"
}

test "a table that isn't sparse stays, though it has a stale location" {
  expect summary(index_after("A1 B2 C3 D4 A5 merge1")) == "A5 B2 C3 D4: 2 tables, 5 records"
}

// What the logs alone give.
fn summary_once_reopened(script: Str) -> Text {
  var index = index_after(script), disk = Disk {}
  disk.save(edit index)
  summary(disk.reopen(4, seed))
}

test "a deletion is copied while the limit keeps the sparse table that has its chunk" {
  start = "A1 B2 C3 D4 -A B5 B6 B7 B8"
  expect summary_once_reopened("{start} merge1") == "B8 C3 D4: 3 tables, 6 records"
  expect summary_once_reopened("{start} merge1 merge1") == "B8 C3 D4: 2 tables, 3 records"
}

test "a dense table keeps a deletion that only a merge with no limit would free" {
  var index = index_of(30), disk = Disk {}

  // The fourth table is dense even without the deletion of 20. The second and third become sparse.
  for n in [0, 20] { index.remove(id(n)) }
  for n in [30, 30, 30, 30, 31, 32, 33, 34] { index.put(id(n), place(n)) }
  for n in [10, 11, 12, 13, 14, 21, 22, 23, 24] { index.put(id(n), place(n)) }
  index.merge_stalest_tables(1)
  expect index.stats().log_records == 49 - 5

  // Now the fourth goes before the third, and its two deletions are copied.
  for n in 30..35 { index.put(id(n), place(n)) }
  index.merge_stalest_tables(1)
  expect index.stats().log_records == 49 - 8

  disk.save(edit index)
  var reopened = disk.reopen(10, seed)
  expect reopened.get(id(20)) is none and reopened.stats().chunks == 33
}

test "limited merges stop reading a dense table's deletions once there's nothing to take" {
  var index = index_of(30)
  for n in [10, 11, 12, 13, 20, 21, 22, 23] { index.remove(id(n)) }
  move_on(edit index, 200)
  for n in 0..6 { index.put(id(n), place(100 + n)) }

  // The oldest table uses up the limit, so no newer one has to be judged.
  reads = index.stats().log_reads
  index.merge_stalest_tables(1)
  expect index.stats().log_reads - reads == 4

  index.merge_stalest_tables(1)
  before = index.stats()
  index.merge_stalest_tables(1)
  expect index.stats() == before
}

test "only a limited merge checks the deletions after a sparse table that needs every record" {
  // The second table is sealed early, and the third is dense only with its eight deletions.
  var index = index_of(20, capacity: 20)
  for n in 0..5 { index.put(twin(n), place(n)) }
  for n in 0..8 { index.remove(id(n)) }
  for n in 0..11 { index.put(id(100 + min(n, 3)), place(n)) }
  move_on(edit index, 200)

  before = index.stats()
  (script, reads) = each(("merge", 4), ("merge2", 4 + 8 + 8))
  run(edit index, script)
  expect index.stats().log_reads - before.log_reads == reads
  expect index.stats().log_records == before.log_records
}

test "a limited merge takes a table whose deletions go with the shrunk table just before it" {
  // The fifth chunk seals the first table, which is then shrunk with no record dropped.
  var index = Locator.new(20, seed)
  for n in 0..5 { index.put(twin(n), place(n)) }
  index.merge_stalest_tables(1)

  // The second is left with nine chunks, and so is sparse only without its three deletions.
  for n in 0..3 { index.remove(twin(n)) }
  for n in 0..17 { index.put(id(min(n, 8)), place(n)) }
  expect index.stats().tables == 3 and index.stats().log_records == 25

  index.merge_stalest_tables(1)
  expect index.stats().tables == 2 and index.stats().log_records == 11
}

// An index that's saved after each merge, so that its manifests show which tables were taken.
// `logs` are those of the last save, and `first_logs` those from before any of the merges.
type Nights { index: Locator, disk: Disk, logs: List<SavedLog>, first_logs: List<SavedLog> }

fn save(edit index: Locator, edit disk: Disk) -> List<SavedLog> {
  disk.save(edit index)
  disk.files.filter_map((number, bytes) => Manifest.decode(number, bytes))[0].logs
}

fn Nights.new(take start: Locator) -> Nights {
  var index = start, disk = Disk {}
  logs = save(edit index, edit disk)
  Nights { index, disk, logs, first_logs: logs }
}

// Returns the full-sized tables that it took.
fn Nights.merge(edit self, limit: Int?) -> List<SavedLog> {
  if limit is some(most) { @index.merge_stalest_tables(most) } else { @index.merge_sparse_tables() }
  before = replace(edit @logs, save(edit @index, edit @disk))
  expect @logs.last() == before.last()
  before.filter(log => not log.is_shrunk and not @logs.has(log))
}

// Merges until nothing is taken, or for long enough that each table has had its turn since a record
// was last dropped. It returns the full-sized tables that a merge with no limit would then take.
fn Nights.merge_to_the_end(edit self, limit: Int) -> List<SavedLog> {
  var nights_left = @index.stats().tables
  loop {
    var unlimited = copy self
    sparse = unlimited.merge(none)
    before = @index.stats()
    if sparse.is_empty() { return sparse }
    if nights_left == 0 {
      expect unlimited.index.stats().log_records == before.log_records
      return sparse
    }

    taken = @merge(limit)
    expect taken.size == min(limit, sparse.size) and taken.all(log => sparse.has(log))
    if limit >= sparse.size {
      expect @disk == unlimited.disk
      expect @index.stats().index_bytes == unlimited.index.stats().index_bytes
    }

    after = @index.stats()
    nights_left = if after.log_records < before.log_records {
      after.tables
    } else {
      nights_left - 1
    }
  }
}

fn worn_index(capacity: Int, twins: Twins, draws: u64) -> Locator {
  var index = Locator.new(capacity, seed), rng = random.new(draws)
  for time in 0..min(20 * capacity, 200) {
    chunk = twins.id_of(draw_chunk(edit rng, 60))
    match rng.below(50) {
      0 => index.merge_stalest_tables(1)
      1..=20 => index.remove(chunk)
      else => index.put(chunk, place(time))
    }
  }

  index
}

type Capacity = Int where 1 <= it <= 24
type Limit = Int where 1 <= it <= 4

test "limited merges come to an end" (
  capacity: Capacity,
  limit: Limit,
  collides: Bool,
  draws: u64,
) {
  var nights = Nights.new(worn_index(capacity, if collides { :below(30) } else { :nowhere }, draws))

  // Only a table that they made and sealed early may be left. Four records always fit.
  for log in nights.merge_to_the_end(limit) {
    expect not nights.first_logs.has(log) and 4 <= log.file.record_count <= capacity / 2
  }
}

// Each table has a little over half of its records needed, nearly all of them deletions that hide
// records in the table before.
fn crowded_index(half: Int) -> Locator {
  var index = index_of(2 * half, capacity: 2 * half, its_seed: seed_without_collisions)
  for first in 2 * half..40 * half by 2 * half {
    for n in 0..half - 1 { index.remove(id(first - 2 * half + n)) }
    for n in 0..=half { index.put(id(first + n), place(n)) }
  }

  index
}

test "limited merges of crowded logs come to an end, within the bound" {
  half = each(10, 11, 25)
  var nights = Nights.new(crowded_index(half))
  expect nights.index.stats().log_records > 4 * nights.index.stats().chunks + 4 * half
  expect nights.merge_to_the_end(each(1, 2, 3, 1000)).is_empty()
  expect nights.index.stats().log_records <= 4 * nights.index.stats().chunks + 4 * half
}

// At this capacity the chunks have only one bucket, so ten sealed tables have four each.
fn colliding_nights() -> Nights {
  var index = Locator.new(20, seed)
  for n in 0..41 { index.put(twin(n), place(n)) }
  Nights.new(index)
}

// This is the one exception to the rule in NOTES.md that limited merges come to an end.
test "tables that collisions seal early again are taken by every merge, but within its limit" {
  var nights = colliding_nights()
  expect nights.merge(none).size == 10
  for _ in 0..10 { expect nights.merge(none).size == 8 }
  expect nights.merge_to_the_end(each(1, 2, 1000)).size == 8
}

test "with a new seed, limited merges finish with the tables that collisions sealed early" {
  var nights = colliding_nights()
  nights.index = nights.disk.reopen(20, seed_without_collisions)
  expect nights.merge_to_the_end(each(1, 2, 1000)).is_empty()
}
