// Merging with a limit, as a user of the package sees it.

import locator { Locator }
import ../index/samples { id, place, seed }
import ./helpers/disk { Disk }
import ./helpers/letters { index_after, run, summary }

// The first table has two stale locations, and the second has three.
const usual_start = "A1 B2 C3 D4 E5 F6 G7 H8 A9 B10 E11 F12 G13"
const usual_chunks = "A9 B10 C3 D4 E11 F12 G13 H8"

fn summary_after(edit index: Locator, script: Str) -> Text {
  run(edit index, script)
  summary(index)
}

test "the table with the most stale locations goes first" {
  var index = index_after(usual_start)
  expect summary(index) == "{usual_chunks}: 4 tables, 13 records"
  expect summary_after(edit index, "merge1") == "{usual_chunks}: 4 tables, 10 records"
  expect summary_after(edit index, "merge1") == "{usual_chunks}: 3 tables, 8 records"

  before = index.stats()
  expect summary_after(edit index, "merge1") == "{usual_chunks}: 3 tables, 8 records"
  expect index.stats() == before
}

test "a limit that covers every sparse table is as good as none" {
  unlimited = index_after("{usual_start} merge")
  limited = index_after("{usual_start} merge{each(2, 1000, Int.max_value())}")
  expect summary(unlimited) == "{usual_chunks}: 3 tables, 8 records"
  expect summary(limited) == summary(unlimited) and limited.stats() == unlimited.stats()
}

test "on a tie the older table goes, and the other keeps its file" {
  var index = index_after("A1 B2 C3 D4 E5 F6 G7 H8 A9 B10 E11 F12"), disk = Disk {}
  disk.save(edit index)
  expect summary_after(edit index, "merge1") == "A9 B10 C3 D4 E11 F12 G7 H8: 3 tables, 10 records"

  // The logs were files 1, 3 and 5, and the manifest was 8. C and D were the first's second half.
  first = disk.files.get(1) else panic("the first table was saved")
  reads = index.stats().log_reads
  steps = disk.steps_to_save(edit index)
  expect steps is [:append(9, copied), :append(12, _), :delete(8), :delete(1)]
    and copied == first[first.size / 2..]
  expect index.stats().log_reads - reads == 2
}

test "a shrunk table is merged too, and doesn't count against the limit" {
  expect summary(index_after("{usual_start} merge1 H14 merge1"))
    == "A9 B10 C3 D4 E11 F12 G13 H14: 3 tables, 8 records"
}

test "a crash while a limited merge is saved leaves all of it or none" {
  var index = index_after(usual_start), disk = Disk {}, seen = Set<Text>()
  disk.save(edit index)
  run(edit index, "merge1")
  steps = disk.steps_to_save(edit index)
  disk.each_crash(steps, crashed => {
    var recovered = crashed.reopen(4, seed)
    seen.add(summary(recovered))
    if recovered.stats().log_records == 10 {
      expect summary_after(edit recovered, "merge1") == "{usual_chunks}: 3 tables, 8 records"
    }
  })

  expect seen.keys() == [13, 10].map(count => "{usual_chunks}: 4 tables, {count} records")

  for step in steps { disk.apply(step) }
  var finished = disk.reopen(4, seed)
  expect summary(finished) == "{usual_chunks}: 4 tables, 10 records"
  expect summary_after(edit finished, "merge1") == "{usual_chunks}: 3 tables, 8 records"
}

test "deletions aren't stale locations, so a table of them goes last" {
  var index = index_after("A1 B2 C3 D4 E5 F6 G7 H8 -A -B -C -D E9 F10")
  expect summary(index) == "E9 F10 G7 H8: 4 tables, 14 records"
  expect summary_after(edit index, "merge1") == "E9 F10 G7 H8: 3 tables, 10 records"
  expect summary_after(edit index, "merge1") == "E9 F10 G7 H8: 3 tables, 8 records"
  expect summary_after(edit index, "merge1") == "E9 F10 G7 H8: 2 tables, 4 records"
}

test "a table that isn't sparse stays, though it has a stale location" {
  expect summary(index_after("A1 B2 C3 D4 A5 merge1")) == "A5 B2 C3 D4: 2 tables, 5 records"
}

// What the logs alone give.
fn summary_once_reopened(script: Str) -> Text {
  var index = index_after(script), disk = Disk {}
  disk.save(edit index)
  summary(disk.reopen(4, seed))
}

test "a deletion is copied while the limit keeps the sparse table that has its chunk" {
  start = "A1 B2 C3 D4 -A B5 B6 B7 B8"
  expect summary_once_reopened("{start} merge1") == "B8 C3 D4: 3 tables, 6 records"
  expect summary_once_reopened("{start} merge1 merge1") == "B8 C3 D4: 2 tables, 3 records"
}

test "a dense table keeps a deletion that only a merge with no limit would free" {
  var index = Locator.new(10, seed), disk = Disk {}
  for n in 0..30 { index.put(id(n), place(n)) }

  // The fourth table is dense even without the deletion of 20. The second and third become sparse.
  for n in [0, 20] { index.remove(id(n)) }
  for n in [30, 30, 30, 30, 31, 32, 33, 34] { index.put(id(n), place(n)) }
  for n in [10, 11, 12, 13, 14, 21, 22, 23, 24] { index.put(id(n), place(n)) }
  index.merge_stalest_tables(1)
  expect index.stats().log_records == 49 - 5

  // Now the fourth goes before the third, and its two deletions are copied.
  for n in 30..35 { index.put(id(n), place(n)) }
  index.merge_stalest_tables(1)
  expect index.stats().log_records == 49 - 8

  disk.save(edit index)
  var reopened = disk.reopen(10, seed)
  expect reopened.get(id(20)) is none and reopened.stats().chunks == 33
}
