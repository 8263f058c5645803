// Reopening after a save that was interrupted, at every point where it could be.

import locator { Locator }
import ../index/samples { seed }
import ./helpers/disk { Disk }
import ./helpers/letters { chunks_in, index_after, run, summary }

// Calls `visit` with the files and the reopened index, for each crash in the index's next save.
fn each_recovery(disk: Disk, take index: Locator, visit: fn(Disk, Locator)) {
  var saving = index
  disk.each_crash(
    disk.steps_to_save(edit saving),
    crashed => visit(crashed, crashed.reopen(4, seed)),
  )
}

// Puts H at 10, and crashes again while that's saved.
fn expect_to_survive_another_crash(disk: Disk, recovered: Locator) {
  without_h = chunks_in(recovered)
  with_h = "{without_h} H10".trim()
  var index = copy recovered
  run(edit index, "H10")
  each_recovery(disk, index, (_, again) => {
    chunks = chunks_in(again)
    expect chunks == without_h or chunks == with_h
  })

  var finished = copy disk
  expect finished.save(edit index) == 1
  expect chunks_in(finished.reopen(4, seed)) == with_h
  expect finished.files.size == index.stats().tables + 1
}

test "a crash while a merge is saved, and another while recovering, leave one save's chunks" {
  var index = index_after("A1 B2 C3 D4 -A E5 E6 E7 F8"), disk = Disk {}, seen = Set<Text>()
  disk.save(edit index)
  run(edit index, "B9 -C merge")
  each_recovery(disk, index, (crashed, recovered) => {
    seen.add(summary(recovered))
    expect_to_survive_another_crash(crashed, recovered)
  })

  expect seen.keys() == ["B2 C3 D4 E7 F8: 3 tables, 9 records", "B9 D4 E7 F8: 2 tables, 5 records"]
}

test "a crash in the first save leaves an empty index, or all of it" {
  var seen = Set<Text>()
  each_recovery(Disk {}, index_after("A1 B2 C3 D4 -A"), (crashed, recovered) => {
    seen.add(summary(recovered))
    expect_to_survive_another_crash(crashed, recovered)
  })

  expect seen.keys() == [": 1 tables, 0 records", "B2 C3 D4: 2 tables, 5 records"]
}

test "what a crash left is cleared away, even if clearing it was interrupted" {
  each_recovery(Disk {}, index_after("A1 B2 C3 D4 E5 F6 G7 H8 A9"), (crashed, recovered) => {
    each_recovery(crashed, recovered, (again, twice_recovered) => {
      var disk = copy again, index = copy twice_recovered
      disk.save(edit index)
      expect disk.files.size == if index.stats().chunks == 0 { 1 } else { 4 }
    })
  })
}

test "a save straight after a crash clears away all that was left" {
  var index = index_after("A1 B2 C3 D4 -A E5 E6 E7 F8"), before = Disk {}
  before.save(edit index)
  run(edit index, "B9 -C merge")
  var after = copy before, saved = copy index
  after.save(edit saved)

  each_recovery(before, index, (crashed, recovered) => {
    var disk = copy crashed, reopened = copy recovered
    expect disk.save(edit reopened) == 0
    expect disk == before or disk == after
  })
}
