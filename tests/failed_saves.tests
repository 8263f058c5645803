// Saving again without reopening, after a save that stopped partway or was refused.

import locator { Locator, SaveError }
import ../index/samples { id, place, seed }
import ./helpers/disk { Disk }
import ./helpers/letters { run, usual_save }
import ./helpers/numbers { index_of, put_all }

// The chunks that reopening gives.
fn saved_chunks(disk: Disk, capacity: Int) -> List<Int> {
  var index = disk.reopen(capacity, seed)
  found = List.filled_by(20, n => n).filter(n => index.get(id(n)) == place(n))
  expect index.stats().chunks == found.size
  found
}

// Calls `visit` with the files and the index, for each point at which its next save can stop. The
// last is after all of the steps, as when only a sync fails.
fn each_failure(disk: Disk, take index: Locator, visit: fn(edit Disk, edit Locator)) {
  var saving = index, finished = copy disk
  steps = disk.steps_to_save(edit saving)
  disk.each_crash(steps, stopped => {
    var left = copy stopped, going_on = copy saving
    visit(edit left, edit going_on)
  })

  for step in steps { finished.apply(step) }
  visit(edit finished, edit saving)
}

test "wherever a save stops, the next has every chunk, and can be interrupted too" {
  var index = index_of(3, capacity: 1000), disk = Disk {}
  disk.save(edit index)
  put_all(edit index, first: 3, count: 2)
  later = each<List<Int>>([], [5])
  each_failure(disk, index, (edit left, edit going_on) => {
    put_all(edit going_on, first: 5, count: later.size)
    each_failure(left, going_on, (edit again, edit _) => {
      expect [[0, 1, 2], [0, 1, 2, 3, 4], [0, 1, 2, 3, 4] + later].has(saved_chunks(again, 1000))
    })

    left.save(edit going_on)
    expect saved_chunks(left, 1000) == [0, 1, 2, 3, 4] + later
  })
}

test "wherever a first save stops, the next has every chunk" {
  var index = index_of(3, capacity: 2)
  each_failure(Disk {}, index, (edit left, edit going_on) => {
    put_all(edit going_on, first: 3, count: 1)
    left.save(edit going_on)
    expect saved_chunks(left, 2) == [0, 1, 2, 3] and left.files.size == 3
  })
}

// Calls `visit` with the files that are left once a merge's save has failed, and another merge has
// been saved.
fn each_second_merge(visit: fn(Disk, Locator)) {
  var index = index_of(9, capacity: 4), disk = Disk {}
  disk.save(edit index)
  for n in [0, 1, 2] { index.remove(id(n)) }
  index.merge_sparse_tables()
  each_failure(disk, index, (edit left, edit going_on) => {
    for n in [4, 5, 6] { going_on.remove(id(n)) }
    going_on.merge_sparse_tables()
    left.save(edit going_on)
    visit(left, going_on)
  })
}

test "wherever a merge's save stops, the next leaves just the files that it needs" {
  each_second_merge((disk, index) => {
    expect saved_chunks(disk, 4) == [3, 7, 8]
    stats = index.stats()
    expect disk.files.size == stats.tables + 1
    expect disk.byte_count() == 57 * stats.log_records + 32 * stats.tables + 32
  })
}

fn expect_new_index_to_be_refused(earlier: Disk, capacity: Int) {
  var index = Locator.new(capacity, seed), disk = copy earlier
  put_all(edit index, first: 10, count: 10)
  for _ in 0..2 {
    expect disk.save(edit index) fails :other_save
    expect disk == earlier
  }

  var empty = Disk {}
  empty.save(edit index)
  expect saved_chunks(empty, capacity) == [10, 11, 12, 13, 14, 15, 16, 17, 18, 19]
}

test "a new index's save is refused among earlier files" {
  var index = Locator.new(1000, seed), disk = Disk {}
  for n in 0..3 {
    put_all(edit index, first: n, count: 1)
    disk.save(edit index)
  }

  expect_new_index_to_be_refused(disk, 1000)
  expect saved_chunks(disk, 1000) == [0, 1, 2]
  each_second_merge((merged, _) => expect_new_index_to_be_refused(merged, 4))
}

test "a save is refused if reopening wouldn't find all that the last one stored" {
  var index = index_of(3, capacity: 2), disk = Disk {}
  disk.save(edit index)
  index = disk.reopen(2, seed)
  put_all(edit index, first: 3, count: 1)

  expect Disk {}.steps_to_save(edit index) fails :other_save
  for number in [1, 3, 6] {
    var short = copy disk, lost = copy disk
    _ = short.files[number].pop()
    lost.files.swap_remove(number)
    expect short.steps_to_save(edit index) fails e
      and e == if number == 6 { SaveError.other_save } else { :damaged(number) }
    expect lost.steps_to_save(edit index) fails e
      and e == if number == 6 { SaveError.other_save } else { :missing(number) }
  }

  expect disk.save(edit index) == 1 and saved_chunks(disk, 2) == [0, 1, 2, 3]
}

test "a refused save says what's wrong with the files" {
  var (index, disk) = usual_save()
  (number, words) = each(
    (1, "the index's file 1 is damaged"),
    (3, "the index's file 3 is missing"),
    (6, "the files don't hold the save that this index last made or was reopened from"),
    (9, "file 9 isn't one of the index's, so move it away and save again"),
  )
  match number {
    1 => _ = disk.files[1].pop()
    9 => disk.files[9] = copy "my notes".bytes
    else => disk.files.swap_remove(number)
  }

  expect disk.steps_to_save(edit index) fails refusal and "{refusal}" == words
}

type Unreadable { number: Int }

fn read_nothing(number: Int) -> List<u8> { fail Unreadable { number } }

test "a save fails as its `read` does, and can be tried again" {
  var (index, disk) = usual_save()
  run(edit index, "F6")
  before = index.stats()
  expect index.save(disk.sizes(), read_nothing) fails Unreadable { number: 6 }
  expect index.stats() == before

  var asked_for = List<Int>()
  steps = index.save(disk.sizes(), number => {
    asked_for.push(number)
    disk.files[number]
  })

  expect asked_for == [6] and steps.size == 3
  expect index.stats().log_reads == before.log_reads + 1
}
