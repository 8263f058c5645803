// Chunks that keep coming and going. Merges have to keep the logs in proportion to what's left.

import locator { Locator }
import random { Rng }
import ../index/samples { Twins, id, place, seed }
import ./helpers/disk { Disk }
import ./helpers/letters { index_after, summary }
import ./helpers/numbers { index_of, put_all }

// Each round fills a table, of which all but two chunks go in the next.
fn hundred_rounds(after_round: fn(edit Locator, Int)) -> Locator {
  var index = index_of(1000, capacity: 1000, its_seed: 1)
  for round in 1..=100 {
    for n in 0..499 { index.remove(id(1000 * (round - 1) + n)) }
    put_all(edit index, first: 1000 * round, count: 501)
    after_round(edit index, round)
  }

  index
}

fn expect_what_the_rounds_leave(edit index: Locator) {
  expect index.stats().chunks == 1200
  for n in 0..101_000 {
    is_left = 499 <= n <= 999 or n % 1000 is 499 | 500 or 100_000 <= n <= 100_500
    expect index.get(id(n)) == if is_left { some(place(n)) } else { none }
  }
}

test "tables whose deletions each hide records in the one before are merged" {
  var index = hundred_rounds((edit it, round) => {
    it.merge_sparse_tables()
    expect it.stats().chunks == 1000 + 2 * round and it.stats().log_records <= 6000 + 8 * round
  })

  expect_what_the_rounds_leave(edit index)
}

test "saved logs that have grown that way shrink again, with a limit or without" {
  var index = hundred_rounds((edit _, _) => {}), disk = Disk {}
  disk.save(edit index)
  index = disk.reopen(1000, seed: 1)
  expect index.stats().tables == 101 and index.stats().log_records == 101_000

  if each(false, true) {
    for _ in 0..1000 { index.merge_stalest_tables(1) }
  } else {
    index.merge_sparse_tables()
  }

  expect index.stats().log_records <= 6800
  disk.save(edit index)
  index = disk.reopen(1000, seed: 1)
  expect_what_the_rounds_leave(edit index)
}

test "tables are judged more strictly over the bound, and not at it" {
  (puts_of_g, before, after) = each(
    (20, "6 tables, 30 records", "3 tables, 15 records"),
    (21, "7 tables, 31 records", "3 tables, 9 records"),
  )
  var index = index_after("A1 B2 C3 D4 E5 -A -B F6 F7 F8" + " G9".repeat(puts_of_g), capacity: 5)
  expect summary(index) == "C3 D4 E5 F8 G9: {before}"

  index.merge_sparse_tables()
  expect summary(index) == "C3 D4 E5 F8 G9: {after}"

  var disk = Disk {}
  disk.save(edit index)
  expect summary(disk.reopen(5, seed)) == summary(index)
}

// The most records that a merge may leave.
fn bound(index: Locator, capacity: Int) -> Int { 4 * index.stats().chunks + 2 * capacity }

// What a service does again and again. `keep` puts a chunk that it never removes.
type Habit = put | put_twice | keep | move_any | remove_oldest | remove_newest | remove_any

type Service {
  index: Locator,
  twins: Twins = :nowhere,
  short_lived: List<Int> = [],
  next: Int = 0,
  rng: Rng,
}

fn Service.act(edit self, habit: Habit) {
  count = @short_lived.size
  if habit is :put | :put_twice | :keep {
    for _ in 0..1 + Int(habit is :put_twice) { @index.put(@twins.id_of(@next), place(@next)) }
    if habit is not :keep { @short_lived.push(@next) }
    @next += 1
  } else if count > 0 {
    at = match habit {
      :remove_oldest => 0
      :remove_newest => count - 1
      else => @rng.below(count)
    }

    if habit is :move_any {
      @index.put(@twins.id_of(@short_lived[at]), place(@next))
    } else {
      @index.remove(@twins.id_of(@short_lived.remove(at)))
    }
  }
}

type Capacity = Int where 1 <= it <= 60
type Limit = Int where 1 <= it <= 4

// It begins with some tables in which chunks that stay are mixed with others. Each round then
// replaces some, and does a few more things, in an order that's picked once. So every table comes
// out much like the last, as it seldom would with steps that are all random.
fn expect_bounded(capacity: Capacity, collides: Bool, run: u64, merge: fn(edit Locator)) {
  twins = if collides { Twins.every_third } else { :nowhere }
  var service = Service { index: Locator.new(capacity, seed), twins, rng: random.new(run) }
  var rng = random.new(~run)
  spacing = 1 + rng.below(4)
  for n in 0..rng.below(8 * capacity) {
    service.act(if n % spacing == 0 { :put } else { :keep })
  }

  removal = if rng.below(4) > 0 { Habit.remove_oldest } else { :remove_any }
  var habits = List.filled_by(2 + 2 * rng.below(capacity), at => [Habit.put, removal][at % 2])
  for _ in 0..rng.below(4) { habits.push(:keep) }
  for _ in 0..rng.below(3) { habits.push(Habit.all[rng.below(Habit.all.size)]) }
  if rng.below(2) == 0 { rng.shuffle(edit habits) }

  between_merges = 1 + rng.below(40)
  for round in 1..=80 {
    for habit in habits { service.act(habit) }
    if round % between_merges != 0 { continue }
    merge(edit service.index)
    expect service.index.stats().log_records <= bound(service.index, capacity)
  }
}

test "whatever comes and goes, a merge leaves at most 4 records a chunk and two tables" (
  capacity: Capacity,
  collides: Bool,
  run: u64,
) {
  expect_bounded(capacity, collides, run, (edit index) => index.merge_sparse_tables())
}

test "enough merges with a limit leave as few" (
  capacity: Capacity,
  limit: Limit,
  collides: Bool,
  run: u64,
) {
  expect_bounded(capacity, collides, run, (edit index) => {
    // Each table has its turn before they give up.
    var tries_left = index.stats().tables
    while tries_left > 0 and index.stats().log_records > bound(index, capacity) {
      before = index.stats()
      index.merge_stalest_tables(limit)
      has_freed = index.stats().log_records < before.log_records
      tries_left = if has_freed { before.tables } else { tries_left - 1 }
    }
  })
}

// Expires 2% of up to 10,000 chunks on each of 100 nights, and returns how many records the merges
// copy.
fn copied_by_expiry(capacity: Int, expiry: Habit, refills: Bool) -> Int {
  var service = Service { index: Locator.new(capacity, seed), rng: random.new(1) }
  var disk = Disk {}, copied = 0
  for _ in 0..10_000 { service.act(:put) }
  for _ in 0..100 {
    count = service.short_lived.size / 50
    for _ in 0..count { service.act(expiry) }
    for _ in 0..if refills { count } else { 0 } { service.act(:put) }
    disk.save(edit service.index)
    service.index.merge_sparse_tables()
    copied += disk.save(edit service.index)
  }

  copied
}

// Each `by_halves` is what `copied_by_expiry` returned when a table was only sparse if it was at
// most half needed. To measure them again, have `are_crowded` always return false.
test "nightly expiry copies at most a tenth more than if only half-empty tables were merged" {
  (capacity, expiry, refills, by_halves) = each(
    (2500, Habit.remove_oldest, false, 23_371),
    (2500, Habit.remove_oldest, true, 41_500),
    (2500, Habit.remove_any, false, 13_448),
    (2500, Habit.remove_any, true, 57_070),
    (500, Habit.remove_any, true, 34_677),
  )
  expect copied_by_expiry(capacity, expiry, refills) <= by_halves * 11 / 10
}
