// The index gives the plain version's answers, and keeps the same tables and records.

import locator { ChunkId, Location, Locator }
import random
import sha256
import ../index/samples { Twins, draw_chunk, place, seed }
import ./helpers/plain { PlainLocator }

type Both { index: Locator, plain: PlainLocator }

fn Both.new(capacity: Int) -> Both {
  Both { index: Locator.new(capacity, seed), plain: PlainLocator.new(capacity, seed) }
}

fn Both.get(edit self, chunk: ChunkId) -> ignorable Location? {
  found = @index.get(chunk)
  expect found == @plain.get(chunk)
  found
}

fn Both.put(edit self, chunk: ChunkId, location: Location) {
  expect @index.put(chunk, location) == @plain.put(chunk, location)
}

fn Both.remove(edit self, chunk: ChunkId) { expect @index.remove(chunk) == @plain.remove(chunk) }

fn Both.merge(edit self) {
  @index.merge_sparse_tables()
  @plain.merge_sparse_tables()
  @expect_same_stats()
}

fn Both.merge_stalest(edit self, limit: Int) {
  @index.merge_stalest_tables(limit)
  @plain.merge_stalest_tables(limit)
  @expect_same_stats()
}

fn Both.expect_same_stats(self) {
  stats = @index.stats()
  expect stats.tables == @plain.table_count() and stats.log_records == @plain.record_count()
}

const twins: Twins = :below(3)

type Chunk = Int where 0 <= it < 12
type SmallLimit = Int where 1 <= it <= 3
type Step = put(Chunk, Location) | remove(Chunk) | merge | merge_stalest(SmallLimit)
type SmallCapacity = Int where 1 <= it <= 12

test "generated steps, with any locations" (capacity: SmallCapacity, steps: List<Step>) {
  var both = Both.new(capacity)
  for step in steps {
    match step {
      :put(chunk, location) => both.put(twins.id_of(chunk), location)
      :remove(chunk) => both.remove(twins.id_of(chunk))
      :merge => both.merge()
      :merge_stalest(limit) => both.merge_stalest(limit)
    }

    for chunk in 0..12 { both.get(twins.id_of(chunk)) }
  }
}

fn expect_same_over_long_run(capacity: Int, run: u64, has_limits: Bool = false) {
  var both = Both.new(capacity), rng = random.new(run)
  for time in 0..400 {
    chunk = twins.id_of(draw_chunk(edit rng, 80))
    match rng.below(20) {
      0 if has_limits and rng.below(8) > 0 => both.merge_stalest(1 + rng.below(4))
      0 => both.merge()
      1..=7 => both.remove(chunk)
      else => both.put(chunk, place(time))
    }

    both.get(twins.id_of(rng.below(80)))
  }
}

test "a long run, with many tables" (capacity: SmallCapacity, run: u64) {
  expect_same_over_long_run(capacity, run)
}

test "a long run in which most merges have a limit" (capacity: SmallCapacity, run: u64) {
  expect_same_over_long_run(capacity, run, has_limits: true)
}

test "a run in which five chunks have only one bucket, and so seal a table early" {
  expect_same_over_long_run(9, 1 << 37)
}

test "a small service's two months, with real digests" {
  var both = Both.new(50), rng = random.new(1), stored = List<ChunkId>(), time = 0
  for night in 0..=60 {
    for n in 0..if night == 0 { 200 } else { 40 } {
      is_new = night == 0 or n % 10 == 0
      chunk = if is_new { sha256.sha256("{time}") } else { stored[rng.below(stored.size)] }
      if both.get(chunk) is none {
        both.put(chunk, place(time))
        stored.push(chunk)
      }

      time += 1
    }

    both.put(stored[rng.below(stored.size)], place(time))
    for _ in 0..4 { both.remove(stored.swap_remove(rng.below(stored.size))) }
    both.merge()
    expect both.index.stats().chunks == stored.size
  }
}
