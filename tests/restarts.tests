// Long runs of writes, merges, saves, crashes and new seeds, against a Map, the plain version, and
// an index that never stopped.

import locator { Location, Locator, SaveStep, Stats }
import random { Rng }
import ../index/samples { Twins, draw_chunk, place, seed, seed_without_collisions }
import ./helpers/disk { Disk }
import ./helpers/plain { PlainLocator }

const chunk_count = 60
const twins: Twins = :odd

// What the index should be like. There's no `unstopped` index once the seed has changed.
data Expected { chunks: Map<Int, Location>, plain: PlainLocator, unstopped: Locator? }

type Run {
  capacity: Int,
  current_seed: u64,
  index: Locator,
  disk: Disk = Disk {},
  now: Expected,
  saved: Expected,
  saved_seed: u64,
}

fn Run.new(capacity: Int, first_seed: u64) -> Run {
  index = Locator.new(capacity, first_seed)
  now = Expected { chunks: Map(), plain: PlainLocator.new(capacity, first_seed), unstopped: index }
  Run { capacity, current_seed: first_seed, index, now, saved: now, saved_seed: first_seed }
}

fn Run.put(edit self, chunk: Int, location: Location) {
  previous = @now.chunks.put(chunk, location)
  expect @index.put(twins.id_of(chunk), location) == previous
  expect @now.plain.put(twins.id_of(chunk), location) == previous
  if edit @now.unstopped is some(unstopped) { unstopped.put(twins.id_of(chunk), location) }
}

fn Run.remove(edit self, chunk: Int) {
  previous = @now.chunks.swap_remove(chunk)
  expect @index.remove(twins.id_of(chunk)) == previous
    and @now.plain.remove(twins.id_of(chunk)) == previous
  if edit @now.unstopped is some(unstopped) { unstopped.remove(twins.id_of(chunk)) }
}

fn Run.merge(edit self) {
  @index.merge_sparse_tables()
  @now.plain.merge_sparse_tables()
  if edit @now.unstopped is some(unstopped) { unstopped.merge_sparse_tables() }
}

fn Run.merge_stalest(edit self, limit: Int) {
  @index.merge_stalest_tables(limit)
  @now.plain.merge_stalest_tables(limit)
  if edit @now.unstopped is some(unstopped) { unstopped.merge_stalest_tables(limit) }
}

fn Run.save(edit self) {
  expect @disk.save(edit @index) == @now.plain.save()
  (@saved, @saved_seed) = (@now, @current_seed)
}

// A save takes effect with its last append, which is its manifest.
fn Run.crash_while_saving(edit self, edit rng: Rng) {
  steps = @disk.steps_to_save(edit @index)
  done = @disk.stop_at_random(steps, edit rng)
  if not steps[done..].any(step => step is :append(_, _)) {
    _ = @now.plain.save()
    (@saved, @saved_seed) = (@now, @current_seed)
  }
}

fn Run.reopen(edit self, new_seed: u64) {
  (@index, @now, @current_seed) = (@disk.reopen(@capacity, new_seed), @saved, new_seed)
  expect @index.stats().log_reads == 0
  if new_seed != @saved_seed {
    @now.plain = @now.plain.with_seed(new_seed)
    @now.unstopped = none
  }

  @expect_same_answers()
}

fn Run.expect_same_answers(edit self) {
  for chunk in 0..chunk_count {
    expect @index.get(twins.id_of(chunk)) == @now.chunks.get(chunk)
  }
}

fn Run.expect_same_stats(self) {
  stats = @index.stats()
  expect stats.chunks == @now.chunks.size
  expect stats.tables == @now.plain.table_count() and stats.log_records == @now.plain.record_count()
  if @now.unstopped is some(unstopped) {
    expect stats == Stats { ..unstopped.stats(), log_reads: stats.log_reads }
  }
}

// Some seeds make half of the chunks collide, so that tables are sealed early and logs are split.
fn expect_to_survive(capacity: Int, seeds: [u64], run: u64, has_limits: Bool = false) {
  var rng = random.new(run), it = Run.new(capacity, seeds[0])
  for time in 0..300 {
    chunk = draw_chunk(edit rng, chunk_count)
    match rng.below(40) {
      0..=2 if has_limits and rng.below(8) > 0 => it.merge_stalest(1 + rng.below(2))
      0..=2 => it.merge()
      3..=4 => it.save()
      5 => {
        it.save()
        it.reopen(seeds[rng.below(seeds.size)])
      }
      6..=7 => {
        it.crash_while_saving(edit rng)
        it.reopen(seeds[rng.below(seeds.size)])
      }
      8..=17 => it.remove(chunk)
      else => it.put(chunk, place(time))
    }

    it.expect_same_stats()
  }

  it.expect_same_answers()
}

fn either_seed(run: u64) -> u64 {
  if run % 2 == 0 { seed } else { seed_without_collisions }
}

type Capacity = Int where 1 <= it <= 48

test "with one seed, it goes on as if it had never stopped" (capacity: Capacity, run: u64) {
  expect_to_survive(capacity, [either_seed(run)], run)
}

test "with seeds that change, it keeps the chunks of one save" (capacity: Capacity, run: u64) {
  expect_to_survive(capacity, [seed_without_collisions, seed], run)
}

test "with one seed, limited merges go on as if it had never stopped" (
  capacity: Capacity,
  run: u64,
) {
  expect_to_survive(capacity, [either_seed(run)], run, has_limits: true)
}

test "with seeds that change, limited merges keep one save's chunks" (
  capacity: Capacity,
  run: u64,
) {
  expect_to_survive(capacity, [seed_without_collisions, seed], run, has_limits: true)
}

test "a shrunk table whose records no longer fit is split, and its pieces can be saved" {
  var it = Run.new(100, seed_without_collisions)
  for chunk in 0..40 { it.put(chunk, place(chunk)) }
  for time in 0..61 { it.put(40, place(time)) }
  it.merge()
  it.save()

  it.reopen(seed)
  it.expect_same_stats()
  expect it.index.stats().tables == 5
  it.remove(1)
  if each(false, true) { it.merge() }
  it.save()
  it.expect_same_stats()

  it.reopen(each(seed, seed_without_collisions))
  it.expect_same_stats()
}

// The chunks are replaced from the oldest on, with one that stays in about every table.
test "turnover that crowds the logs goes on as if it had never stopped" (run: u64) {
  var rng = random.new(run), short_lived = Deque<Int>()
  capacity = 5 + rng.below(12)
  var it = Run.new(capacity, seed_without_collisions)
  for chunk in 0..3 * capacity {
    it.put(chunk, place(chunk))
    if chunk % 3 == 0 { short_lived.push_back(chunk) }
  }

  for chunk in 3 * capacity..15 * capacity {
    it.put(chunk, place(chunk))
    if chunk % (capacity / 2 + 1) == 0 { continue }
    short_lived.push_back(chunk)
    it.remove(short_lived.pop_front() else panic("one was just added"))
    match rng.below(40) {
      0 => it.merge()
      1..=2 => it.merge_stalest(1 + rng.below(2))
      3 => {
        it.save()
        it.reopen(seed_without_collisions)
      }
      else => {}
    }

    it.expect_same_stats()
  }
}
