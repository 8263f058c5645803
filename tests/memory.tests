// The memory that an index takes, as a memory limit counts it. That includes room that's reserved
// and not yet written, which the system's own figures leave out.

import locator { Location, Locator }
import runtime
import tasks
import ../index/samples { id, place, seed }

test "240,000 chunks, which are 10 MB of slots and records, fit under a limit of 64 MB" {
  chunks = tasks.isolated(limits: tasks.Limits { memory: 64 << 20 }, () => {
    var index = Locator.new(60_000, seed)
    for n in 0..240_000 { index.put(id(n), place(n)) }
    index.stats().chunks
  })

  expect chunks == 240_000
}

// An index, and how much memory was left before it was made. Each number of its locations is the
// largest that `number_bytes` can hold.
type Watched { left_at_start: Int, index: Locator, number_bytes: Int }

fn memory_left() -> Int {
  runtime.read(:memory_left) else panic("the test sets a limit")
}

fn watch(capacity: Int, number_bytes: Int, work: fn(edit Watched)) {
  tasks.isolated(limits: tasks.Limits { memory: 1 << 30 }, () => {
    left_at_start = memory_left()
    var watched = Watched { left_at_start, index: Locator.new(capacity, seed), number_bytes }
    work(edit watched)
  })
}

// Lists double as they grow, so it allows up to three times what's in them. The rest is for each
// table's own fields, and for what the allocator keeps at hand.
fn Watched.expect_in_proportion(self) {
  stats = @index.stats()
  contents = stats.index_bytes + stats.log_records * (32 + 3 * @number_bytes)
  expect @left_at_start - memory_left() <= 3 * contents + 1024 * stats.tables + (128 << 10)
}

fn Watched.put(edit self, count: Int) {
  number = u64.max_value() >> (64 - 8 * @number_bytes)
  for n in 0..count {
    @index.put(id(n), Location { container: number, offset: number, length: number })
    if n % 256 == 0 { @expect_in_proportion() }
  }
}

// Removes all but one chunk in `step`.
fn Watched.thin_out(edit self, count: Int, step: Int) {
  for n in 0..count {
    if n % step != 0 { @index.remove(id(n)) }
    if n % 256 == 0 { @expect_in_proportion() }
  }
}

// The logs pass through every size up to 39 MB, and the rows are both below and above a huge page.
test "at every size, memory is in proportion to the slots and the records" {
  (capacity, count) = each((1, 1000), (100, 10_000), (70_000, 150_000), (700_000, 710_000))
  watch(capacity, number_bytes: each(1, 8), (edit it) => {
    it.put(count)
    it.thin_out(count, step: 4)
    it.index.merge_sparse_tables()
    it.expect_in_proportion()
  })
}

// Nearly 200 tables go, whose rows would be several times all that's left.
test "a merge gives back the memory of the tables that it drops" {
  watch(capacity: 1000, number_bytes: 1, (edit it) => {
    it.put(100_000)
    it.thin_out(100_000, step: each(50, 1000))
    it.index.merge_sparse_tables()
    it.expect_in_proportion()
  })
}
