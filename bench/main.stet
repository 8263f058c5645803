// Times each operation on many chunks, and checks every answer.
//
//     bench CHUNKS TABLE_CAPACITY

import cores
import locator { Locator, TableCapacity }
import ./helpers/checking { check }
import ./helpers/chunks { id, place }
import ./helpers/timing { timed }

// Visits 0 up to `count` out of order, since reading a log in order would be unfairly quick.
fn scattered(step: Int, count: Int) -> Int { step * 2_147_483_659 % count }

fn is_kept(n: Int) -> Bool { n % 4 == 0 }

// Runs `work`, which does `count` operations, and prints what each one cost.
fn measure(name: Str, count: Int, edit index: Locator, work: fn(edit Locator)) {
  reads_before = index.stats().log_reads
  var time = 0s
  timed(edit time, () => work(edit index))
  nanoseconds = time.float_seconds() * 1e9 / F64(count)
  stats = index.stats()
  reads = F64(stats.log_reads - reads_before) / F64(count)
  bytes = F64(stats.index_bytes) / F64(stats.chunks)
  Console.print(
    name.pad_end(16)
      + nanoseconds.to_fixed(0).pad_start(6)
      + reads.to_fixed(4).pad_start(11)
      + "{stats.tables}".pad_start(8)
      + bytes.to_fixed(2).pad_start(13)
  )
}

pub fn run(count: Int, capacity: TableCapacity) {
  var index = Locator.new(capacity, seed: 1)
  Console.print("operation        ns/op   reads/op  tables  bytes/chunk")
  measure("put new", count, edit index, (edit it) => {
    for n in 0..count { check(it.put(id(n), place(n)) is none, "answer", n) }
  })

  measure("get stored", count, edit index, (edit it) => {
    for step in 0..count {
      n = scattered(step, count)
      check(it.get(id(n)) == place(n), "answer", n)
    }
  })

  measure("get absent", count, edit index, (edit it) => {
    for n in count..2 * count { check(it.get(id(n)) is none, "answer", n) }
  })

  measure("  with prefetch", count, edit index, (edit it) => {
    for n in 2 * count..3 * count {
      it.prefetch(id(n + 8))
      check(it.get(id(n)) is none, "answer", n)
    }
  })

  measure("remove 3 in 4", (count * 3).ceil_div(4), edit index, (edit it) => {
    for step in 0..count {
      n = scattered(step, count)
      if not is_kept(n) { check(it.remove(id(n)) == place(n), "answer", n) }
    }
  })

  measure(
    "merge, a record",
    index.stats().log_records,
    edit index,
    (edit it) => it.merge_sparse_tables(),
  )
  measure("get after merge", count, edit index, (edit it) => {
    for step in 0..count {
      n = scattered(step, count)
      check(it.get(id(n)) == if is_kept(n) { some(place(n)) } else { none }, "answer", n)
    }
  })
}

fn main() -> u8 {
  cores.use_huge_pages()
  numbers = Env.args().map(arg => arg.to_int())
  if numbers is [some(count), some(size)]
      and 1 <= count <= 1 << 31
      and TableCapacity.of(size) is some(capacity) {
    run(count, capacity)
    return 0
  }

  Log.line("usage: bench CHUNKS TABLE_CAPACITY, with 1 to 2^31 chunks and a capacity of 1 to 2^32")
  2
}
