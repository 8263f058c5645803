// Times saving and reopening, and checks the files' sizes and every answer.
//
//     saving TABLE_CAPACITY

import cores
import locator { Locator, SavedFile }
import ./helpers/checking { check }
import ./helpers/chunks { id, place }
import ./helpers/memory_files { save }
import ./helpers/timing { print_time_of }

// Fills four tables, adds a thousandth more, and then removes the chunks of the first three.
pub fn run(capacity: Int) {
  (count, more) = (4 * capacity, capacity / 250)
  var index = Locator.new(capacity, seed: 1), files = Map<Int, List<u8>>()
  print_time_of(
    "put with prefetch",
    () => for n in 0..count {
      index.prefetch(id(n + 8))
      index.put(id(n), place(n))
    },
  )

  _ = print_time_of("save", () => save(edit index, edit files))
  index = reopen(capacity, files)

  for n in count..count + more { index.put(id(n), place(n)) }
  check(save(edit index, edit files) <= 128 * more + 256 * 5, "size of a small save")

  for n in 0..3 * capacity { index.remove(id(n)) }
  index.merge_sparse_tables()
  _ = save(edit index, edit files)
  records = capacity + 2 * more
  check(files.values().sum(bytes => bytes.size) <= 128 * records + 256 * 3, "size of the files")

  index = reopen(capacity, files)
  stats = index.stats()
  check((stats.chunks, stats.tables, stats.log_records) == (capacity + more, 3, records), "stats")
  for n in 0..count + more {
    check(index.get(id(n)) == if n < 3 * capacity { none } else { some(place(n)) }, "answer")
  }
}

fn reopen(capacity: Int, files: Map<Int, List<u8>>) -> Locator {
  listed = files.map((number, bytes) => SavedFile { number, bytes })
  print_time_of("reopen", () => Locator.reopen(capacity, seed: 1, listed))
}

fn main() -> u8 {
  cores.use_huge_pages()
  if Env.args().map(arg => arg.to_int()) is [some(capacity)] and 1000 <= capacity <= 1 << 29 {
    run(capacity)
    return 0
  }

  Log.line("usage: saving TABLE_CAPACITY, with a capacity of 1,000 to 2^29")
  2
}
