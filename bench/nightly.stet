// Times merges with a limit of 4, after 3 chunks in 5 have left 16 tables, and checks the results.
//
//     nightly TABLE_CAPACITY

import cores
import locator { Locator }
import ./helpers/checking { check }
import ./helpers/chunks { id, place }
import ./helpers/memory_files
import ./helpers/timing { print_time_of }

fn has_moved(n: Int) -> Bool { n % 5 < 3 }

// Returns how many records the save hands over.
fn save(edit index: Locator, edit files: Map<Int, List<u8>>) -> Int {
  reads = index.stats().log_reads
  _ = memory_files.save(edit index, edit files)
  index.stats().log_reads - reads
}

// The capacity has to be a multiple of 5.
pub fn run(capacity: Int) {
  (count, fifth) = (16 * capacity, capacity / 5)
  var index = Locator.new(capacity, seed: 1), files = Map<Int, List<u8>>()
  for n in 0..count { index.put(id(n), place(n)) }
  for n in 0..count {
    if has_moved(n) { index.put(id(n), place(count + n)) }
  }

  check(save(edit index, edit files) == 128 * fifth and index.stats().tables == 26, "start")
  for night in 1..=4 {
    print_time_of("night {night}", () => index.merge_stalest_tables(4))

    stats = index.stats()
    check(stats.tables == 26 - 2 * night, "number of tables")
    check(stats.log_records == (128 - 12 * night) * fifth, "number of records")
    check(save(edit index, edit files) == 8 * fifth, "size of a save")
  }

  index.merge_stalest_tables(4)
  check(memory_files.save(edit index, edit files) == 0, "fifth save")
  for n in 0..count {
    check(index.get(id(n)) == place(if has_moved(n) { count + n } else { n }), "answer")
  }
}

fn main() -> u8 {
  cores.use_huge_pages()
  if Env.args().map(arg => arg.to_int()) is [some(capacity)]
      and 1000 <= capacity <= 1 << 27
      and capacity % 5 == 0 {
    run(capacity)
    return 0
  }

  Log.line("usage: nightly TABLE_CAPACITY, with a multiple of 5 from 1,000 to 2^27")
  2
}
