// Replaces a third of 100,000 chunks on each of 30 nights, adds a few that stay, and merges.

import locator { Locator, MergeLimit }
import ../bench/helpers/chunks { id, place }

fn run(limit: MergeLimit?) {
  var index = Locator.new(25_000, seed: 1), next = 100_000
  var short_lived = List.filled_by(33_334, at => 3 * at)
  for n in 0..next { index.put(id(n), place(n)) }
  for _ in 0..30 {
    for at in 0..short_lived.size {
      index.put(id(next), place(next))
      index.remove(id(replace(edit short_lived[at], next)))
      next += 1
      if at % 1000 == 999 {
        index.put(id(next), place(next))
        next += 1
      }
    }

    if limit is some(most) { index.merge_stalest_tables(most) } else { index.merge_sparse_tables() }
  }

  stats = index.stats()
  if stats.chunks != 100_990 or stats.log_records > 453_960 {
    panic("{stats.chunks} chunks take {stats.log_records} records in {stats.tables} tables")
  }
}

fn main() {
  run(limit: none)
  run(limit: 4)
}
