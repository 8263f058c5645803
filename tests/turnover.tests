// Chunks that keep coming and going. Merges have to keep the logs in proportion to what's left.

import locator { Locator }
import ../index/samples { id, place }
import ./disk { Disk }

fn Locator.put_all(edit self, first: Int, count: Int) {
  for n in first..first + count { @put(id(n), place(n)) }
}

// Each round fills a table, of which all but two chunks go in the next.
fn hundred_rounds(after_round: fn(edit Locator, Int)) -> Locator {
  var index = Locator.new(1000, seed: 1)
  index.put_all(0, 1000)
  for round in 1..=100 {
    for n in 0..499 { index.remove(id(1000 * (round - 1) + n)) }
    index.put_all(1000 * round, 501)
    after_round(edit index, round)
  }

  index
}

fn expect_what_the_rounds_leave(edit index: Locator) {
  expect index.stats().chunks == 1200
  for n in 0..101_000 {
    is_left = 499 <= n <= 999 or n % 1000 is 499 | 500 or 100_000 <= n <= 100_500
    expect index.get(id(n)) == if is_left { some(place(n)) } else { none }
  }
}

test "tables whose deletions each hide records in the one before are merged" {
  var index = hundred_rounds((edit it, round) => {
    it.merge_sparse_tables()
    expect it.stats().chunks == 1000 + 2 * round and it.stats().log_records <= 6000 + 8 * round
  })

  expect_what_the_rounds_leave(edit index)
}

test "saved logs that have grown that way shrink again, with a limit or without" {
  var index = hundred_rounds((edit _, _) => {}), disk = Disk {}
  disk.save(edit index)
  index = disk.reopen(1000, seed: 1)
  expect index.stats().tables == 101 and index.stats().log_records == 101_000

  if each(false, true) {
    for _ in 0..1000 { index.merge_stalest_tables(1) }
  } else {
    index.merge_sparse_tables()
  }

  expect index.stats().log_records <= 6800
  disk.save(edit index)
  index = disk.reopen(1000, seed: 1)
  expect_what_the_rounds_leave(edit index)
}
