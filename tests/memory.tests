// The memory that an index takes, as a memory limit counts it. That includes room that's reserved
// and not yet written, which the system's own figures leave out.

import locator { Locator }
import tasks
import ../index/samples { id, place, seed }

test "240,000 chunks, which are 10 MB of slots and records, fit under a limit of 64 MB" {
  chunks = tasks.isolated(limits: tasks.Limits { memory: 64 << 20 }, () => {
    var index = Locator.new(60_000, seed)
    for n in 0..240_000 { index.put(id(n), place(n)) }
    index.stats().chunks
  })

  expect chunks == 240_000
}
