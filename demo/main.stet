// Three nights of a backup service. It stores only the chunks that it hasn't seen, and then expires
// the first night's, and merges the tables that are left sparse.

import locator { ChunkId, Location, Locator }
import sha256

const files_per_night = 4000

// Each night, the oldest 3,000 files are deleted, and as many new ones are made.
fn files_on(night: Int) -> List<Text> {
  List.filled_by(files_per_night, n => "the contents of file {night * 3000 + n}")
}

fn id_of(contents: Str) -> ChunkId { sha256.sha256(contents) }

// Puts the night's new chunks one after another in a container, and returns how many there were.
fn back_up(edit index: Locator, night: Int) -> Int {
  var stored = 0, offset: u64 = 0
  for contents in files_on(night) {
    id = id_of(contents)
    if index.get(id) is not none { continue }
    length = u64(contents.size)
    index.put(id, Location { container: u64(night), offset, length })
    offset += length
    stored += 1
  }

  stored
}

fn expire(edit index: Locator, night: Int) {
  still_used = Set.of(files_on(night + 1))
  for contents in files_on(night) {
    if not still_used.has(contents) { index.remove(id_of(contents)) }
  }
}

fn report(event: Str, index: Locator) {
  stats = index.stats()
  Console.print("{event}: {stats.chunks} chunks, {stats.tables} tables, {stats.index_bytes} bytes")
}

fn main() {
  // The seed is random, so that nobody can make files whose tags collide.
  var index = Locator.new(table_capacity: 2000, seed: Random.bytes(8).load_le64(0))
  for night in 0..3 {
    stored = back_up(edit index, night)
    report("night {night} stored {stored}", index)
  }

  expire(edit index, 0)
  report("night 0 expired", index)
  index.merge_sparse_tables()
  report("merged", index)

  for file in [0, 3500] {
    Console.print(match index.get(id_of("the contents of file {file}")) {
      some(at) => "file {file} is in container {at.container}, at offset {at.offset}"
      none => "file {file} is gone"
    })
  }
}
