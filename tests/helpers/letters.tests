// Indexes of a few chunks, which are named by letters. "At 3" is container, offset and length 3.

import locator { ChunkId, Location, Locator }
import ../../index/samples { id, seed }
import ./disk { Disk }

pub fn chunk(letter: u8) -> ChunkId { id(letter) }

pub fn at(n: u64) -> Location { Location { container: n, offset: n, length: n } }

// "A1" puts A at 1, "-A" removes it, "merge" merges, and "merge2" does so with a limit of 2.
pub fn run(edit index: Locator, script: Str) {
  for word in script.words() {
    if word == "merge" {
      index.merge_sparse_tables()
    } else if word.strip_prefix("merge") is some(limit) {
      index.merge_stalest_tables(limit.to_int() else panic("not a number"))
    } else if word[0] == '-' {
      index.remove(chunk(word[1]))
    } else {
      index.put(chunk(word[0]), at(word[1..].to_u64() else panic("not a number")))
    }
  }
}

pub fn index_after(script: Str, capacity: Int = 4) -> Locator {
  var index = Locator.new(capacity, seed)
  run(edit index, script)
  index
}

// Lists all of the chunks, as in "A1 C3".
pub fn chunks_in(take index: Locator) -> Text {
  var found = List<Text>(), searched = index
  for letter in "ABCDEFGH".bytes {
    location = searched.get(chunk(letter)) else continue
    expect location == at(location.offset)
    found.push("{Char(letter)}{location.offset}")
  }

  expect searched.stats().chunks == found.size
  found.join(" ")
}

pub fn summary(index: Locator) -> Text {
  "{chunks_in(index)}: {index.stats().tables} tables, {index.stats().log_records} records"
}

// An index of five chunks, and the files of its first save: logs 1 and 3, and manifest 6.
pub fn usual_save() -> (Locator, Disk) {
  var index = index_after("A1 B2 C3 D4 E5"), disk = Disk {}
  disk.save(edit index)
  (index, disk)
}
