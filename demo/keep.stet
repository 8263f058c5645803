// Keeps an index in a folder between runs. Each run adds the chunks that it's given.
//
//     keep CHUNK...

import io
import locator { Location, Locator, SavedFile }
import sha256

fn file_sizes(folder: Path) -> Map<Int, Int> {
  io.sync(folder)  // The last save may have stopped before it did this.
  var sizes = Map<Int, Int>()
  for name in io.list_names(folder) {
    number = name.to_int() else continue
    if name == "{number}" { sizes[number] = io.open("{folder}/{name}").size() }
  }

  sizes
}

fn open_index(folder: Path) -> Locator {
  numbers = file_sizes(folder).keys()
  files = numbers.map(number => SavedFile { number, bytes: io.read("{folder}/{number}") })
  Locator.reopen(table_capacity: 1_000_000, seed: Random.bytes(8).load_le64(0), files)
}

// If this fails, you can call it again. Each step is on the disk before the next begins, and a new
// file only appears once it's synced, so the next save can't rely on bytes that the disk has lost.
fn save_index(edit index: Locator, folder: Path) {
  for step in index.save(file_sizes(folder), number => io.read("{folder}/{number}")) {
    match step {
      :append(number, bytes) if not io.exists("{folder}/{number}") =>
        io.save("{folder}/{number}", bytes)
      :append(number, bytes) => {
        var file = io.open_appender("{folder}/{number}")
        file.add(bytes)
        file.sync()
      }
      :cut(number, size) => {
        file = io.open_to_write("{folder}/{number}")
        file.resize(size)
        file.sync()
      }
      :delete(number) => io.remove("{folder}/{number}")
    }
  }
}

fn main() {
  folder: Path = "chunk-index"
  io.make_folders(folder)
  _lock = io.lock("{folder}/lock")  // Only one run may use the files at a time.
  var index = open_index(folder)
  for chunk in Env.args() {
    id = sha256.sha256(chunk.text())
    if index.get(id) is none {
      index.put(id, Location { container: u64(index.stats().chunks), offset: 0, length: 1 })
    }
  }

  save_index(edit index, folder)
  Console.print("{index.stats().chunks} chunks")
}
