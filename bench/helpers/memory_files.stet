// Keeps an index's files in memory, so that the times leave out the disk.

import locator { Locator }

// Does a save's steps, and returns how many bytes they append.
pub fn save(edit index: Locator, edit files: Map<Int, List<u8>>) -> Int {
  var appended = 0
  sizes = Map.of_pairs(files.map((number, bytes) => (number, bytes.size)))
  for step in take index.save(sizes, number => files[number]) {
    match take step {
      :append(number, bytes) => {
        appended += bytes.size
        if edit files.get(number) is some(file) {
          file.append(bytes)
        } else {
          files[number] = bytes
        }
      }
      :delete(number) => files.swap_remove(number)
      :cut(_, _) => panic("no save was interrupted")
    }
  }

  appended
}
