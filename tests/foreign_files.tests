// Other people's files, among the index's own.

import ../index/samples { seed }
import ./disk { Disk }
import ./letters { chunks_in, index_after, run }

type Printable = u8 where 32 <= it <= 126

fn expect_note_to_be_spared(number: Int, note: List<u8>) {
  var index = index_after("A1 B2 C3 D4 E5"), disk = Disk {}
  disk.save(edit index)
  run(edit index, "-A -B F6 G7 merge")
  disk.save(edit index)
  expect disk.files.keys().sorted() == [7, 9, 12]

  // A crash in the next save could leave any bytes in 13 or 14.
  if disk.files.has(number) or number is 13 | 14 { return }
  disk.files[number] = note
  if each(false, true) { index = disk.reopen(4, seed) }
  run(edit index, each("", "H8"))
  before = disk
  expect disk.save(edit index) fails refusal and "{refusal}".contains("file {number} ")
  expect disk == before

  disk.files.swap_remove(number)
  disk.save(edit index)
  expect chunks_in(disk.reopen(4, seed)) == chunks_in(index)
}

test "a save is refused, and names the file, whatever a note's number and text" (
  number: Int,
  text: List<Printable>,
) {
  expect_note_to_be_spared(number, text.map(byte => u8(byte)))
}

test "a note is spared at each number near the index's own, even if it's as long as a record" {
  expect_note_to_be_spared(each(-2..20), List.filled(each(0, 8, 32, 57, 114), u8('x')))
}
