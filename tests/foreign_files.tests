// Other people's files, among the index's own.

import locator { SaveStep }
import ../index/samples { seed }
import ./helpers/letters { chunks_in, run, usual_save }

type Printable = u8 where 32 <= it <= 126

fn expect_note_to_be_spared(number: Int, note: List<u8>) {
  var (index, disk) = usual_save()
  run(edit index, "-A -B F6 G7 merge")
  disk.save(edit index)
  expect disk.files.keys().sorted() == [7, 9, 12]

  // A crash in the next save could leave any bytes in 13 or 14.
  if disk.files.has(number) or number is 13 | 14 { return }
  disk.files[number] = note
  if each(false, true) { index = disk.reopen(4, seed) }
  run(edit index, each("", "H8"))
  before = disk
  expect disk.save(edit index) fails refusal and "{refusal}".contains("file {number} ")
  expect disk == before

  disk.files.swap_remove(number)
  disk.save(edit index)
  expect chunks_in(disk.reopen(4, seed)) == chunks_in(index)
}

test "a save is refused, and names the file, whatever a note's number and text" (
  number: Int,
  text: List<Printable>,
) {
  expect_note_to_be_spared(number, text.map(byte => u8(byte)))
}

test "a note is spared at each number near the index's own, even if it's as long as a record" {
  expect_note_to_be_spared(each(-2..20), List.filled(each(0, 8, 32, 57, 114), u8('x')))
}

test "a file that a crash could have left is deleted, from the highest number down" {
  var (index, disk) = usual_save()
  (note, log) = (copy "my notes".bytes, disk.files[1])
  strays =
    each<List<(Int, List<u8>)>>([(7, note)], [(8, note)], [(101, log)], [(7, log), (9, note)])
  for (number, bytes) in strays { disk.files[number] = bytes }
  expect disk.steps_to_save(edit index) == strays.reversed().map(stray => SaveStep.delete(stray.0))
}

test "a copy of the manifest under another number is spared" {
  var (index, disk) = usual_save()
  disk.files[100] = disk.files[6]
  expect disk.steps_to_save(edit index) fails :foreign(100)
}
