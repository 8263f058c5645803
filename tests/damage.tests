// Files that aren't as a finished save left them.

import crc
import locator { Locator, SavedFile }
import ../index/samples { seed }
import ./helpers/disk { Disk }
import ./helpers/letters { chunk, chunks_in, index_after, run, usual_save }

// The second has a shrunk table, and the third has only a manifest.
fn saved_files() -> Disk {
  var index = index_after(""), disk = Disk {}
  for script in each<List<Str>>(
    ["A1 B2 C3 D4 E5 A6 -B", "F7"],
    ["A1 B2 C3 D4 -A E5 E6 E7 F8", "merge"],
    [""],
  ) {
    run(edit index, script)
    disk.save(edit index)
  }

  disk
}

// Calls `visit` with the number of each file, and with each offset in it.
fn each_byte(disk: Disk, visit: fn(Int, Int)) {
  for number, bytes in disk.files {
    for offset in 0..bytes.size { visit(number, offset) }
  }
}

test "any change to one byte is refused, with its file's number" {
  disk = saved_files()
  each_byte(
    disk,
    (number, offset) => for bits in [u8(1), 2, 0x80, 0xff] {
      var damaged = copy disk
      damaged.files[number][offset] ^= bits
      expect damaged.reopen(4, seed) fails :damaged(reported) and reported == number
    },
  )
}

test "a file that's cut short is refused, unless that looks like an interrupted first save" {
  disk = saved_files()
  each_byte(disk, (number, offset) => {
    var damaged = copy disk
    damaged.files[number].truncate(offset)
    if disk.files.size == 1 {
      expect damaged.reopen(4, seed).stats() == disk.reopen(4, seed).stats()
    } else {
      expect damaged.reopen(4, seed) fails :damaged(reported) and reported == number
    }
  })
}

test "a missing file is refused, with its number if it's a log" {
  disk = saved_files()
  for number, _ in disk.files {
    var damaged = copy disk
    damaged.files.swap_remove(number)
    if damaged.files.is_empty() { continue }
    expect damaged.reopen(4, seed) fails :missing(reported)
      and reported == if number % 2 == 1 { some(number) } else { none }
  }
}

test "it's refused without the file that has C's record" {
  var index = index_after("A1 B2 C3 D4 E5 A6 -B"), disk = Disk {}
  disk.save(edit index)
  run(edit index, "F7")
  disk.save(edit index)
  disk.files.retain((_, bytes) => not bytes.contains(chunk('C')))
  expect disk.reopen(4, seed) fails :missing(1)
}

test "a refusal says what's wrong with the files" {
  var disk = usual_save().1
  expect disk.sizes() == Map.of_pairs([(1, 228), (3, 57), (6, 96)])
  expect disk.reopen(5, seed) fails e and "{e}" == "the index was saved with a table capacity of 4"

  (number, words) = each(
    (1, "the index's file 1 is damaged"),
    (3, "the index's file 3 is missing"),
    (6, "the index's manifest is missing"),
  )
  if number == 1 { _ = disk.files[1].pop() } else { disk.files.swap_remove(number) }
  expect disk.reopen(4, seed) fails refusal and "{refusal}" == words
}

test "a save doesn't notice a changed byte in a log, and reopening still does" {
  var (index, disk) = usual_save()
  disk.files[1][0] ^= 1
  run(edit index, "F6")
  steps = disk.steps_to_save(edit index)
  expect steps is [:append(3, record), :append(8, manifest), :delete(6)]
    and (record.size, manifest.size) == (57, 96)

  for step in steps { disk.apply(step) }
  expect disk.reopen(4, seed) fails :damaged(1)
}

test "an older manifest in place of the newest is taken for an interrupted save" {
  var (index, disk) = usual_save()
  older = disk.files[6]
  run(edit index, "F6")
  disk.save(edit index)
  disk.apply(:delete(8))
  disk.files[6] = older

  index = disk.reopen(4, seed)
  expect chunks_in(index) == "A1 B2 C3 D4 E5"
  expect disk.steps_to_save(edit index) == [:cut(3, 57)]
}

test "files that are swapped, or given twice, are refused" {
  disk = saved_files()
  for number, bytes in disk.files {
    expect Locator.reopen(4, seed, disk.list() + [SavedFile { number, bytes }]) fails :damaged(_)
    for other, other_bytes in disk.files {
      var swapped = copy disk
      swapped.files[number] = other_bytes
      swapped.files[other] = bytes
      if other != number { expect swapped.reopen(4, seed) fails }
    }
  }
}

test "bytes that are added to a file are refused, except in the open table's log" {
  var disk = usual_save().1
  expect disk.files.keys() == [6, 1, 3]

  number = each(6, 1, 3)
  disk.files[number].grow_by(each(1, 32, 57), 0)
  if number == 3 {
    expect chunks_in(disk.reopen(4, seed)) == "A1 B2 C3 D4 E5"
  } else {
    expect disk.reopen(4, seed) fails :damaged(reported) and reported == number
  }
}

test "files of any other bytes are refused, or taken for leftovers" (strays: List<SavedFile>) {
  if (Locator.reopen(4, seed, strays) catch _ { none }) is some(index) {
    expect index.stats().log_records == 0
  }

  var disk = saved_files()
  chunks = chunks_in(disk.reopen(4, seed))
  own = disk.files
  for stray in strays { _ = disk.files.get_or_insert(stray.number, stray.bytes) }
  var index = disk.reopen(4, seed)
  expect chunks_in(index) == chunks

  // A save names each that it won't delete.
  loop {
    handed_over = disk.save(edit index) catch :foreign(number) {
      expect not own.has(number) and disk.files.swap_remove(number) is not none
      continue
    }

    expect handed_over == 0 and disk.files == own
    break
  }
}

// Works out every checksum again, as someone who forged the files would.
fn Disk.forge_checksums(edit self, manifest_number: Int) {
  var manifest = copy @files[manifest_number]
  end = manifest.size - 8
  for entry in 24..end by 32 {
    log = @files.get(Int.wrap(manifest.load_le64(entry))) else continue
    count = min(manifest.load_le64(entry + 8), u64(log.size / 57))
    manifest.store_le64(entry + 16, crc.crc64(0, log[..Int(count) * 57]))
  }

  manifest.store_le64(end, crc.crc64(0, manifest[..end]))
  @files[manifest_number] = manifest
}

test "a forged byte is refused, or gives an index that works and can be saved" {
  disk = saved_files()
  manifest_number = disk.files.keys().max() else panic("a save leaves a manifest")
  each_byte(
    disk,
    (number, offset) => for byte in [u8(0), 1, 2, 3, 'E', 0xff] {
      var forged = copy disk
      forged.files[number][offset] = byte
      forged.forge_checksums(manifest_number)
      var index = forged.reopen(4, seed) catch _ { continue }
      run(edit index, "-B -E G9 H10 merge")
      forged.save(edit index)
      var reopened = forged.reopen(4, seed)
      for letter in "ABCDEFGH".bytes {
        expect reopened.get(chunk(letter)) == index.get(chunk(letter))
      }
    },
  )
}
