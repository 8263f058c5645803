fn log(number: Int, record_count: Size, is_shrunk: Bool = false) -> SavedLog {
  SavedLog { file: LogFile { number, record_count, checksum: u64.max_value() }, is_shrunk }
}

fn listing(take logs: List<SavedLog>) -> Manifest { Manifest { number: 10, capacity: 8, logs } }

fn sample() -> Manifest {
  listing([log(1, 8), log(7, 3, true), log(9, 1, true), log(5, 2)])
}

test "a manifest reads back" {
  manifest = each(sample(), Manifest { number: 0, capacity: 1 << 32 })
  expect Manifest.decode(manifest.number, manifest.encode()) == manifest
}

test "its bytes are as README.md gives them" {
  bytes = sample().encode()
  expect bytes.size == 160 and bytes.starts_with("chunkix1")
  expect (bytes.le64(8), bytes.le64(16)) == (10, 8)
  expect (bytes.le64(56), bytes.le64(64), bytes.le64(80)) == (7, 3, 1)
  expect bytes.le64(72) == u64.max_value() and bytes.le64(152) == crc.crc64(0, bytes[..152])
}

test "one that's cut short, changed or renumbered is refused" {
  var bytes = sample().encode()
  at = each(0..160)
  expect Manifest.decode(10, bytes[..at]) is none and Manifest.decode(12, bytes) is none
  bytes[at] ^= 1
  expect Manifest.decode(10, bytes) is none
}

test "one that no save could have written is refused, whatever its checksum" {
  forged = each(
    listing([log(1, 1), log(1, 1)]),
    listing([log(2, 1)]),
    listing([log(11, 1)]),
    listing([log(1, 0)]),
    listing([log(1, 9)]),
    listing([log(1, 1, true)]),
    listing([log(1, 1, true), log(3, 1), log(5, 1, true), log(7, 1)]),
    listing([log(1, 3, true), log(3, 2, true), log(5, 1)]),
  )
  expect Manifest.decode(10, forged.encode()) is none
}
