import ./samples { id, place }

// Saves after each batch, and returns what the file then holds.
fn saved(batches: [List<Record>]) -> (LogFile, List<u8>) {
  var log = ChunkLog.new(1 << 32), meter = ReadMeter.new()
  var file = LogFile { number: 1 }, bytes = List<u8>()
  for batch in batches {
    for record in batch { log.append(record) }
    bytes.append(file.catch_up(log, edit meter))
    expect meter.count == log.size()
  }

  (file, bytes)
}

test "records read back, however they were divided among saves" (batches: List<List<Record>>) {
  (file, bytes) = saved(batches)
  expect file.saved_part(bytes) == bytes[..]
  expect List.filled_by(record_count(bytes), turn => record_in(bytes, turn))
    == batches.flat_map(batch => batch)
}

test "a record's bytes are as README.md gives them" {
  location = Location { container: 2, offset: 3, length: 0x0504 }
  (_, bytes) = saved([[Record { id: [7; 32], location }, Record { id: [8; 32], location: none }]])
  expect bytes[..32] == [7; 32] and bytes[32] == 1
  expect (bytes.le64(33), bytes.le64(41), bytes.le64(49)) == (2, 3, 0x0504)
  expect bytes[57..89] == [8; 32] and bytes[89..] == [0; 25]
}

test "a changed or missing byte is noticed, and a later one is left out" {
  (file, bytes) = saved([[Record { id: id(1), location: place(1) }]])
  expect file.saved_part(bytes + [9]) == bytes[..]

  at = each(0..record_size)
  var changed = copy bytes
  changed[at] ^= 1
  expect file.saved_part(changed) is none and file.saved_part(bytes[..at]) is none
}
