import ./samples { id, place }

// These tests give every chunk the same hash, so only the log can tell them apart.
const hash: u64 = 0x1234_5678_9abc_def0

fn stored(n: Int) -> Record { Record { id: id(n), location: place(n) } }

test "chunks with one tag are told apart by reading the log" {
  var table = Table.new(1000), meter = ReadMeter.new()
  for n in 0..8 { expect table.append(stored(n), hash, none) }

  expect table.find(id(8), hash, edit meter) is none and meter.count == 8
  for n in 0..8 {
    expect table.find(id(n), hash, edit meter)?.location == place(n)
  }
}

test "every byte of the identifier is checked" {
  var table = Table.new(10), meter = ReadMeter.new(), other = id(1)
  expect table.append(stored(1), hash, none)
  other[each(0..32)] ^= 0x80
  expect table.find(other, hash, edit meter) is none and meter.count == 1
}

test "a record that finds no slot isn't logged" {
  var table = Table.new(1000)
  for n in 0..8 { expect table.append(stored(n), hash, none) }

  before = table
  expect not table.append(stored(8), hash, none)
  expect table == before
}

test "a chunk's later records reuse its entry, until the log is full" {
  var table = Table.new(20), meter = ReadMeter.new()
  for n in 0..=20 {
    slot = table.find(id(0), hash, edit meter)?.slot
    expect table.append(Record { id: id(0), location: place(n) }, hash, slot) == (n < 20)
  }

  expect table.find(id(0), hash, edit meter)?.location == place(19)
}
