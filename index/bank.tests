import ./samples { place, seed, twin }

// These tests give every chunk the same hash, so only the log can tell them apart.
const hasher: IdHasher = IdHasher.new(seed)
const hash: u64 = hasher.hash(twin(0))

fn stored(n: Int) -> Record { Record { id: twin(n), location: place(n) } }

fn Bank.add(edit self, record: Record, slot: Slot?) -> Bool { @append(record, @probe(hash), slot) }

fn Bank.look_up(self, chunk: ChunkId, edit meter: ReadMeter) -> Hit? {
  @find(chunk, @probe(hash), edit meter, (_, _) => true)
}

test "chunks with one tag are told apart by reading the log" {
  var bank = Bank.new(1000, hasher), meter = ReadMeter.new()
  for n in 0..8 { expect bank.add(stored(n), none) }

  expect bank.look_up(twin(8), edit meter) is none and meter.count == 8
  for n in 0..8 {
    expect bank.look_up(twin(n), edit meter)?.location == place(n)
  }
}

test "every byte of the identifier is checked" {
  var bank = Bank.new(10, hasher), meter = ReadMeter.new(), other = twin(1)
  expect bank.add(stored(1), none)
  other[each(0..32)] ^= 0x80
  expect bank.look_up(other, edit meter) is none and meter.count == 1
}

test "a record that finds no slot isn't logged" {
  var bank = Bank.new(1000, hasher)
  for n in 0..8 { expect bank.add(stored(n), none) }

  before = bank
  expect not bank.add(stored(8), none)
  expect is_same_bank(bank, before)
}

test "a chunk's later records reuse its entry, until the log is full" {
  var bank = Bank.new(20, hasher), meter = ReadMeter.new()
  for n in 0..=20 {
    slot = bank.look_up(twin(0), edit meter)?.slot
    expect bank.add(Record { id: twin(0), location: place(n) }, slot) == (n < 20)
  }

  expect bank.look_up(twin(0), edit meter)?.location == place(19)
}

test "the newest table with a chunk is found, among more tables than one comparison covers" {
  var bank = Bank.new(4, hasher), meter = ReadMeter.new()
  for n in 1..40 {
    bank.start_table(stored(n), bank.probe(hash))
    expect bank.add(Record { id: twin(0), location: place(n) }, none)
    expect bank.look_up(twin(0), edit meter)?.location == place(n)
    for earlier in 1..=n {
      expect bank.look_up(twin(earlier), edit meter)?.slot.table() == earlier
    }
  }
}
