import random
import ./chunk_log { Capacity }

fn add(edit rows: Rows, table: Int, hash: u64, position: Int) -> Bool {
  insert(edit rows, table, Probe.new(hash, rows), Entry {
    position: u32(position),
    is_retired: position % 3 == 0,
  })
}

fn offered(rows: Rows, hash: u64) -> List<Slot> { candidates(rows, Probe.new(hash, rows)).list() }

fn has(rows: Rows, hash: u64, position: Int) -> Bool {
  entry = Entry { position: u32(position), is_retired: position % 3 == 0 }
  offered(rows, hash).any(slot => rows.entry(slot) == entry)
}

fn entry_count(rows: Rows) -> Int {
  var count = 0
  for row in 0..rows.count {
    for lane in 0..lane_count { count += Int(rows.bucket(row, 0).tag(lane) != 0) }
  }

  count
}

// Inserts the hashes, each at its own position, and checks the whole table after every one.
fn expect_nothing_lost(capacity: Capacity, hashes: [u64]) {
  var rows = Rows.new(capacity), accepted = List<Int>()
  for position, hash in hashes {
    before = rows
    if add(edit rows, 0, hash, position) { accepted.push(position) } else { expect rows == before }

    expect entry_count(rows) == accepted.size
    expect accepted.all(each => has(rows, hashes[each], each))
  }
}

type SmallCapacity = Int where 1 <= it <= 60

test "an overfilled table loses no entry" (capacity: SmallCapacity, seed: u64) {
  var rng = random.new(seed)
  expect_nothing_lost(capacity, List.filled_by(capacity + 40, _ => rng.next()))
}

test "nor does one whose entries share a few tags" (capacity: SmallCapacity, seed: u64) {
  var rng = random.new(seed)
  hashes = List.filled_by(capacity + 40, _ => (rng.next() <<% 16) | u64(rng.below(4)))
  expect_nothing_lost(capacity, hashes)
}

test "the ninth entry with one hash is refused, and the eight are each offered once" {
  hash: u64 = 0x1234_5678_9abc_def0
  var rows = Rows.new(1000)
  for position in 0..8 { expect add(edit rows, 0, hash, position) }
  expect not add(edit rows, 0, hash, 8)
  expect offered(rows, hash).map(slot => rows.entry(slot).position).sorted()
    == [0, 1, 2, 3, 4, 5, 6, 7]
}

test "an entry whose two buckets are the same is offered once" {
  var rows = Rows.new(1)
  hash = u64(
    List
        .filled_by(99, n => u16(n + 1))
        .first_where(tag => alternate_bucket(0, tag, rows.count) == 0)
      else panic("some tag stays put")
  )
  expect add(edit rows, 0, hash, 7)
  expect offered(rows, hash).size == 1
}

test "an empty table matches nothing, even a hash whose tag bits are 0" {
  expect offered(Rows.new(10), each(u64(0), u64.max_value())).is_empty()
}

test "a table takes as many random entries as it was made for" {
  capacity = each(1, 10, 100, 1000, 50_000)
  var rng = random.new(capacity), rows = Rows.new(capacity)
  hashes = List.filled_by(capacity, _ => rng.next())
  for position, hash in hashes { expect add(edit rows, 0, hash, position) }
  for position, hash in hashes { expect has(rows, hash, position) }
}

type WindowTables = Int where 1 <= it <= 16

test "the first candidate is the first slot that's offered" (tables: WindowTables, seed: u64) {
  var rng = random.new(seed), rows = Rows.new(4)
  rows.insert_tables(0, tables - 1)
  hashes = List.filled_by(30, _ => (rng.next() <<% 16) | u64(rng.below(4)))
  for position, hash in hashes {
    _ = add(edit rows, rng.below(tables), hash, position)
    for each in hashes {
      expect first_candidate(rows, Probe.new(each, rows)) == offered(rows, each).first()
    }
  }
}
