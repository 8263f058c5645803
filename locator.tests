import random
import ./index/samples { Twins, draw_chunk, id, place, seed, twin }

test "a chunk is found until it's removed" {
  var index = Locator.new(100, seed)
  expect index.get(id(1)) is none
  expect index.put(id(1), place(1)) is none
  expect index.get(id(1)) == place(1) and index.get(id(2)) is none
  expect index.remove(id(1)) == place(1)
  expect index.get(id(1)) is none
}

test "the newest record wins, in one table or across several" {
  var index = Locator.new(each(1, 2, 3, 100), seed)
  index.put(id(1), place(1))
  expect index.put(id(1), place(2)) == place(1)
  expect index.remove(id(1)) == place(2)
  expect index.get(id(1)) is none
  expect index.put(id(1), place(3)) is none
  expect index.get(id(1)) == place(3)
}

test "removing a chunk that isn't there writes nothing" {
  var index = Locator.new(100, seed)
  index.put(id(1), place(1))
  index.remove(id(1))
  before = index.main
  expect index.remove(id(1)) is none and index.remove(id(2)) is none
  expect bank.is_same_bank(index.main, before)
}

test "a full table is sealed, and a new one begins" {
  var index = Locator.new(100, seed)
  for n in 0..250 { index.put(id(n), place(n)) }
  expect index.main.tables.map(table => table.log.size()) == [100, 100, 50]
  for n in 0..250 { expect index.get(id(n)) == place(n) }
}

test "a failed insertion seals the table early, and loses nothing" {
  var index = Locator.new(1000, seed)
  for n in 0..500 { index.put(id(n), place(n)) }
  for n in 0..9 { index.put(twin(n), place(1000 + n)) }

  expect index.main.tables.map(table => table.log.size()) == [508, 1]
  for n in 0..500 { expect index.get(id(n)) == place(n) }
  for n in 0..9 { expect index.get(twin(n)) == place(1000 + n) }
  expect index.get(twin(9)) is none
}

test "a stored chunk costs one read, and a new one almost none, however many entries move" {
  var index = Locator.new(20_000, seed)
  for n in 0..20_000 { index.put(id(n), place(n)) }

  // Each put compares its tag with at most 8 others, so about 1 in 16,000 matches by chance.
  filled = index.stats()
  expect filled.tables == 1 and filled.log_reads < 10

  for n in 0..20_000 { expect index.get(id(n)) == place(n) }
  expect 20_000 <= index.stats().log_reads - filled.log_reads < 20_010
}

test "each record whose tag matches is read once" {
  var index = Locator.new(1000, seed)
  for n in 0..5 { index.put(twin(n), place(n)) }
  before = index.stats().log_reads
  expect index.get(twin(5)) is none and index.stats().log_reads == before + 5
}

test "a chunk that comes and goes keeps one slot, and doesn't seal its table" {
  var index = Locator.new(1000, seed)
  for n in 0..100 {
    expect index.put(id(1), place(n)) is none and index.remove(id(1)) == place(n)
  }

  expect index.stats().tables == 1 and index.stats().chunks == 0
}

test "a prefetch reads no log" {
  var index = Locator.new(10, seed)
  for n in 0..25 { index.put(id(n), place(n)) }
  before = index.stats()
  for n in 0..50 { index.prefetch(id(n)) }
  expect index.stats() == before
}

test "a full table takes little more than a tag and a position for each chunk" {
  (capacity, slot_bytes) = each((10_000, 4), (33_000, 5), (1 << 20, 5))
  least = capacity * slot_bytes
  expect least < Locator.new(capacity, seed).stats().index_bytes < least * 106 / 100
}

// There are few chunks, so that steps often meet, and half of them share a tag and both buckets.
type Chunk = Int where 0 <= it < 24
type Step = put(Chunk) | remove(Chunk) | merge
type SmallCapacity = Int where 1 <= it <= 30

const twins: Twins = :odd

// An index, and the Map that it should behave like.
type Modeled { index: Locator, model: Map<Int, Location> = Map(), time: Int = 0 }

fn Modeled.new(capacity: TableCapacity) -> Modeled {
  Modeled { index: Locator.new(capacity, seed) }
}

fn Modeled.put(edit self, chunk: Int) {
  expect @index.put(twins.id_of(chunk), place(@time)) == @model.put(chunk, place(@time))
  @time += 1
}

fn Modeled.remove(edit self, chunk: Int) {
  expect @index.remove(twins.id_of(chunk)) == @model.swap_remove(chunk)
}

fn Modeled.merge(edit self) {
  @index.merge_sparse_tables()

  // `remove` counts on this, and keeps no deletion to hide a shrunk table's retired record.
  expect not @index.shrunk.banks.any(bank => bank.tables[0].has_needless_records())
}

fn Modeled.expect_same(edit self, chunk_count: Int) {
  for chunk in 0..chunk_count { expect @index.get(twins.id_of(chunk)) == @model.get(chunk) }
  expect @index.stats().chunks == @model.size
  expect_logs_agree(@index, @model)
}

fn expect_same_as_map(capacity: TableCapacity, steps: [Step]) {
  var both = Modeled.new(capacity)
  for step in steps {
    match step {
      :put(chunk) => both.put(chunk)
      :remove(chunk) => both.remove(chunk)
      :merge => both.merge()
    }

    both.expect_same(24)
  }
}

// Each table's bank, and its place in that.
fn tables_by_age(index: Locator) -> List<(Bank, Int)> {
  var tables = List.filled_by(index.main.tables.size, at => (index.main, at))
  for bank in reverse index.shrunk.banks { tables.insert(index.shrunk.older_count, (bank, 0)) }
  tables
}

// The plain version: replaying the logs from the oldest record on gives the same chunks. Each
// location that survives that is in a needed record, and no other location is.
fn expect_logs_agree(index: Locator, model: Map<Int, Location>) {
  var replayed = Map<ChunkId, Location>(), needed = List<Record>(), meter = ReadMeter.new()
  for (bank, at) in tables_by_age(index) {
    table = bank.tables[at]
    needed_before = needed.size
    positions = bank.needed_positions(at)
    for position in table.log.in_order() {
      record = table.log.read(position, edit meter)
      if record.location is some(location) {
        replayed[record.id] = location
      } else {
        _ = replayed.swap_remove(record.id)
      }

      if positions.has(position) { needed.push(record) }
    }

    expect table.needed_count() == needed.size - needed_before
  }

  expect replayed == Map.of_pairs(model.map((chunk, location) => (twins.id_of(chunk), location)))
  expect needed.count(record => record.location is not none) == replayed.size
  expect needed.all(record => replayed.get(record.id) == record.location)
}

test "it behaves like a Map" (capacity: SmallCapacity, steps: List<Step>) {
  expect_same_as_map(capacity, steps)
}

// Generated lists are short, and seldom leave a dense table behind several merges.
test "it behaves like a Map over a long run" (capacity: SmallCapacity, run: u64) {
  var rng = random.new(run)
  expect_same_as_map(capacity, List.filled_by(300, _ => {
    chunk = draw_chunk(edit rng, 24)
    match rng.below(10) {
      0 => Step.merge
      1..=4 => Step.remove(chunk)
      else => Step.put(chunk)
    }
  }))
}

// A table takes only eight of the 40 chunks that collide, so a merge leaves several shrunk tables.
fn with_many_shrunk_tables() -> Modeled {
  var both = Modeled.new(200)
  for chunk in 0..80 { both.put(chunk) }
  both.merge()
  expect both.index.shrunk.banks.size >= 4
  both
}

test "a chunk in any of several shrunk tables can be moved and removed" {
  var both = with_many_shrunk_tables()
  removes = each(false, true)
  for chunk in reverse 0..80 {
    if removes { both.remove(chunk) } else { both.put(chunk) }
    both.expect_same(80)
  }

  both.merge()
  both.expect_same(80)
}

test "it behaves like a Map when insertions keep failing, in merges too" (run: u64) {
  var both = with_many_shrunk_tables(), rng = random.new(run)
  for _ in 0..100 {
    match rng.below(20) {
      0 => both.merge()
      1..=6 => both.remove(rng.below(80))
      else => both.put(rng.below(80))
    }

    both.expect_same(80)
  }
}

test "a merge drops a shrunk table's old record along with the deletion that hid it" {
  // The even chunks don't collide, so no table is sealed early.
  var both = Modeled.new(10)
  for chunk in 0..20 by 2 { both.put(chunk) }
  for chunk in 2..20 by 2 { both.remove(chunk) }
  both.put(20)
  both.put(22)
  both.merge()
  expect both.index.shrunk.banks is [only] and only.tables[0].chunk_count == 2

  // The open table retires the deletion at once, and is sealed with nothing else that's needed.
  both.put(0)
  both.remove(0)
  expect both.index.main.tables.map(table => table.deletion_count) == [0]
  while both.index.main.tables.size == 1 { both.put(22) }

  both.merge()
  both.expect_same(24)
  expect both.index.stats().log_records == 2  // Chunks 20 and 22.
}

// The records of the shrunk tables, from the oldest to the newest.
fn shrunk_records(index: Locator) -> List<Record> {
  var meter = ReadMeter.new()
  index.shrunk.banks.flat_map(bank => {
    log = bank.tables[0].log
    log.in_order().map(position => log.read(position, edit meter))
  })
}

test "a merge keeps the records of several shrunk tables in their order" {
  var both = with_many_shrunk_tables()
  before = shrunk_records(both.index)
  both.merge()
  expect shrunk_records(both.index) == before
}

test "a deletion goes with the record that it hid, whichever shrunk table had that" {
  var both = with_many_shrunk_tables()
  both.remove(each(1, 21, 41, 61))

  // Nine more that collide seal the deletion's table, and make no other record needless.
  for chunk in 81..99 by 2 { both.put(chunk) }
  both.merge()
  both.expect_same(99)
  expect both.index.stats().log_records == both.model.size
}
