import random

fn Cuckoo.has(self, hash: u64, position: Int) -> Bool {
  @find(hash, candidate => candidate == position) is not none
}

fn Cuckoo.entry_count(self) -> Int {
  @buckets.sum(bucket => [0, 1, 2, 3].count(lane => bucket.tag(lane) != 0))
}

// Inserts the hashes, each at its own position, and checks the whole table after every one.
fn expect_nothing_lost(capacity: Capacity, hashes: [u64]) {
  var cuckoo = Cuckoo.new(capacity), accepted = List<Int>()
  for position, hash in hashes {
    before = cuckoo
    if cuckoo.insert(hash, u32(position)) {
      accepted.push(position)
    } else {
      expect cuckoo == before
    }

    expect cuckoo.entry_count() == accepted.size
    expect accepted.all(each => cuckoo.has(hashes[each], each))
  }
}

type SmallCapacity = Int where 1 <= it <= 60

test "an overfilled table loses no entry" (capacity: SmallCapacity, seed: u64) {
  var rng = random.new(seed)
  expect_nothing_lost(capacity, List.filled_by(capacity + 40, _ => rng.next()))
}

test "nor does one whose entries share a few tags" (capacity: SmallCapacity, seed: u64) {
  var rng = random.new(seed)
  hashes = List.filled_by(capacity + 40, _ => (rng.next() <<% 16) | u64(rng.below(4)))
  expect_nothing_lost(capacity, hashes)
}

test "the ninth entry with one hash is refused, and the eight are each offered once" {
  hash: u64 = 0x1234_5678_9abc_def0
  var cuckoo = Cuckoo.new(1000), offered = List<u32>()
  for position in 0..8 { expect cuckoo.insert(hash, u32(position)) }
  expect not cuckoo.insert(hash, 8)

  expect cuckoo.find(hash, position => {
    offered.push(position)
    false
  }) is none

  expect offered.sorted() == [0, 1, 2, 3, 4, 5, 6, 7]
}

test "an entry whose two buckets are the same is offered once" {
  var cuckoo = Cuckoo.new(1), offers = 0
  count = cuckoo.buckets.size
  hash = u64(
    List.filled_by(99, n => u16(n + 1)).first_where(tag => alternate_bucket(0, tag, count) == 0)
      else panic("some tag stays put")
  )
  expect cuckoo.insert(hash, 7)
  expect cuckoo.find(hash, _ => {
    offers += 1
    false
  }) is none

  expect offers == 1
}

test "an empty table matches nothing, even a hash whose tag bits are 0" {
  expect Cuckoo.new(10).find(each(u64(0), u64.max_value()), _ => true) is none
}

test "a slot can be pointed at any position" {
  var cuckoo = Cuckoo.new(10)
  expect cuckoo.insert(42, 0)
  cuckoo.set_position(cuckoo.find(42, _ => true) else panic("it was inserted"), u32.max_value())
  expect cuckoo.has(42, u32.max_value()) and not cuckoo.has(42, 0)
}

test "a table takes as many random entries as it was made for" {
  capacity = each(1, 10, 100, 1000, 50_000)
  var rng = random.new(capacity), cuckoo = Cuckoo.new(capacity)
  hashes = List.filled_by(capacity, _ => rng.next())
  for position, hash in hashes { expect cuckoo.insert(hash, u32(position)) }
  for position, hash in hashes { expect cuckoo.has(hash, position) }
}
