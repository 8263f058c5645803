import ./index/samples { id, place, seed, twin }

test "a chunk is found until it's removed" {
  var index = Locator.new(100, seed)
  expect index.get(id(1)) is none
  expect index.put(id(1), place(1)) is none
  expect index.get(id(1)) == place(1) and index.get(id(2)) is none
  expect index.remove(id(1)) == place(1)
  expect index.get(id(1)) is none
}

test "the newest record wins, in one table or across several" {
  var index = Locator.new(each(1, 2, 3, 100), seed)
  index.put(id(1), place(1))
  expect index.put(id(1), place(2)) == place(1)
  expect index.remove(id(1)) == place(2)
  expect index.get(id(1)) is none
  expect index.put(id(1), place(3)) is none
  expect index.get(id(1)) == place(3)
}

test "removing a chunk that isn't there writes nothing" {
  var index = Locator.new(100, seed)
  index.put(id(1), place(1))
  index.remove(id(1))
  before = index.tables
  expect index.remove(id(1)) is none and index.remove(id(2)) is none
  expect index.tables == before
}

test "a full table is sealed, and a new one begins" {
  var index = Locator.new(100, seed)
  for n in 0..250 { index.put(id(n), place(n)) }
  expect index.tables.map(table => table.log.size()) == [100, 100, 50]
  for n in 0..250 { expect index.get(id(n)) == place(n) }
}

test "a failed insertion seals the table early, and loses nothing" {
  var index = Locator.new(1000, seed)
  for n in 0..500 { index.put(id(n), place(n)) }
  for n in 0..9 { index.put(twin(n), place(1000 + n)) }

  expect index.tables.map(table => table.log.size()) == [508, 1]
  for n in 0..500 { expect index.get(id(n)) == place(n) }
  for n in 0..9 { expect index.get(twin(n)) == place(1000 + n) }
  expect index.get(twin(9)) is none
}

// There are few chunks, so that steps often meet, and half of them share a tag and both buckets.
type Chunk = Int where 0 <= it < 24
type Step = put(Chunk) | remove(Chunk)
type SmallCapacity = Int where 1 <= it <= 30

fn id_of(chunk: Int) -> ChunkId {
  if chunk % 2 == 0 { id(chunk) } else { twin(chunk) }
}

fn expect_same_as_map(capacity: TableCapacity, steps: [Step]) {
  var index = Locator.new(capacity, seed), model = Map<Int, Location>()
  for time, step in steps {
    match step {
      :put(chunk) => {
        expect index.put(id_of(chunk), place(time)) == model.get(chunk)
        model[chunk] = place(time)
      }
      :remove(chunk) => expect index.remove(id_of(chunk)) == model.swap_remove(chunk)
    }

    for chunk in 0..24 { expect index.get(id_of(chunk)) == model.get(chunk) }
  }
}

test "it behaves like a Map" (capacity: SmallCapacity, steps: List<Step>) {
  expect_same_as_map(capacity, steps)
}
