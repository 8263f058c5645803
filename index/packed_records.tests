import random
import ./samples { id, place }

fn expect_same_as_list(items: [(ChunkId, Location)]) {
  var packed = PackedRecords.new()
  for count, (chunk, location) in items {
    packed.push(chunk, location)
    expect packed.size == count + 1
    for index in 0..=count { expect packed.item(u32(index)) == items[index] }
  }
}

test "items read back as they were pushed" (items: List<(ChunkId, Location)>) {
  expect_same_as_list(items)
}

test "they do while the numbers grow a byte at a time, in any order" (seed: u64) {
  var rng = random.new(seed), widths = [0; 3]
  expect_same_as_list(List.filled_by(80, _ => {
    edit width = widths[rng.below(3)]
    width = min(width + rng.below(2), 8)

    // These are the largest number of that width, and the smallest that's wider.
    numbers = widths.map(each => mask_of(each) +% u64(rng.below(8) / 7))
    location = Location { container: numbers[0], offset: numbers[1], length: numbers[2] }
    (id(rng.below(1 << 62)), location)
  }))
}

test "an item takes only the bytes that the largest numbers need" {
  var packed = PackedRecords.new()
  packed.push(id(0), Location { container: 255, offset: 256, length: 0 })
  expect packed.layout.item_size() == 32 + 1 + 2
  packed.push(id(1), Location { container: 0, offset: 0, length: u64.max_value() })
  expect packed.layout.item_size() == 32 + 1 + 2 + 8
}

test "items read back after a list has moved to huge pages" {
  var packed = PackedRecords.new()
  count = large_list_bytes / 2 / 32
  for n in 0..count { packed.push(id(n), place(n)) }
  for n in 0..count { expect packed.item(u32(n)) == (id(n), place(n)) }
}
