import ./samples { id, seed, seed_without_collisions, twin }

test "every bit of an identifier changes its hash" {
  hasher = IdHasher.new(seed)
  var hashes = Set.of([hasher.hash(id(0))])
  for bit in 0..256 {
    var changed = id(0)
    changed[bit / 8] = u8(1) << (bit % 8)
    hashes.add(hasher.hash(changed))
  }

  expect hashes.size == 257
}

test "identifiers that were chosen to collide under one seed don't under another" {
  known = IdHasher.new(seed)
  secret = IdHasher.new(seed_without_collisions)
  expect Set.of(List.filled_by(50, n => known.hash(twin(n)))).size == 1
  expect Set.of(List.filled_by(50, n => secret.hash(twin(n)))).size == 50
}
