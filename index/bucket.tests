test "lanes fill in order, and the fourth fills the bucket" (tags: [Tag; 4]) {
  var bucket = Bucket { word: 0 }
  for lane, tag in tags {
    expect not bucket.is_full() and bucket.free_lane() == lane
    before = bucket
    bucket.word |= u64(tag) << (16 * lane)
    expect before.is_emptier_than(bucket)
  }

  expect bucket.is_full()
  for lane, tag in tags { expect bucket.tag(lane) == tag }
}
