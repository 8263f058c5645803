fn bucket_of(tags: [u16]) -> Bucket {
  var bucket = Bucket.empty()
  for tag in tags { bucket.set_tag(bucket.free_lane(), tag) }
  bucket
}

// These are the tags that a careless carry or borrow between lanes would confuse.
const awkward_tags: List<u16> = [1, 2, 0x7fff, 0x8000, 0x8001, 0xffff]

test "a search finds just the lanes that hold the tag" {
  for a in awkward_tags {
    for b in awkward_tags {
      tags = [a, b, b, a]
      for wanted in awkward_tags {
        var lanes = bucket_of(tags).lanes_with(wanted), found = List<Int>()
        while lanes.pop() is some(lane) { found.push(lane) }
        expect found == [0, 1, 2, 3].filter(lane => tags[lane] == wanted)
      }
    }
  }
}

test "lanes fill in order, and the fourth fills the bucket" (tags: [Tag; 4]) {
  var bucket = Bucket.empty()
  for lane, tag in tags {
    expect not bucket.is_full() and bucket.free_lane() == lane
    before = bucket
    bucket.set_tag(lane, tag)
    expect before.is_emptier_than(bucket)
  }

  expect bucket.is_full()
  for lane, tag in tags { expect bucket.tag(lane) == tag }
}
