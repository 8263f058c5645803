// These are the tags that a careless carry or borrow between lanes would confuse.
const awkward_tags: List<u16> = [1, 2, 0x7fff, 0x8000, 0x8001, 0xffff]

test "a search finds just the lanes that hold the tag, whatever the entries beside them are" {
  for a in awkward_tags {
    for b in awkward_tags {
      tags = [a, b, b, a]
      var rows = Rows.new(1000)
      for lane, tag in tags {
        rows.set_tag(Slot { row: 1, lane }, tag)
        rows.set_tag(Slot { row: 2, lane }, tag)
        rows.set_entry(Slot { row: 1, lane }, Entry { position: 1, is_retired: lane % 2 == 0 })
      }

      for wanted in awkward_tags {
        expect rows.lanes_with(wanted, 1, 0)
          == [0, 1, 2, 3].sum(lane => u64(tags[lane] == wanted) << lane)
      }
    }
  }
}

test "a slot can be pointed at any position, and its neighbors stay as they were" {
  capacity = each(1, 128, 129, 1 << 15, (1 << 15) + 1, 1 << 23, (1 << 23) + 1, 1 << 31, 1 << 32)
  var rows = Rows.with_count(2, capacity)
  entry = Entry { position: u32(each(0, capacity - 1)), is_retired: each(false, true) }
  other = Entry { position: u32(capacity - 1) - entry.position, is_retired: not entry.is_retired }
  slots = List.filled_by(8, n => Slot { row: n / 4, lane: n % 4 })
  for slot in slots {
    rows.set_tag(slot, 0xffff)
    rows.set_entry(slot, other)
  }

  rows.set_entry(slots[3], entry)
  for n, slot in slots {
    expect rows.tag(slot) == 0xffff and rows.entry(slot) == if n == 3 { entry } else { other }
  }
}
