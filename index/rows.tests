// These are the tags that a careless carry or borrow between lanes would confuse.
const awkward_tags: List<u16> = [1, 2, 0x7fff, 0x8000, 0x8001, 0xffff]

test "a search finds just the lanes that hold the tag, whatever the entries beside them are" {
  for a in awkward_tags {
    for b in awkward_tags {
      tags = [a, b, b, a]
      var rows = Rows.new(1000)
      for lane, tag in tags {
        rows.set_tag(rows.slot(1, lane), tag)
        rows.set_tag(rows.slot(2, lane), tag)
        rows.set_entry(rows.slot(1, lane), Entry { position: 1, is_retired: lane % 2 == 0 })
      }

      for wanted in awkward_tags {
        expect rows.lanes_with(wanted, 1, 0)
          == [0, 1, 2, 3].sum(lane => u64(tags[lane] == wanted) << lane)
      }
    }
  }
}

test "a slot can be pointed at any position, and its neighbors stay as they were" {
  capacity = each(1, 128, 129, 1 << 15, (1 << 15) + 1, 1 << 23, (1 << 23) + 1, 1 << 31, 1 << 32)
  var rows = Rows.with_count(2, capacity)
  entry = Entry { position: u32(each(0, capacity - 1)), is_retired: each(false, true) }
  other = Entry { position: u32(capacity - 1) - entry.position, is_retired: not entry.is_retired }
  slots = List.filled_by(8, n => rows.slot(n / 4, n % 4))
  for slot in slots {
    rows.set_tag(slot, 0xffff)
    rows.set_entry(slot, other)
  }

  rows.set_entry(slots[3], entry)
  for n, slot in slots {
    expect rows.tag(slot) == 0xffff and rows.entry(slot) == if n == 3 { entry } else { other }
  }

  expect rows.retire(slots[3]) == (not entry.is_retired)
  expect rows.entry(slots[3]) == Entry { ..entry, is_retired: true }
}

// Fills a table with tags and entries that tell it from any other. A mark of 0 leaves it empty.
fn Rows.mark(edit self, table: Int, mark: u8) {
  if mark == 0 { return }
  for n in 0..lane_count * @count {
    slot = @slot(n / lane_count, lane_count * table + n % lane_count)
    @set_tag(slot, u16(256 * n + mark))
    @set_entry(slot, Entry { position: u32((n + mark) % 100), is_retired: mark > 127 })
  }
}

fn expect_marks(rows: Rows, marks: [u8]) {
  var expected = Rows { ..rows, bytes: List.filled(rows.byte_count() + padding, 0) }
  for table, mark in marks { expected.mark(table, mark) }
  expect rows.table_count == marks.size and rows.bytes.size == expected.bytes.size
  expect rows.bytes[..rows.byte_count()] == expected.bytes[..rows.byte_count()]
}

type EntrySize = Int where 2 <= it <= 5

test "tables keep their slots as others come and go" (
  entry_size: EntrySize,
  changes: List<(u8, u8, u64)>,
) {
  capacity = min(1 << (8 * entry_size - 1), 1 << 32)
  var rows = Rows.with_count(3, capacity), marks: List<u8> = [0]
  for (place, mark, kept) in changes {
    at = place % (marks.size + 1)
    rows.insert_tables(at, 2)
    var added = Rows.with_count(3, capacity)
    added.mark(0, mark)
    rows.copy_table(added, at + 1)
    marks = marks[..at] + [0, mark] + marks[at..]
    expect_marks(rows, marks)

    stays = List.filled_by(marks.size, n => (kept >> (3 * (n % 21))) % 8 != 7)
    rows.retain_tables(stays)
    for n in reverse 0..stays.size {
      if not stays[n] { marks.remove(n) }
    }

    expect_marks(rows, marks)
  }
}
